// Works out the wind from one round of travel times. Nothing here touches the hardware.
//
// The three paths are level, and point to bearings of 0°, 120° and 240°. Times are in nanoseconds,
// and speeds in millimeters a second.

must not panic

pub const path_length_mm = 200

// Dividing this by a travel time gives the pulse's speed over the ground.
pub const speed_times_flight = path_length_mm * 1_000_000_000

// A travel time with the delays removed. The range covers 75 m/s of wind from -40 °C to 60 °C.
pub type Flight = Int where 440_000 <= it <= 900_000

// `out` is the pulse that travels toward the path's bearing.
pub data Transit { out: Flight, back: Flight }

// What came of firing a path's pair of pulses.
pub type Pair = timed(Transit) | blocked | garbled

// The range holds whatever travel times can give.
pub type Component = Int where -250_000 <= it <= 250_000

// Where the air is going, so a west wind has a positive `east`.
pub data Wind { east: Component, north: Component }

pub type PathState =
  | good
  | blocked  // A pulse wasn't heard.
  | garbled  // A pulse was too loud to time, or came when no wind could have brought it.

// The wind is none if it's unavailable, and the paths say why.
pub data Reading { wind: Wind?, paths: [PathState; 3] }

type Along = Int where -120_000 <= it <= 120_000

// The wind along a path. The speed of sound is in both terms, and cancels.
fn Transit.along(self) -> Along { (speed_times_flight / @out - speed_times_flight / @back) / 2 }

fn Pair.state(self) -> PathState {
  match self {
    :timed(_) => :good
    :blocked => :blocked
    :garbled => :garbled
  }
}

fn Pair.along(self) -> Along? {
  if self is :timed(transit) { transit.along() } else { none }
}

// Any wind's parts along the three paths add up to zero, so two of them give the third.
fn combine(first: Along?, second: Along?, third: Along?) -> Wind? {
  (a, b, c) = match (first, second, third) {
    (some(a), some(b), some(c)) => (Int(a), Int(b), Int(c))
    (none, some(b), some(c)) => (-b - c, Int(b), Int(c))
    (some(a), none, some(c)) => (Int(a), -a - c, Int(c))
    (some(a), some(b), none) => (Int(a), Int(b), -a - b)
    else => return none
  }

  // Division rounds toward zero, which treats opposite winds alike. A shift wouldn't.
  Wind { east: (b - c) * 1_000_000 / 1_732_051, north: (2 * a - b - c) / 3 }
}

pub fn solve(pairs: [Pair; 3]) -> Reading {
  Reading {
    wind: combine(pairs[0].along(), pairs[1].along(), pairs[2].along()),
    paths: [pairs[0].state(), pairs[1].state(), pairs[2].state()],
  }
}
