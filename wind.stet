// Works out the wind from one round of travel times. Nothing here touches the hardware.
//
// The three paths are level, and point to bearings of 0°, 120° and 240°. Times are in nanoseconds,
// and speeds in millimeters a second.

must not panic

pub const path_length_mm = 200

// Dividing this by a travel time gives the pulse's speed over the ground.
pub const speed_times_flight = path_length_mm * 1_000_000_000

const min_flight = 440_000
const max_flight = 900_000

// How far from zero the winds along the three paths may add up to.
const max_imbalance = 3_000

// How much slower than the fastest path another may be, in hundredths of a percent.
type Margin = Int where 0 <= it <= 10_000

// A path within 1%, which is about 3 °C, is on time.
const on_time_margin: Margin = 100

// A skipped wave makes a path at least 2.8% slower than it really is. The fastest path may itself
// be 1% slower than that, which leaves 1.75% that a skipped wave is sure to exceed.
const skipped_wave_margin: Margin = 175

// A travel time with the delays removed. The range covers 75 m/s of wind from -40 °C to 60 °C.
pub type Flight = Int where min_flight <= it <= max_flight

// `out` is the pulse that travels toward the path's bearing.
pub data Transit { out: Flight, back: Flight }

// What came of firing a path's pair of pulses.
pub type Pair = timed(Transit) | blocked | garbled

// The range holds whatever travel times can give.
pub type Component = Int where -250_000 <= it <= 250_000

// Where the air is going, so a west wind has a positive `east`.
pub data Wind { east: Component, north: Component }

pub type PathState =
  | good
  | blocked       // A pulse wasn't heard.
  | garbled       // A pulse was too loud to time, or came when no wind could have brought it.
  | late          // Sound seemed too slow, as it does when a wave is skipped.
  | inconsistent  // The paths disagree, or two seem early, and it isn't clear which is wrong.

// The wind is none if it's unavailable, and the paths say why.
pub data Reading { wind: Wind?, paths: [PathState; 3] }

internal spec fn Reading.has_two_good_paths(self) -> Bool {
  Int(@paths[0] is :good) + Int(@paths[1] is :good) + Int(@paths[2] is :good) >= 2
}

type Along = Int where -120_000 <= it <= 120_000
type Slowness = Int where min_flight * min_flight <= it <= max_flight * max_flight

// The wind along a path. The speed of sound is in both terms, and cancels.
fn Transit.along(self) -> Along { (speed_times_flight / @out - speed_times_flight / @back) / 2 }

// Measures how slow sound is on a path. The two pulses' speeds multiply to c² - v², for sound of
// speed c in a wind of speed v, whichever way the path points. So this is the same on every path
// that's timed correctly, with no correction for the wind across it.
fn Transit.slowness(self) -> Slowness { @out * @back }

// A skipped wave can only make sound seem slower, so the fastest path is the one to trust. A vote
// would side with two late paths against a good one.
fn least_slowness(pairs: [Pair; 3]) -> Slowness {
  min(pairs[0].slowness(), min(pairs[1].slowness(), pairs[2].slowness()))
}

// A path that wasn't timed is never the fastest.
fn Pair.slowness(self) -> Slowness {
  if self is :timed(transit) { transit.slowness() } else { max_flight * max_flight }
}

fn Transit.is_within(self, margin: Margin, least: Slowness) -> Bool {
  @slowness() * 10_000 <= least * (10_000 + margin)
}

fn Transit.is_on_time(self, least: Slowness) -> Bool { @is_within(on_time_margin, least) }

// A path between the two margins is only called late beside two that are on time, since a lone fast
// one may be early. Those two may have skipped a wave as well, which it takes the remembered speed
// of sound to tell.
fn Transit.state(self, least: Slowness, on_time: Int) -> PathState {
  if @is_on_time(least) { return :good }
  if on_time < 2 and @is_within(skipped_wave_margin, least) { :inconsistent } else { :late }
}

fn Pair.state(self, least: Slowness, on_time: Int) -> PathState {
  match self {
    :timed(transit) => transit.state(least, on_time)
    :blocked => :blocked
    :garbled => :garbled
  }
}

fn Pair.accepted(self, state: PathState) -> Along? {
  if self is :timed(transit) and state is :good { transit.along() } else { none }
}

// If one pulse is late on every path, they agree about the speed of sound. But each is then off by
// some 7 m/s, and three such errors can't cancel.
fn is_unbalanced(first: Along?, second: Along?, third: Along?) -> Bool {
  (first, second, third) is (some(a), some(b), some(c)) and (a + b + c).abs() > max_imbalance
}

// Any wind's parts along the three paths add up to zero, so two of them give the third.
fn combine(first: Along?, second: Along?, third: Along?) -> Wind? {
  (a, b, c) = match (first, second, third) {
    (some(a), some(b), some(c)) => (Int(a), Int(b), Int(c))
    (none, some(b), some(c)) => (-b - c, Int(b), Int(c))
    (some(a), none, some(c)) => (Int(a), -a - c, Int(c))
    (some(a), some(b), none) => (Int(a), Int(b), -a - b)
    else => return none
  }

  // Division rounds toward zero, which treats opposite winds alike. A shift wouldn't.
  Wind { east: (b - c) * 1_000_000 / 1_732_051, north: (2 * a - b - c) / 3 }
}

// Gives up on a round, and blames the paths that had looked good.
pub fn refuse(paths: [PathState; 3], blame: PathState) -> Reading {
  Reading {
    wind: none,
    paths: [paths[0].blamed(blame), paths[1].blamed(blame), paths[2].blamed(blame)],
  }
}

fn PathState.blamed(self, blame: PathState) -> PathState {
  if self is :good { blame } else { self }
}

pub fn solve(pairs: [Pair; 3]) -> Reading {
  least = least_slowness(pairs)
  on_time = pairs.count(pair => pair is :timed(transit) and transit.is_on_time(least))
  paths = [
    pairs[0].state(least, on_time),
    pairs[1].state(least, on_time),
    pairs[2].state(least, on_time),
  ]
  a = pairs[0].accepted(paths[0])
  b = pairs[1].accepted(paths[1])
  c = pairs[2].accepted(paths[2])
  if paths.has(:inconsistent) or is_unbalanced(a, b, c) { return refuse(paths, :inconsistent) }
  Reading { wind: combine(a, b, c), paths }
}

// The true speed of sound on the fastest path, given the wind that these pairs showed.
pub fn speed_of_sound(pairs: [Pair; 3], wind: Wind) -> Int {
  // This is speed_times_flight² / slowness, in an order that fits in 64 bits.
  scale = 10_000_000
  speeds_product = speed_times_flight * scale / least_slowness(pairs) * (speed_times_flight / scale)
  (speeds_product + wind.east * wind.east + wind.north * wind.north).isqrt()
}
