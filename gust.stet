// Averages the last 3 seconds of wind, which is how a gust is defined.

must not panic

import ./compass { Part, Speed }

pub const window_rounds = 12

// A gust needs a wind from half of its rounds. Asking for all of them would hide the gusts in a
// storm, when spray spoils the most rounds.
pub const min_readings = window_rounds / 2

// `crosswind` is a size, from either side.
pub data Gust { speed: i32 = 0, crosswind: i32 = 0 }

pub fn Gust.stronger(self, other: Gust) -> Gust {
  Gust { speed: max(@speed, other.speed), crosswind: max(@crosswind, other.crosswind) }
}

// A round with no wind adds nothing to any sum.
type Sample { readings: u8 = 0, speed: i32 = 0, crosswind: i32 = 0 }
  where readings <= 1, 0 <= speed <= 360_000 * Int(readings), -500_000 <= crosswind <= 500_000
  claim -@speed <= @crosswind <= @speed

type Slot = Int where 0 <= it < window_rounds

pub type Window { samples: [Sample; window_rounds], next: Slot }

pub spec fn Gust.is_within(self, limit: Speed) -> Bool { @speed <= limit and @crosswind <= limit }

// Whether no reading in the window is faster than a limit.
pub spec fn Window.is_within(self, limit: Speed) -> Bool {
  every sample in @samples { sample.speed <= limit }
}

pub fn Window.new() -> Window {
  claim every limit: Speed { result.is_within(limit) }

  Window { samples: [Sample {}; window_rounds], next: 0 }
}

pub fn Window.add_gap(edit self) {
  claim every limit: Speed {
    if (old self).is_within(limit) { @is_within(limit) }
  }

  @push(Sample {})
}

pub fn Window.add(edit self, speed: Speed, crosswind: Part) {
  proved require crosswind.abs() <= speed

  claim every limit: Speed {
    if (old self).is_within(limit) and speed <= limit { @is_within(limit) }
  }

  @push(Sample { readings: 1, speed: i32(speed), crosswind: i32(crosswind) })
}

// The mean of the last 3 seconds, or none if they're too empty.
pub fn Window.gust(self) -> Gust? {
  claim every limit: Speed {
    if @is_within(limit) and result is some(gust) { gust.is_within(limit) }
  }

  var readings = 0, speed_sum = 0, crosswind_sum = 0
  for sample in @samples {
    invariant -speed_sum <= crosswind_sum <= speed_sum
    invariant every limit: Speed {
      if @is_within(limit) { speed_sum <= limit * readings }
    }

    readings += sample.readings
    speed_sum += sample.speed
    crosswind_sum += sample.crosswind
  }

  if readings < min_readings { return none }
  Gust { speed: i32(speed_sum / readings), crosswind: i32(crosswind_sum.abs() / readings) }
}

fn Window.push(edit self, sample: Sample) {
  @samples[@next] = sample
  @next = (@next + 1) % window_rounds
}
