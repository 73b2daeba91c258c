// The last 3 seconds of wind, over which a gust or a lull is measured. They're a span if enough of
// their rounds had a wind.

must not panic

import ./compass { Bearing, Heading, Part, Speed }
import ./units { knots }
import ./wind { Wind }

const span_rounds = 12

// A span needs a wind from half of its rounds. Asking for all of them would hide the gusts in a
// storm, when spray spoils the most rounds.
const min_readings = span_rounds / 2

// One round. If it had no wind it's all zeros, so that it adds nothing to any sum or count.
pub type Sample { pub readonly readings: Int, pub readonly speed: Speed, pub readonly wind: Wind }
  where 0 <= readings <= 1,
    speed <= 360_000 * readings,
    -250_000 * readings <= wind.east <= 250_000 * readings,
    -250_000 * readings <= wind.north <= 250_000 * readings
  claim @speed == compass.speed(@wind)

pub fn Sample.new(round: Wind?) -> Sample {
  claim result.round() == round

  wind = round else return Sample { readings: 0, speed: 0, wind: Wind { east: 0, north: 0 } }
  Sample { readings: 1, speed: compass.speed(wind), wind }
}

pub spec fn Sample.round(self) -> Wind? {
  if @readings == 1 { @wind } else { none }
}

type Slot = Int where 0 <= it < span_rounds

// `oldest` is the next to be replaced.
pub type Recent { samples: [Sample; span_rounds], oldest: Slot }

pub fn Recent.new() -> Recent { Recent { samples: [Sample(none); span_rounds], oldest: 0 } }

// Adds a round, and returns the one that it pushes out.
pub fn Recent.add(edit self, sample: Sample) -> Sample {
  dropped = replace(edit @samples[@oldest], sample)
  @oldest = (@oldest + 1) % span_rounds
  dropped
}

// A round with no wind can end a span too, and may end the strongest, as it pushes a weaker one
// out.
pub fn Recent.is_span(self) -> Bool { @readings() >= min_readings }

fn Recent.readings(self) -> Int { @samples.sum(sample => sample.readings) }

// Shares a total among the rounds that had a wind.
pub fn Recent.mean(self, total: Int) -> Int {
  require @is_span()

  total / @readings()
}

pub fn Recent.speed(self) -> Speed {
  require @is_span()

  @mean(@samples.sum(sample => sample.speed))
}

// Each round's crosswind is rounded before it's added, so their mean can be 1 mm/s from the mean
// vector's.
pub fn Recent.total_crosswind(self, runway: Heading) -> Int {
  @samples.sum(sample => runway.crosswind(sample.wind))
}

// This is a size, from either side.
pub fn Recent.crosswind(self, runway: Heading) -> Part {
  require @is_span()

  @mean(@total_crosswind(runway)).abs()
}

// This is a size too, so it's zero in a headwind.
pub fn Recent.tailwind(self, runway: Heading) -> Part {
  require @is_span()

  max(@mean(@samples.sum(sample => -runway.headwind(sample.wind))), 0)
}

// Where the mean vector comes from, by the head's mark. It's none if that rounds to 0 kt.
pub fn Recent.direction(self) -> Bearing? {
  require @is_span()

  mean = Wind {
    east: @mean(@samples.sum(sample => sample.wind.east)),
    north: @mean(@samples.sum(sample => sample.wind.north)),
  }

  if knots(compass.speed(mean)) == 0 { none } else { compass.direction(mean) }
}

// The rest is for claims.

// The winds of any 3 seconds, oldest first.
pub type Seconds = [Wind?; span_rounds]

pub spec fn Recent.rounds(self) -> Seconds {
  [
    @round(0),
    @round(1),
    @round(2),
    @round(3),
    @round(4),
    @round(5),
    @round(6),
    @round(7),
    @round(8),
    @round(9),
    @round(10),
    @round(11),
  ]
}

spec fn Recent.round(self, at: Int) -> Wind? {
  @samples[(@oldest + at).floor_mod(span_rounds)].round()
}

// Whether no round is faster than a limit.
pub spec fn Recent.is_within(self, limit: Speed) -> Bool {
  every sample in @samples { sample.speed <= limit }
}

pub spec fn mean_crosswind(rounds: Seconds, runway: Heading) -> Int {
  total = rounds.sum(round => if round is some(wind) { runway.crosswind(wind) } else { 0 })
  total / max(rounds.count(round => round is not none), 1)
}

pub spec fn mean_tailwind(rounds: Seconds, runway: Heading) -> Int {
  total = rounds.sum(round => if round is some(wind) { -runway.headwind(wind) } else { 0 })
  total / max(rounds.count(round => round is not none), 1)
}

pub spec fn no_wind_is_below(rounds: [Wind?], least: Speed) -> Bool {
  every round in rounds {
    if round is some(wind) { compass.speed(wind) >= least }
  }
}

pub spec fn no_tailwind_is_above(rounds: [Wind?], runway: Heading, most: Speed) -> Bool {
  every round in rounds {
    if round is some(wind) { -runway.headwind(wind) <= most }
  }
}
