// The last 3 seconds of wind, over which a gust or a lull is measured. They're a span if enough of
// their rounds had a wind.

must not panic

part proofs/span

import ./compass { Bearing, Heading, Part, Speed }
import ./units { knots }
import ./wind { Wind }

const span_rounds = 12

// A span needs a wind from half of its rounds. Asking for all of them would hide the gusts in a
// storm, when spray spoils the most rounds.
const min_readings = span_rounds / 2

// One round. If it had no wind it's all zeros, so that it adds nothing to any sum or count.
pub type Sample { pub readonly readings: Int, pub readonly speed: Speed, pub readonly wind: Wind }
  where 0 <= readings <= 1,
    speed <= 360_000 * readings,
    -250_000 * readings <= wind.east <= 250_000 * readings,
    -250_000 * readings <= wind.north <= 250_000 * readings
  claim @speed == compass.speed(@wind)

pub fn Sample.new(round: Wind?) -> Sample {
  claim result.round() == round

  wind = round else return Sample { readings: 0, speed: 0, wind: Wind { east: 0, north: 0 } }
  Sample { readings: 1, speed: compass.speed(wind), wind }
}

pub spec fn Sample.round(self) -> Wind? {
  if @readings == 1 { @wind } else { none }
}

type Slot = Int where 0 <= it < span_rounds

// `oldest` is the next to be replaced.
pub type Recent { samples: [Sample; span_rounds], oldest: Slot }

pub fn Recent.new() -> Recent {
  claim every round in result.rounds() { round is none }

  Recent { samples: [Sample(none); span_rounds], oldest: 0 }
}

// Adds a round, and returns the one that it pushes out.
pub fn Recent.add(edit self, sample: Sample) -> Sample {
  claim @rounds()[11] == sample.round()
  claim every at in 0..11 { @rounds()[at] == (old self).rounds()[at + 1] }

  dropped = replace(edit @samples[@oldest], sample)
  @oldest = (@oldest + 1) % span_rounds
  dropped
}

// A round with no wind can end a span too, and even the strongest, by pushing a weaker wind out.
pub fn Recent.is_span(self) -> Bool {
  claim result == (@rounds().count(round => round is not none) >= 6)

  @readings() >= min_readings
}

fn Recent.readings(self) -> Int { @samples.sum(sample => sample.readings) }

// Shares a total among the rounds that had a wind.
pub fn Recent.mean(self, total: Int) -> Int {
  require @is_span()

  total / @readings()
}

pub fn Recent.speed(self) -> Speed {
  require @is_span()

  claim every limit: Speed {
    if @has_no_wind_above(limit) { result <= limit }
  }

  claim every least: Speed {
    if @has_no_wind_below(least) { result >= least }
  }

  proof speeds_add_up(@samples)
  @mean(@samples.sum(sample => sample.speed))
}

// Each round's crosswind is rounded before it's added, so their mean can be 1 mm/s from the mean
// vector's.
pub fn Recent.total_crosswind(self, runway: Heading) -> Int {
  claim result.abs() <= @samples.sum(sample => sample.speed) <= 360_000 * @readings()

  @samples.sum(sample => runway.crosswind(sample.wind))
}

// This is a size, from either side.
pub fn Recent.crosswind(self, runway: Heading) -> Part {
  require @is_span()

  claim result == mean_crosswind(@rounds(), runway).abs()

  proof order_changes_no_total(self, runway)
  @mean(@total_crosswind(runway)).abs()
}

// This is a size too, so it's zero in a headwind.
pub fn Recent.tailwind(self, runway: Heading) -> Part {
  require @is_span()

  claim result == max(mean_tailwind(@rounds(), runway), 0)
  claim every most: Speed {
    if @has_no_tailwind_above(runway, most) { result <= most }
  }

  proof order_changes_no_total(self, runway)
  proof tailwinds_add_up(@samples, runway)
  max(@mean(@samples.sum(sample => -runway.headwind(sample.wind))), 0)
}

// Where the mean vector comes from, by the head's mark. It's none if that rounds to 0 kt.
pub fn Recent.direction(self) -> Bearing? {
  require @is_span()

  mean = Wind {
    east: @mean(@samples.sum(sample => sample.wind.east)),
    north: @mean(@samples.sum(sample => sample.wind.north)),
  }

  if knots(compass.speed(mean)) == 0 { none } else { compass.direction(mean) }
}

// The rest is for claims.

// Its winds, oldest first.
pub spec fn Recent.rounds(self) -> [Wind?] {
  claim result.size == 12

  (@samples[@oldest..] + @samples[..@oldest]).map(sample => sample.round())
}

pub spec fn Recent.has_no_wind_above(self, limit: Speed) -> Bool {
  every sample in @samples { sample.speed <= limit }
}

pub spec fn Recent.has_no_wind_below(self, least: Speed) -> Bool {
  every sample in @samples { sample.readings == 0 or sample.speed >= least }
}

pub spec fn Recent.has_no_tailwind_above(self, runway: Heading, most: Speed) -> Bool {
  every sample in @samples { -runway.headwind(sample.wind) <= most }
}

pub spec fn mean_crosswind(rounds: [Wind?], runway: Heading) -> Int {
  total = rounds.sum(round => if round is some(wind) { runway.crosswind(wind) } else { 0 })
  total / max(rounds.count(round => round is not none), 1)
}

pub spec fn mean_tailwind(rounds: [Wind?], runway: Heading) -> Int {
  total = rounds.sum(round => if round is some(wind) { -runway.headwind(wind) } else { 0 })
  total / max(rounds.count(round => round is not none), 1)
}
