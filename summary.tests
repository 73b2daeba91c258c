import ./plain { is_near, mean_of, start_of, whole, winds_in }
import ./rounds { minute, second, still_air, with_losses }

const westerly = Wind { east: 10_000, north: 0 }

fn Summary.repeat(edit self, wind: Wind?, rounds: Int) {
  for _ in 0..rounds { @record(wind) }
}

test "a steady wind is reported after a minute" {
  var summary = Summary.new(330)
  summary.repeat(westerly, minute - 1)
  expect summary.report() fails :too_few_readings
  summary.record(westerly)
  expect summary.report()
    is Report { speed: 10_000, direction: some(270), headwind: 5_000, crosswind: -8_660, .. }
}

test "a wind that swings about north averages to north" {
  var summary = Summary.new(360)
  summary.repeat(Wind { east: 3_000, north: -4_000 }, minute)
  summary.repeat(Wind { east: -3_000, north: -4_000 }, minute)
  expect summary.report()
    is Report { speed: 5_000, direction: some(360), headwind: 4_000, crosswind: 0, .. }
}

test "the mean forgets after 2 minutes" {
  var summary = Summary.new(90)
  summary.repeat(westerly, minute)
  summary.repeat(still_air, 2 * minute)
  expect summary.report() is Report { speed: 0, direction: none, .. }
}

test "a round with no wind is unavailable, and isn't counted as a calm" {
  var summary = Summary.new(90)
  expect summary.report() fails :no_reading
  summary.repeat(westerly, 2 * minute)
  summary.repeat(none, 100)
  expect summary.report() fails :no_reading
  summary.record(westerly)
  expect summary.report().speed == 10_000
}

test "one reading after a blackout isn't a mean" {
  var summary = Summary.new(90)
  summary.repeat(westerly, 2 * minute)
  summary.repeat(none, 2 * minute)
  summary.record(westerly)
  expect summary.report() fails :too_few_readings
}

test "a gust is a mean over 3 seconds, and is kept for 10 minutes" {
  var summary = Summary.new(360)
  summary.repeat(westerly, minute + each(0..20))
  summary.record(Wind { east: 22_000, north: 0 })
  summary.repeat(westerly, 11)
  expect summary.report() is Report { gust: 11_000, crosswind_gust: 11_000, .. }
  summary.repeat(westerly, 10 * minute - 1)
  expect summary.report().gust == 11_000
  summary.repeat(westerly, 5 * second)
  expect summary.report().gust == 10_000
}

test "the worst crosswind needn't be in the strongest gust" {
  var summary = Summary.new(270)
  summary.repeat(Wind { east: 20_000, north: 0 }, 12)
  summary.repeat(Wind { east: 0, north: 9_000 }, 12)
  summary.repeat(westerly, minute)
  expect summary.report() is Report { gust: 20_000, crosswind_gust: 9_000, .. }
}

test "rounding doesn't put a crosswind gust above the wind" {
  var summary = Summary.new(15)
  summary.repeat(Wind { east: -64_039, north: 17_159 }, minute)
  expect summary.report() is Report { speed: 66_297, gust: 66_297, crosswind_gust: 66_297, .. }
}

test "a gust is seen even if spray spoils every other round" {
  var summary = Summary.new(270)
  summary.repeat(westerly, minute)
  for _ in 0..6 {
    summary.record(none)
    summary.record(Wind { east: 20_000, north: 0 })
  }

  expect summary.report().gust == 20_000
}

test "a gust is seen in full if spray comes on its heels" {
  var summary = Summary.new(360)
  summary.repeat(westerly, minute)
  summary.repeat(Wind { east: 30_000, north: 0 }, 6)
  summary.repeat(none, 6)
  summary.repeat(westerly, minute)
  expect summary.report() is Report { gust: 30_000, crosswind_gust: 30_000, .. }
}

test "a lone reading between two gaps isn't a gust" {
  var summary = Summary.new(270)
  summary.repeat(none, 12)
  summary.record(Wind { east: 30_000, north: 0 })
  summary.repeat(none, 12)
  summary.repeat(westerly, minute)

  // It's one of the mean's 241 readings, and the gust is never below the mean.
  expect summary.report() is Report { speed: 10_082, gust: 10_082, .. }
}

// The plain version keeps every round, and works in floats.

fn part_from(wind: Wind, bearing: Int) -> F64 {
  -F64(wind.east) * F64(bearing).to_radians().sin()
    - F64(wind.north) * F64(bearing).to_radians().cos()
}

fn peak_of(rounds: [Wind?], part: fn(Wind) -> F64) -> F64 {
  var peak = mean_of(winds_in(rounds[start_of(2, rounds.size)..]), part).abs()
  for at in start_of(10, rounds.size)..rounds.size {
    winds = winds_in(rounds[max(at - 11, 0)..at + 1])
    if winds.size >= 6 { peak = max(peak, mean_of(winds, part).abs()) }
  }

  peak
}

fn missed_in(rounds: [Wind?]) -> Int {
  rounds[start_of(10, rounds.size)..].count(round => round is none) + max(2_400 - rounds.size, 0)
}

// A spell of one wind, in which every nth round may be lost.
type WindSpell { wind: Wind?, rounds: SpellRounds, lose_every: u8 }
type SpellRounds = Int where 1 <= it <= 700

test "reports agree with a plain version" (runway: Bearing, spells: [WindSpell; 12]) {
  var summary = Summary.new(runway), rounds = List<Wind?>()
  for spell in spells {
    for wind in with_losses(spell.wind, spell.rounds, spell.lose_every) {
      summary.record(wind)
      rounds.push(wind)
    }

    winds = winds_in(rounds[start_of(2, rounds.size)..])
    if rounds[rounds.size - 1] is none {
      expect summary.report() fails :no_reading
    } else if winds.size < 240 {
      expect summary.report() fails :too_few_readings
    } else {
      report = summary.report()
      expect report.missed == missed_in(rounds)
      expect is_near(report.speed, mean_of(winds, whole))
      expect is_near(report.headwind, mean_of(winds, wind => part_from(wind, runway)))
      expect is_near(report.crosswind, mean_of(winds, wind => part_from(wind, runway + 90)))
      expect is_near(report.gust, peak_of(rounds, whole))
      expect is_near(report.crosswind_gust, peak_of(rounds, wind => part_from(wind, runway + 90)))
    }
  }
}

// Spells of under 3 seconds, so that a gust has gaps and other winds in it.
type Flurry { wind: Wind?, rounds: FlurryRounds }
type FlurryRounds = Int where 1 <= it <= 11

test "no gust is missed, wherever the gaps fall" (runway: Bearing, flurries: [Flurry; 8]) {
  calm = List<Wind?>.filled(minute, still_air)
  rounds = calm + flurries.flat_map(flurry => List.filled(flurry.rounds, flurry.wind)) + calm
  var summary = Summary.new(runway)
  for round in rounds { summary.record(round) }

  report = summary.report()
  expect is_near(report.gust, peak_of(rounds, whole))
  expect is_near(report.crosswind_gust, peak_of(rounds, wind => part_from(wind, runway + 90)))
}
