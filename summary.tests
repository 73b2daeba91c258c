const minute = 60 * rounds_per_second
const westerly = Wind { east: 10_000, north: 0 }

fn Summary.repeat(edit self, wind: Wind?, rounds: Int) {
  for _ in 0..rounds { @record(wind) }
}

test "a steady wind is reported after a minute" {
  var summary = Summary.new(330)
  summary.repeat(westerly, minute - 1)
  expect summary.report() fails :too_few_readings
  summary.record(westerly)
  expect summary.report()
    is Report { speed: 10_000, direction: some(270), headwind: 5_000, crosswind: -8_660, .. }
}

test "a wind that swings about north averages to north" {
  var summary = Summary.new(360)
  summary.repeat(Wind { east: 3_000, north: -4_000 }, minute)
  summary.repeat(Wind { east: -3_000, north: -4_000 }, minute)
  expect summary.report()
    is Report { speed: 5_000, direction: some(360), headwind: 4_000, crosswind: 0, .. }
}

test "the mean forgets after 2 minutes" {
  var summary = Summary.new(90)
  summary.repeat(westerly, minute)
  summary.repeat(Wind { east: 0, north: 0 }, 2 * minute)
  expect summary.report() is Report { speed: 0, direction: none, .. }
}

test "a round with no wind is unavailable, and isn't counted as a calm" {
  var summary = Summary.new(90)
  expect summary.report() fails :no_reading
  summary.repeat(westerly, 2 * minute)
  summary.repeat(none, 100)
  expect summary.report() fails :no_reading
  summary.record(westerly)
  expect summary.report().speed == 10_000
}

test "one reading after a blackout isn't a mean" {
  var summary = Summary.new(90)
  summary.repeat(westerly, 2 * minute)
  summary.repeat(none, 2 * minute)
  summary.record(westerly)
  expect summary.report() fails :too_few_readings
}
