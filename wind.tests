import ./weather { Skips, Weather, on_time, one_pulse_late, storms }

test "equal travel times are a calm" {
  still = Pair.timed(Transit { out: 588_000, back: 588_000 })
  expect solve([still, still, still]).wind == Wind { east: 0, north: 0 }
}

test "three paths give the true wind" (weather: Weather) {
  reading = solve(weather.pairs())
  expect weather.matches(reading)
  expect reading.paths == [:good, :good, :good]
}

test "one lost path is left out" (weather: Weather) {
  path = each(0..3)
  (pair, state) = each((Pair.blocked, PathState.blocked), (Pair.garbled, PathState.garbled))
  var pairs = weather.pairs()
  pairs[path] = pair
  reading = solve(pairs)
  expect weather.matches(reading)
  expect reading.paths[path] == state
}

test "with two paths blocked, the wind is unavailable" (weather: Weather) {
  path = each(0..3)
  var pairs = [Pair.blocked; 3]
  pairs[path] = :timed(weather.transit(path))
  expect solve(pairs).wind is none
}

test "one late path is left out" (weather: Weather, skips: Skips) {
  if skips == on_time { return }
  path = each(0..3)
  var pairs = weather.pairs()
  pairs[path] = weather.skipping(path, skips)
  reading = solve(pairs)
  expect weather.matches(reading)
  expect reading.paths[path] == if pairs[path] is :garbled { :garbled } else { :late }
}

test "two late paths don't outvote a good one" (weather: Weather, skips: Skips) {
  if skips == on_time { return }
  reading =
    solve([weather.skipping(0, skips), weather.skipping(1, on_time), weather.skipping(2, skips)])
  expect reading.wind is none
  expect reading.paths[1] == :good
}

test "a late path beside a blocked one leaves no wind" (weather: Weather, skips: Skips) {
  if skips == on_time { return }
  expect solve([:blocked, weather.skipping(1, skips), weather.skipping(2, on_time)]).wind is none
}

// In a storm, late paths differ enough that one may be left out. air.tests has the other two
// refused.
fn is_caught(weather: Weather, reading: Reading) -> Bool {
  reading.wind is none or (weather.speed > 45_000 and reading.paths.has(:late))
}

test "one late pulse on every path leaves no wind, or in a storm no more than two paths" (
  weather: Weather,
  is_out: [Bool; 3],
) {
  pairs = [
    weather.skipping(0, one_pulse_late(is_out[0])),
    weather.skipping(1, one_pulse_late(is_out[1])),
    weather.skipping(2, one_pulse_late(is_out[2])),
  ]

  expect is_caught(weather, solve(pairs))
}

test "a path that's 2 °C colder than the others isn't late" {
  weather = Weather { speed: 10_000, toward: 45, sound: 337_000 }
  var pairs = weather.pairs()
  pairs[2] = :timed(Weather { ..weather, sound: 335_800 }.transit(2))
  expect solve(pairs).paths == [:good, :good, :good]
}

test "an eddy of under 3 m/s along one path doesn't cost the wind" {
  (speed, is_kept) = each((2_990, true), (3_010, false))
  calm = Weather { speed: 0, toward: 0, sound: 337_000 }
  var pairs = calm.pairs()
  pairs[0] = :timed(Weather { ..calm, speed, toward: each(0, 180) }.transit(0))
  expect (solve(pairs).wind is not none) == is_kept
}

test "beside two that are on time, a path is late from 1% slower than the fastest" {
  (back, state) = each(
    (606_000, PathState.good),
    (606_001, PathState.late),
    (610_500, PathState.late),
    (610_501, PathState.late),
  )
  still = Pair.timed(Transit { out: 600_000, back: 600_000 })
  expect solve([still, still, :timed(Transit { out: 600_000, back })]).paths
    == [:good, :good, state]
}

test "beside just one, a path is on time up to 1% slower, and late from 1.75%" {
  (back, paths) = each(
    (606_000, [PathState.good, :good]),
    (606_001, [PathState.inconsistent, :inconsistent]),
    (610_500, [PathState.inconsistent, :inconsistent]),
    (610_501, [PathState.good, :late]),
  )
  still = Pair.timed(Transit { out: 600_000, back: 600_000 })
  slow = Pair.timed(Transit { out: 600_000, back })
  balancing = Pair.timed(Transit { out: back, back: 600_000 })
  third = each(Pair.blocked, balancing, Pair.timed(Transit { out: 600_000, back: 625_000 }))
  expect solve([still, slow, third]).paths[..2] == paths
}

test "in a storm from any side, one late pulse on every path leaves no more than two paths" {
  for weather in storms() {
    for late in weather.one_pulse_late_on_every_path() { expect is_caught(weather, solve(late)) }
  }
}

test "the speed of sound doesn't depend on the wind" (weather: Weather) {
  wind = solve(weather.pairs()).wind else panic("every path is good")
  expect (speed_of_sound(weather.pairs(), wind) - weather.sound).abs() <= 3
}
