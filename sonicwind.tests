import random
import ./head { Echo }
import ./plain { whole }
import ./rounds { minute, second }
import ./station {
  new_station, running_station, station_on_three_paths, station_on_two_paths, waiting_station,
}

const usual_limits = Limits { crosswind: 25, tailwind: 5 }

type Celsius = Int where -40 <= it <= 60
type MetersPerSecond = Int where 0 <= it <= 75

// ---- Measuring ----

test "the wind is measured at any temperature" (
  celsius: Celsius,
  from: u16,
  speed: MetersPerSecond,
) {
  var station = new_station()
  station.head.celsius = F64(celsius)
  station.head.blow(F64(from), F64(speed))
  station.expect_true_wind(1)
}

test "swapping the travel times reverses a sensor's wind exactly" (
  from: u16,
  speed: MetersPerSecond,
) {
  var station = new_station()

  // With whole delays, the opposite wind has just the same travel times, swapped.
  delays = station.head.paths.map(path => Delays {
    out: path.delays_ns[0].to_int_clamped(0, 20_000),
    back: path.delays_ns[1].to_int_clamped(0, 20_000),
  })

  station.sensor = Sensor.new(Calibration { paths: [delays[0], delays[1], delays[2]] })
  blocked = each(0..4)
  if blocked < 3 { station.head.paths[blocked].water = 100.0 }
  station.head.blow(F64(from), F64(speed))
  forward = station.round().wind else panic("two paths are clear")
  station.head.east = -station.head.east
  station.head.north = -station.head.north
  expect station.round().wind == Wind { east: -forward.east, north: -forward.north }
}

test "a head that answers nonsense can't keep a round going" (echoes: List<Echo>) {
  var station = running_station()
  with Head = edit station.head {
    for echo in echoes { Head.fire.answer_next(echo) }
    fired = Head.fire.calls.size
    _ = station.sensor.measure()
    expect 6 <= Head.fire.calls.size - fired <= 3 * 62
  }
}

expect [0, 257, 258, 10_289, -10_289, 75_000].map(knots) == [0, 0, 1, 20, -20, 146]

// ---- One bad path is left out, and two leave no wind ----

test "spray on one path never interrupts the wind, and the heater clears it" {
  var station = running_station()
  path = each(0..3)
  station.head.paths[path].water = 100.0
  expect station.round().paths[path] == :blocked
  expect station.sensor.gain(path) == 15
  for _ in 0..100 {
    station.expect_true_wind(1)
    station.head.dry_for(250ms)
  }

  expect station.sensor.is_heating(path)
  expect station.round().paths == [:good, :good, :good]
}

test "a path that keeps skipping waves leaves the same reports as one that's blocked" (
  seed: u64,
  runway: Bearing,
) {
  var dice = random.new(seed), wet = running_station()
  wet.tower = Summary.new(runway)
  var skipping = copy wet
  for round in 1..=70 * second {
    from = F64(dice.below(360))
    speed = F64(dice.below(60))
    wet.head.blow(from, speed)
    skipping.head.blow(from, speed)

    spoiled = dice.below(4)
    for path in 0..3 {
      wet.head.paths[path].water = if path == spoiled { 100.0 } else { 0.0 }
      waves = if path == spoiled { 1 + dice.below(8) } else { 0 }
      skipping.head.paths[path].forced_skips = [u8(waves / 3), u8(waves % 3)]
    }

    wet.run(1)
    skipping.run(1)
    if round >= minute { expect skipping.tower.report() == wet.tower.report() }
  }
}

test "a slightly late path is left out, and only it is heated" {
  var station = station_on_three_paths()
  station.shift_first_path(each(3_000.0, 4_000.0, 5_000.0, 6_000.0))
  for _ in 0..11 * minute {
    reading = station.round()
    expect station.is_true(reading)
    expect reading.paths == [:late, :good, :good]
  }

  expect station.head.paths.map(path => path.is_heated) == [true, false, false]
}

test "a slightly early path leaves no wind, and so does a slightly late one beside a blocked one" {
  var station = station_on_three_paths()
  (shift, water, verdict) =
    each((-4_000.0, 0.0, PathState.inconsistent), (4_000.0, 100.0, PathState.blocked))
  station.shift_first_path(shift)
  station.head.paths[1].water = water
  for _ in 0..13 * minute {
    expect station.round() == Reading { wind: none, paths: [:inconsistent, verdict, :inconsistent] }
  }
}

test "with two paths blocked the wind is unavailable, until one clears" {
  var station = running_station()
  station.head.paths[0].water = 100.0
  station.head.paths[2].water = 100.0
  expect station.round() == Reading { wind: none, paths: [:blocked, :good, :blocked] }
  station.head.paths[2].water = 0.0
  station.expect_true_wind(1)
}

// ---- Gain and heating ----

test "a skipped wave is left out, and more gain cures it" {
  var station = running_station()
  station.head.paths[1].water = 35.0

  // The pulses are loud enough at a gain of 11, but their first wave needs 13.
  for gain in 12..=13 {
    reading = station.round()
    expect station.is_true(reading) and reading.paths == [:good, :late, :good]
    expect station.sensor.gain(1) == gain
  }

  expect station.round().paths == [:good, :good, :good]
  expect not station.sensor.is_heating(1)
}

test "a path is heated whatever is wrong with it" {
  var station = running_station()
  (error_ns, state) = each(
    (-8_000.0, PathState.inconsistent),
    (8_000.0, PathState.late),
    (25_000.0, PathState.late),
    (400_000.0, PathState.garbled),
  )
  station.head.paths[2].delays_ns[0] += error_ns
  for _ in 0..2 * second { expect station.round().paths[2] == state }
  expect station.sensor.is_heating(2) and station.head.paths[2].is_heated
}

test "a clear path isn't heated because the other two are blocked" {
  var station = running_station()
  station.head.paths[0].water = 100.0
  station.head.paths[2].water = 100.0
  station.run(3 * second)
  expect station.sensor.is_heating(0)
    and not station.sensor.is_heating(1)
    and station.sensor.is_heating(2)
}

// ---- A wrong pulse never becomes a wind or a gust ----

type Wetness = Int where 0 <= it <= 100
type Skip = u8 where it <= 2

type Event =
  | splash(PathIndex, Wetness)
  | skip(PathIndex, [Skip; 2])
  | shift(u16, MetersPerSecond)
  | wait(u8)

test "whatever the spray does, the wind is true or unavailable" (events: List<Event>) {
  var station = running_station()
  for event in events {
    var rounds = 1
    match event {
      :splash(path, water) => station.head.paths[path].water = F64(water)
      :skip(path, [out, back]) => station.head.paths[path].forced_skips = [out, back]
      :shift(from, speed) => station.head.blow(F64(from), F64(speed))
      :wait(more) => rounds += more / 16
    }

    for _ in 0..rounds {
      reading = station.round()
      expect reading.wind is none or station.is_true(reading)
      if station.head.paths.count(path => path.water == 0.0 and path.forced_skips == [0, 0]) >= 2 {
        expect station.is_true(reading)
      }

      station.head.dry_for(250ms)
    }
  }
}

test "as a head dries after 40 minutes of spray, no wind is false, and two paths are enough" {
  var station = running_station()
  for edit path in station.head.paths { path.water = 100.0 }
  station.run(40 * minute)

  // A path skips fewer and fewer waves as it dries.
  for round in 0..minute {
    station.head.dry_for(250ms)
    station.head.paths[0].water = 100.0
    reading = station.round()
    expect station.is_true(reading) or (reading.wind is none and round < 15 * second)
  }
}

test "ten minutes of skipped waves in a steady wind make no gust" {
  var station = running_station(), dice = random.new(7)
  for _ in 0..10 * minute {
    for edit path in station.head.paths {
      path.forced_skips = [u8(dice.below(8) / 7), u8(dice.below(8) / 7)]
    }

    station.run(1)
  }

  station.skip_waves(0)
  station.run(1)
  report = station.tower.report()
  expect 11_990 <= report.speed <= report.gust <= 12_010
}

test "3 seconds of two early paths beside a blocked one make no gust" {
  var station = new_station()
  station.head.blow(270.0, 10.289)
  station.expect_true_wind(1)
  station.head.paths[0].water = 100.0
  station.run(2 * minute)

  // The simulator can't force an early wave, but a shorter delay gives the same timing.
  station.head.paths[1].delays_ns[0] -= 25_000.0
  station.head.paths[2].delays_ns[1] -= 25_000.0
  for _ in 0..3 * second {
    expect station.round()
      == Reading { wind: none, paths: [:blocked, :inconsistent, :inconsistent] }
  }

  station.head.paths[1].delays_ns[0] += 25_000.0
  station.head.paths[2].delays_ns[1] += 25_000.0
  station.run(1)
  expect knots(station.tower.report().gust) == 20
}

test "two late paths make no gust just after the air has warmed" {
  var station = station_on_two_paths(5.0)
  station.head.celsius = each(15.0, 16.0, 17.0)
  station.expect_true_wind(8)
  station.expect_late_paths_refused(12)
  station.expect_true_wind(1)
  expect station.speed_and_gust() == (5, 5)
}

test "two paths that skip a wave are called late beside a third that's slightly later" {
  var station = station_on_three_paths()
  station.shift_first_path(4_000.0)
  station.skip_waves(1)
  for _ in 0..3 * second {
    expect station.round() == Reading { wind: none, paths: [:late, :late, :late] }
  }
}

test "late pulses leave a briefing unavailable, and then no trace in it" {
  var station = new_station(), beach = Airfield.new([250, 70, 290, 110, 330, 150], 360)
  station.blow_knots(290.0, 20.0)
  for round in 1..=2 * minute {
    beach.record(station.round().wind)
    if round == 239 { expect beach.briefing(usual_limits) fails :too_few_readings }
    if round == 240 { expect beach.briefing(usual_limits) succeeds }
  }

  station.head.paths[0].water = 100.0
  station.skip_unevenly()
  for _ in 0..20 * second {
    beach.record(station.round().wind)
    expect beach.briefing(usual_limits) fails :no_reading
  }

  station.head.paths[0].water = each(100.0, 0.0)
  station.skip_waves(0)
  beach.record(station.round().wind)
  given = beach.briefing(usual_limits)
  expect given.words() == "290 degrees 20 knots" and given.advised == 290
  expect knots(given.gust) == 20 and knots(given.lull) == 20
  expect given.range == Arc { from: 290, to: 290 } and given.runways[2].tailwind_gust == 0
}

// ---- Changes in the air that need no wait ----

test "with one path blocked for good, the wind outlasts a sudden drop and a warm spell" {
  var station = running_station()
  station.head.paths[each(0..3)].water = 100.0
  (spell, after) = each((10.0, 6.0), (25.0, 10.0), (16.0, 10.0))
  station.head.celsius = spell
  for _ in 0..each(30, 600) * second {
    // Air that's suddenly 15 °C warmer has the timings of two early paths.
    reading = station.round()
    expect station.is_true(reading) == (spell < 25.0)
  }

  station.head.celsius = after
  station.expect_true_wind(minute)
}

test "after a sudden drop of 10 °C, there's a wind as soon as three paths are clear" {
  var station = running_station()
  station.head.celsius = 0.0
  station.head.paths[0].water = 100.0
  station.run(each(0, 600) * second)
  station.head.paths[0].water = 0.0
  station.expect_true_wind(1)
}

test "a spell of hot air that's shorter than the wait leaves no trace" {
  var station = station_on_two_paths()
  station.head.celsius = 25.0
  station.expect_no_wind(30 * second)
  station.head.celsius = 10.0
  station.expect_true_wind(1)
}

// ---- Two paths wait 10 minutes after a larger change ----

test "two paths wait exactly 10 minutes in air that's suddenly much colder or warmer" {
  var station = station_on_two_paths()
  (celsius, verdict) = each((2.0, PathState.late), (22.0, PathState.inconsistent))
  station.head.celsius = celsius
  for _ in 0..2_400 {
    expect station.round() == Reading { wind: none, paths: [:blocked, verdict, verdict] }
  }

  station.expect_true_wind(11 * minute)
}

test "after a blackout of 5 minutes, two paths wait if the air has cooled by 7 °C, but not by 6" {
  var station = station_on_three_paths()
  for edit path in station.head.paths { path.water = 100.0 }
  station.expect_no_wind(5 * minute)

  (celsius, wait) = each((4.0, 0), (3.0, 2_400))
  station.head.celsius = celsius
  for path in 1..3 { station.head.paths[path].water = 0.0 }
  station.expect_no_wind(wait)
  station.expect_true_wind(1)
}

test "two dry paths give the wind 10 minutes after a squall that wet one and cooled the air" {
  var station = station_on_two_paths()
  station.head.paths[1].forced_skips = [1, 1]
  for round in 1..=960 {
    station.head.celsius = 10.0 - 5.0 * F64(round) / 960.0
    station.expect_no_wind(1)
  }

  station.head.paths[1].forced_skips = [0, 0]
  station.expect_no_wind(2_400)
  station.expect_true_wind(2 * minute)
  expect station.speed_and_gust() == (20, 20)
  station.expect_true_wind(10 * minute)
}

test "a sensor that starts in spray has a wind again within 10 minutes of two paths drying" {
  var station = new_station()
  for edit path in station.head.paths { path.water = 55.0 }
  station.head.paths[0].water = each(55.0, 100.0)
  station.run(1)

  for edit path in station.head.paths { path.water = 0.0 }
  station.head.paths[0].water = 100.0
  station.run(10 * minute)
  station.expect_true_wind(1)
}

test "a second blocked path pauses the wait" {
  var station = station_on_two_paths()
  station.head.celsius = 2.0
  station.expect_no_wind(1_200)
  station.head.paths[1].water = 100.0
  station.expect_no_wind(40)
  station.head.paths[1].water = 0.0
  station.expect_no_wind(1_200)
  station.expect_true_wind(minute)
}

test "air that drops again at the end of a wait gives the wind in its 3,000th round" {
  var station = waiting_station()
  station.expect_no_wind(2_400)
  station.head.celsius = -6.0
  station.expect_no_wind(2_999)
  station.expect_true_wind(minute)
}

test "after a wait, late paths are judged from the new air, and have a wait of their own" {
  var station = station_on_two_paths()
  station.head.celsius = 2.0
  station.expect_no_wind(10 * minute)
  station.expect_true_wind(minute)
  station.expect_late_paths_refused(9 * minute)
  station.expect_true_wind(1)
}

test "9 minutes of two late paths don't shorten the wait for three" {
  var station = station_on_two_paths()
  station.expect_late_paths_refused(9 * minute)
  station.head.paths[0].water = 0.0
  station.skip_waves(1)
  station.expect_no_wind(15 * minute)
}

// ---- Each late round takes 4 off a wait's count ----

test "a late round at the end of a wait isn't believed, and takes 4 off the count" {
  var station = waiting_station()
  station.expect_wind_from(2_406, 11 * minute, round => round == 2_401)
}

test "a round with one late pulse on each path isn't believed at the end of a wait" {
  var station = station_on_two_paths()
  station.head.celsius = 2.0
  station.expect_no_wind(2_400)
  station.expect_late_paths_refused(1)
  station.expect_no_wind(4)
  station.expect_true_wind(1)
}

test "a splash every 8 minutes only puts the wind off by 5 rounds" {
  set_time_limit(120s)
  var station = waiting_station()
  station.expect_wind_from(2_406, 6 * 60 * minute, round => round % 1_920 == 0)
}

test "a wait ends though 3 seconds of each minute are late" {
  var station = waiting_station()
  station.expect_wind_from(3_181, 15 * minute, round => (round - 1) % minute >= 228)
}

test "one late round in six makes a wait last an hour, and one in five keeps it from ending" {
  set_time_limit(120s)
  var station = waiting_station()
  (period, first) = each((6, some(14_381)), (5, none))
  station.expect_wind_from(first, 90 * minute, round => round % period == 0)
}

test "late rounds count for nothing toward the wait of the true ones after them" {
  var station = waiting_station()
  station.expect_wind_from(4_401, 19 * minute, round => round <= 2_000)
}

test "one true round in 20 keeps late paths from being believed" {
  var station = waiting_station()
  station.expect_wind_from(none, 60 * minute, round => round % 20 != 0)
}

// ---- What staff are told ----

test "a calm with a little noise is within limits of 0" {
  var station = new_station(), beach = Airfield.new([250, 70, 290, 110, 330, 150], 360)
  beach.use_runway(250)
  station.head.blow(0.0, 0.0)
  station.head.jitter_ns = 50.0
  for _ in 0..2 * minute { beach.record(station.round().wind) }
  given = beach.briefing(Limits { crosswind: 0, tailwind: 0 })
  expect given.words() == "calm" and given.advised == 250
}

// What staff are told in place of a report, and in place of a briefing.
fn refusals(tower: Summary, beach: Airfield) -> [Text; 2] {
  var told: [Text; 2] = ["", ""]
  _ = tower.report() catch e { told[0] = "{e}" }
  _ = beach.briefing(usual_limits) catch e { told[1] = "{e}" }
  told
}

const no_wind_message = "wind unavailable: the latest round gave no wind"

test "staff aren't told that paths are out of order while they wait or are late" {
  var station = waiting_station(), beach = Airfield.new([250], 360)
  if each(false, true) {
    station = station_on_three_paths()
    station.shift_first_path(4_000.0)
    station.skip_waves(1)
  }

  for _ in 0..3 * second { beach.record(station.round().wind) }
  expect refusals(station.tower, beach).all(told => told == no_wind_message)
}

// A summary isn't told why a round had no wind, so its message can't give a cause.
test "staff are told that the latest round gave no wind just when it did, whatever came before" (
  spells: [(Wind?, u8); 6],
) {
  var tower = Summary.new(250), beach = Airfield.new([250], 360)
  for (given, rounds) in spells {
    for _ in 0..=Int(rounds) {
      tower.record(given)
      beach.record(given)
    }

    expect refusals(tower, beach).all(told => (told == no_wind_message) == (given is none))
  }
}

// ---- False winds that README.md names as limits ----

fn knots_in(reading: Reading) -> Int? { reading.wind.map(given => knots(compass.speed(given))) }

test "late paths are believed in any round until a sensor's first wind" {
  var station = new_station(), beach = Airfield.new([270], 360)
  station.blow_knots(270.0, 5.0)
  for path in 0..2 { station.head.paths[path].water = 100.0 }
  for _ in 0..4 { beach.record(station.round().wind) }

  station.head.paths[1].water = 0.0
  station.skip_unevenly()
  for _ in 0..12 {
    reading = station.round()
    expect knots_in(reading) == 20
    beach.record(reading.wind)
  }

  station.head.paths[0].water = 0.0
  station.skip_waves(0)
  for _ in 0..2 * minute { beach.record(station.round().wind) }
  expect beach.briefing(usual_limits).words() == "270 degrees 5 knots, maximum 20, minimum 5"
}

test "after a start in spray, a splash every 8 minutes gives a false wind and ends each wait" {
  var station = new_station()
  station.blow_knots(270.0, 20.0)
  station.head.paths[0].water = 100.0
  for round in 0..60 * minute {
    is_late = round % 1_920 == 0
    station.skip_waves(u8(Int(is_late)))
    expect knots_in(station.round()) == if is_late { some(18) } else { none }
  }
}

test "two unevenly late paths are believed beside a third that's half a wave late" {
  var station = station_on_three_paths()
  station.skip_unevenly()
  station.shift_first_path(12_000.0)
  reading = station.round()
  expect reading.paths == [:good, :good, :good]
  given = reading.wind else panic("three paths are good")
  expect 34.0 < whole(given) * 3.6 / 1_852.0 < 35.0
}

test "a draft of 0.85 m/s passes calibration, and then shows in still air" {
  var station = new_station(), beach = Airfield.new([270], 360)
  station.head.blow(330.0, 0.85)
  station.sensor = Sensor.new(with Head = edit station.head { calibrate(100) })
  station.head.blow(0.0, 0.0)
  for _ in 0..2 * minute { beach.record(station.round().wind) }
  expect beach.briefing(usual_limits).words() == "150 degrees 2 knots"
}
