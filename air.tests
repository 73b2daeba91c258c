import ./rounds { minute }
import ./weather {
  Bearing, Lag, Side, Skips, SoundSpeed, Waves, Weather, WindSpeed, lagging, on_time,
  one_pulse_late, storms,
}
import ./wind { Flight, Transit }

const breeze = Weather { speed: 8_000, toward: 70, sound: 337_000 }

const refused_as_late = Reading { wind: none, paths: [:blocked, :late, :late] }

fn air_after(weather: Weather) -> Air {
  var air = Air.new()
  _ = air.read(weather.pairs())
  air
}

fn without_first_path(weather: Weather) -> [Pair; 3] {
  [:blocked, :timed(weather.transit(1)), :timed(weather.transit(2))]
}

fn two_late_paths(weather: Weather) -> [Pair; 3] {
  [:blocked, weather.skipping(1, one_pulse_late(true)), weather.skipping(2, one_pulse_late(false))]
}

// These agree and balance, as when spray wets the whole head.
fn every_pulse_late(weather: Weather, waves: Waves = 1) -> [Pair; 3] {
  both = Skips { out: waves, back: waves }
  [weather.skipping(0, both), weather.skipping(1, both), weather.skipping(2, both)]
}

// Every way for each of two paths to have one pulse that's a wave off.
fn both_off(side: Side, weather: Weather) -> List<[Pair; 3]> {
  ways = [one_pulse_late(true), one_pulse_late(false)]
  ways.flat_map(second => ways.map(third => [
    Pair.blocked,
    weather.skipping(1, second, side),
    weather.skipping(2, third, side),
  ]))
}

// Two paths that are off in one pulse each, or in both. They change over every 2,400 rounds, just
// before they'd be believed.
fn restless(
  weather: Weather,
  round: Int,
  one_pulse_off: [Pair; 3],
  side: Side = :late,
) -> [Pair; 3] {
  if round / 2_400 % 2 == 0 { return one_pulse_off }
  both = Skips { out: 1, back: 1 }
  [:blocked, weather.skipping(1, both, side), weather.skipping(2, both, side)]
}

// Stands in for reading the last waiting round again and again.
fn Air.wait_until(edit self, rounds: Waited) {
  if edit @wait is some(wait) { wait.rounds = rounds }
}

// Some time in which each path is blocked, or skips the same waves in every round.
type PathSpell { speed: WindSpeed, toward: Bearing, paths: Paths, minutes: SpellMinutes }
type SpellMinutes = Int where 0 <= it <= 25

// Paths that are late alike are the ones that get believed, and would seldom be drawn by chance.
type Paths = alike(Skips) | two_alike(Skips) | unlike([Skips?; 3])

fn PathSpell.pairs(self, sound: SoundSpeed) -> [Pair; 3] {
  weather = Weather { speed: @speed, toward: @toward, sound }
  skips: [Skips?; 3] = match @paths {
    :alike(all) => [all, all, all]
    :two_alike(both) => [none, both, both]
    :unlike(mixed) => mixed
  }

  var pairs = [Pair.blocked; 3]
  for path in 0..3 {
    if skips[path] is some(waves) { pairs[path] = weather.skipping(path, waves) }
  }

  pairs
}

// Each spell has its own speed of sound.
fn air_with(history: [(SoundSpeed, PathSpell)]) -> Air {
  var air = Air.new()
  for (sound, spell) in history {
    pairs = spell.pairs(sound)
    for _ in 0..=spell.minutes * minute { _ = air.read(pairs) }
  }

  air
}

// ---- Real changes in the wind and the air are believed ----

test "any change of wind is believed at once" (before: Weather, after: Weather) {
  var air = air_after(Weather { ..before, sound: after.sound })
  expect after.matches(air.read(each(after.pairs(), without_first_path(after))))
}

test "a sudden drop of 4 °C doesn't interrupt the wind" {
  var air = air_after(breeze)

  // A squall may change the wind too, and bring spray that spoils some rounds.
  spoiled = each([Pair.blocked; 3], two_late_paths(breeze))
  for _ in 0..each(0, 1, minute) { _ = air.read(spoiled) }
  colder = each(
    Weather { ..breeze, sound: 334_600 },
    Weather { speed: 20_000, toward: 200, sound: 334_600 },
  )
  pairs = each(colder.pairs(), without_first_path(colder))
  for _ in 0..minute { expect colder.matches(air.read(pairs)) }
  expect air.read(two_late_paths(colder)) == refused_as_late
}

test "a sudden rise of 4 °C doesn't interrupt the wind, and nor does losing a path in hot air" {
  var air = air_after(breeze)
  warmer = Weather { ..breeze, sound: 339_400 }
  expect warmer.matches(air.read(without_first_path(warmer)))
  hot = Weather { ..breeze, sound: 352_000 }
  expect hot.matches(air.read(hot.pairs()))
  expect hot.matches(air.read(without_first_path(hot)))
}

test "a puff of hot exhaust doesn't interrupt the readings" {
  var air = air_after(breeze)
  hot = Weather { ..breeze, sound: 352_000 }
  for _ in 0..40 { expect hot.matches(air.read(hot.pairs())) }
  expect breeze.matches(air.read(breeze.pairs()))
}

test "air that cooled by 10 °C during a blackout of 10 minutes is believed" {
  var air = air_after(breeze)
  third = each(Pair.blocked, breeze.pairs()[2])
  for _ in 0..10 * minute { _ = air.read([:blocked, :blocked, third]) }
  colder = Weather { ..breeze, sound: 331_000 }
  expect colder.matches(air.read(without_first_path(colder)))
}

test "air that warmed by 10 °C in 10 minutes without a wind is believed" {
  var air = air_after(breeze)
  impossible = [Pair.timed(Transit { out: 800_000, back: 800_000 }); 3]
  spoiled = each([Pair.blocked; 3], two_late_paths(breeze), impossible)
  for _ in 0..10 * minute { _ = air.read(spoiled) }
  warmer = Weather { ..breeze, sound: 343_000 }
  expect warmer.matches(air.read(without_first_path(warmer)))
}

test "one wind after a long spell of late paths is enough to believe a sudden drop again" {
  var air = air_after(breeze)
  for round in 0..60 * minute {
    _ = air.read(restless(breeze, round, two_late_paths(breeze)))
  }

  expect breeze.matches(air.read(without_first_path(breeze)))
  colder = Weather { ..breeze, sound: 334_600 }
  expect colder.matches(air.read(without_first_path(colder)))
}

// ---- Late paths are refused right after a wind, and impossible air always is ----

test "whichever pulses are late, the wind is true or unavailable" (
  weather: Weather,
  skips: [Skips; 3],
) {
  var air = air_after(weather)
  var pairs = [
    weather.skipping(0, skips[0]),
    weather.skipping(1, skips[1]),
    weather.skipping(2, skips[2]),
  ]
  blocked = each(0..4)
  if blocked < 3 { pairs[blocked] = :blocked }
  reading = air.read(pairs)
  expect reading.wind is none or weather.matches(reading)
}

test "right after a true wind, two paths that each skip a wave give none, whatever came before" (
  history: [(SoundSpeed, PathSpell); 2],
  before: Weather,
  now: Weather,
  skips: [Skips; 2],
  lag: Lag,
) {
  if skips.has(on_time) { return }
  var air = air_with(history)

  // The wind may change between the two rounds, but the air doesn't.
  last = Weather { ..before, sound: now.sound }
  true_pairs = each(last.pairs(), without_first_path(last))
  var reading = air.read(true_pairs)
  for _ in 0..2 * 60 * minute {
    if reading.wind is not none { break }
    reading = air.read(true_pairs)
  }

  expect last.matches(reading)
  var pairs = [Pair.blocked, now.skipping(1, skips[0]), now.skipping(2, skips[1])]
  expect after_reading(air, pairs).0.wind is none

  // Nor do they beside a third that's slightly later than either.
  for pair in [pairs[1], pairs[2]] {
    if pair is :timed(late) { pairs[0] = lagging(now.transit(0), late, lag) }
    expect after_reading(air, pairs).0.wind is none
  }
}

test "in the strongest wind from any side, two late paths beside a blocked one are caught" {
  sound = each(306_000, 337_000, 366_000)
  for toward in 0..360 {
    weather = Weather { speed: 75_000, toward, sound }
    for (second, third) in [(true, true), (true, false), (false, true), (false, false)] {
      var air = air_after(weather)
      pairs = [
        Pair.blocked,
        weather.skipping(1, one_pulse_late(second)),
        weather.skipping(2, one_pulse_late(third)),
      ]
      expect air.read(pairs).wind is none
    }
  }
}

test "in a storm from any side, one late pulse on every path leaves no wind" {
  for weather in storms() {
    remembered = air_after(Weather { ..breeze, sound: weather.sound })
    for late in weather.one_pulse_late_on_every_path() {
      expect after_reading(remembered, late).0.wind is none
    }
  }
}

test "up to 75 m/s, wrong waves don't pass for a change in the air, even if it's just changed" {
  sound = each(308_000, 322_000, 337_000, 351_000, 366_000)
  side = each(Side.all)
  for speed in 0..=75 {
    // A storm hides more of a wave, which leaves less room for the air to hide the rest.
    change = if speed <= 30 { 2_000 } else { 300 }
    before = if side is :late { sound - change } else { sound }
    after = if side is :late { sound } else { sound - change }
    remembered = air_after(Weather { ..breeze, sound: before })
    for toward in 0..360 by 5 {
      for pairs in both_off(side, Weather { speed: 1_000 * speed, toward, sound: after }) {
        var air = copy remembered
        expect air.read(pairs).wind is none
      }
    }
  }
}

test "up to 75 m/s, three late paths don't pass for colder air, even if it's just warmed" {
  sound = each(308_000, 337_000, 366_000)
  remembered = air_after(Weather { ..breeze, sound: sound - 2_000 })

  // Three paths can only agree and balance if they skip two waves each, or more.
  ways = [Skips { out: 2, back: 0 }, Skips { out: 1, back: 1 }, Skips { out: 0, back: 2 }]
  for speed in 0..=75 by 3 {
    for toward in 0..120 by 5 {
      weather = Weather { speed: 1_000 * speed, toward, sound }
      for choice in 0..27 {
        var air = copy remembered
        pairs = [
          weather.skipping(0, ways[choice % 3]),
          weather.skipping(1, ways[choice / 3 % 3]),
          weather.skipping(2, ways[choice / 9]),
        ]
        expect air.read(pairs).wind is none
      }
    }
  }
}

test "late paths are caught all day, as the air warms by 20 °C and cools again" {
  // That's over 4 hours, or else 2 minutes, which is as fast as the memory follows.
  rounds = each(4 * 60, 2) * minute
  has_three = each(true, false)
  var air = air_after(breeze)
  for round in 0..2 * rounds {
    weather = Weather { ..breeze, sound: 349_000 - 12_000 * (round - rounds).abs() / rounds }
    pairs = if has_three { weather.pairs() } else { without_first_path(weather) }
    expect weather.matches(air.read(pairs))
    if round % 10 == 0 { expect air.read(two_late_paths(weather)) == refused_as_late }
  }
}

test "a speed of sound that no air has is refused, even in the first round" {
  flight: Flight = each(450_000, 533_000, 667_000, 800_000)
  var air = Air.new()
  reading = air.read([Pair.timed(Transit { out: flight, back: flight }); 3])
  expect reading == Reading { wind: none, paths: [:garbled, :garbled, :garbled] }
}

// ---- Blackouts and rejected rounds don't let late paths in ----

test "a blackout of 8 minutes doesn't let late paths through" {
  var air = air_after(breeze)
  for _ in 0..8 * minute { _ = air.read([:blocked, :blocked, :blocked]) }
  expect air.read(two_late_paths(breeze)) == refused_as_late
}

type Minutes = Int where 0 <= it <= 120

test "after any blackout, wet paths are refused, and believed as soon as they're dry" (
  weather: Weather,
  minutes: Minutes,
) {
  // The air may have warmed by 3 °C meanwhile, which hides some of the lateness.
  var air = air_after(Weather { ..breeze, sound: max(weather.sound - each(0, 1_900), 306_000) })
  for _ in 0..minutes * minute { _ = air.read([:blocked, :blocked, :blocked]) }

  is_one_blocked = each(true, false)
  for waves in reverse 0..=2 {
    var pairs = every_pulse_late(weather, waves)
    if is_one_blocked { pairs[0] = :blocked }
    reading = air.read(pairs)
    expect if waves > 0 { reading.wind is none } else { weather.matches(reading) }
  }
}

test "one wind after a long blackout is enough to catch late paths again" {
  var air = air_after(breeze)
  for _ in 0..60 * minute { _ = air.read([:blocked, :blocked, :blocked]) }
  expect breeze.matches(air.read(each(breeze.pairs(), without_first_path(breeze))))
  expect air.read(two_late_paths(breeze)) == refused_as_late
}

test "a quarter of an hour of three late paths doesn't let two through" {
  var air = air_after(breeze)
  for _ in 0..15 * minute { expect air.read(every_pulse_late(breeze)).wind is none }
  expect air.read(two_late_paths(breeze)) == refused_as_late
}

test "two late paths are refused for an hour, if they're never steady for over 10 minutes" {
  var air = air_after(breeze)
  late = one_pulse_late(true)
  pairs = [Pair.blocked, breeze.skipping(1, late), breeze.skipping(2, late)]
  for round in 0..60 * minute {
    reading = air.read(restless(breeze, round, pairs))
    expect reading == Reading { wind: none, paths: [:blocked, :late, :late] }
  }

  expect breeze.matches(air.read(without_first_path(breeze)))
}

test "two late paths stay refused while the air warms by 7 °C" {
  var air = air_after(breeze)
  rounds = each(6, 60) * minute
  is_one_on_time = each(true, false)
  start = each(0, 2_400)
  for round in 0..rounds {
    weather = Weather { ..breeze, sound: 337_000 + 4_200 * round / rounds }
    var pairs = two_late_paths(weather)
    if is_one_on_time and round < rounds - 1 { pairs[2] = :timed(weather.transit(2)) }
    if not is_one_on_time { pairs = restless(weather, start + round, pairs) }
    expect air.read(pairs).wind is none
  }
}

// In a storm, the false wind from two late paths hides most of the drop in the speed of sound.
const storm = Weather { speed: 74_000, toward: 216, sound: 337_300 }

fn storm_with_every_path_late() -> [Pair; 3] {
  [
    storm.skipping(0, Skips { out: 1, back: 0 }),
    storm.skipping(1, Skips { out: 1, back: 0 }),
    storm.skipping(2, Skips { out: 2, back: 0 }),
  ]
}

test "in a storm, an hour of rejected pulses doesn't let late ones through" {
  var air = air_after(storm)
  rejected = [Pair.blocked, storm.skipping(1, one_pulse_late(true)), :timed(storm.transit(2))]
  for _ in 0..60 * minute { expect air.read(rejected).wind is none }
  expect air.read(storm_with_every_path_late()).wind is none
}

test "in a storm, a blackout of 2 minutes doesn't let late paths through" {
  var air = air_after(storm)
  for _ in 0..2 * minute { _ = air.read([:blocked, :blocked, :blocked]) }
  expect air.read(storm_with_every_path_late()).wind is none
}

// ---- Early paths are refused ----

test "whichever pulses are early, the wind is true or unavailable" (
  before: Weather,
  weather: Weather,
  skips: [Skips; 3],
) {
  var air = air_after(Weather { ..before, sound: weather.sound })
  var pairs = [
    weather.skipping(0, skips[0], :early),
    weather.skipping(1, skips[1], :early),
    weather.skipping(2, skips[2], :early),
  ]

  // Three paths that are early together can balance, and then pass for hot air (see README.md).
  pairs[each(0..3)] = each(Pair.blocked, Pair.garbled)
  reading = air.read(pairs)
  expect reading.wind is none or weather.matches(reading)
}

test "a path that's on time beside early ones leaves no wind" (
  weather: Weather,
  skips: [Skips; 2],
) {
  if skips == [on_time, on_time] { return }
  var air = air_after(weather)
  pairs = [
    Pair.timed(weather.transit(0)),
    weather.skipping(1, skips[0], :early),
    weather.skipping(2, skips[1], :early),
  ]
  reading = air.read(pairs)

  // A pulse that's too early for any wind is garbled, and its path is simply left out.
  expect reading.wind is none or (pairs.has(:garbled) and weather.matches(reading))
}

// The two errors cancel in the speed of sound, so it takes the third path (see README.md).
test "a path with one pulse early and the other late doesn't spoil three paths' wind" (
  weather: Weather,
) {
  var air = air_after(weather), pairs = weather.pairs()
  path = each(0..3)
  wave = each(25_000, -25_000)
  truth = weather.transit(path)
  (some(out), some(back)) = (Flight.of(truth.out + wave), Flight.of(truth.back - wave)) else return
  pairs[path] = :timed(Transit { out, back })
  reading = air.read(pairs)
  expect reading.wind is none or weather.matches(reading)
}

test "a sensor that has only ever had two paths refuses early ones for 8 minutes" {
  var air = Air.new()
  _ = air.read(without_first_path(breeze))
  early = both_off(:early, breeze)[each(0..4)]
  for _ in 0..8 * minute { expect air.read(early).wind is none }
}

test "up to 75 m/s, two paths that are a wave early are refused to the end of their wait" {
  sound = each(306_000, 337_000, 366_000)
  remembered = air_after(Weather { ..breeze, sound })
  for speed in 0..=75 by 3 {
    for toward in 0..360 by 5 {
      for early in both_off(:early, Weather { speed: 1_000 * speed, toward, sound }) {
        var air = copy remembered
        expect air.read(early).wind is none
        air.wait_until(2_399)
        expect air.read(early).wind is none
      }
    }
  }
}

test "an hour of early paths, never steady for over 10 minutes, gives no wind and leaves no trace" {
  var air = air_after(breeze)
  for _ in 0..minute { _ = air.read(without_first_path(breeze)) }
  early = both_off(:early, breeze)[each(0..4)]
  for round in 0..60 * minute {
    expect air.read(restless(breeze, round, early, :early))
      == Reading { wind: none, paths: [:blocked, :inconsistent, :inconsistent] }
  }

  expect breeze.matches(air.read(without_first_path(breeze)))
}

// ---- Paths wait when the air seems to have changed too much ----

// This is why a drop that large has to wait, unless the third path clears.
test "two late paths have the very timings of air that's 11 °C colder, in another wind" {
  late = Weather { speed: 0, toward: 0, sound: 337_000 }.skipping(1, one_pulse_late(true))
  colder = Weather { speed: 13_624, toward: 0, sound: 330_400 }
  (:timed(skipped), :timed(real)) = (late, colder.pairs()[1]) else panic("both were timed")
  expect (skipped.out - real.out).abs() < 100 and (skipped.back - real.back).abs() < 100
  expect colder.transit(2) == real
}

test "when 30 seconds of air that's 15 °C warmer end, two paths only wait if it gave a wind" {
  var air = air_after(breeze)
  hot = Weather { ..breeze, sound: 345_800 }
  (pairs, wait) = each((hot.pairs(), 2_400), (without_first_path(hot), 0))
  for _ in 0..minute / 2 { _ = air.read(pairs) }
  for _ in 0..wait {
    expect air.read(without_first_path(breeze)) == refused_as_late
  }

  for _ in 0..minute { expect breeze.matches(air.read(without_first_path(breeze))) }
}

test "a wait goes on through a change of up to 2 m/s, and a larger one needs a new count" {
  var air = air_after(breeze)
  sound = each(325_000, 349_000)
  waited = each(1_200, 2_400)
  for _ in 0..waited {
    _ = air.read(without_first_path(Weather { ..breeze, sound }))
  }

  change = each(-2_010, -1_990, 1_990, 2_010)
  changed = Weather { ..breeze, sound: sound + change }
  left = match change {
    -2_010 => waited / 4 - 1 + 2_400  // The old count is first worn down to 4.
    2_010 => 2_400
    else => 2_400 - waited
  }

  for _ in 0..left { expect air.read(without_first_path(changed)).wind is none }
  expect changed.matches(air.read(without_first_path(changed)))
}

test "a slower round starts a new count only if the old one is 4 or less" {
  var air = air_after(breeze)
  (waited, left) = each((1, 2_400), (4, 2_400), (5, 2_401), (8, 2_401), (9, 2_402))
  for _ in 0..waited {
    _ = air.read(without_first_path(Weather { ..breeze, sound: 325_000 }))
  }

  colder = Weather { ..breeze, sound: 320_000 }
  for _ in 0..left {
    expect air.read(without_first_path(colder)) == refused_as_late
  }

  expect colder.matches(air.read(without_first_path(colder)))
}

test "two paths wait no longer if the air goes on cooling, but never for air that can't be" {
  var air = air_after(breeze)
  for round in 0..2_400 {
    cooling = Weather { ..breeze, sound: 330_000 - 10 * round }
    expect air.read(without_first_path(cooling)) == refused_as_late
  }

  impossible = Pair.timed(Transit { out: 667_000, back: 667_000 })
  for _ in 0..=2_400 {
    expect air.read([:blocked, impossible, impossible]).wind is none
  }

  cold = Weather { ..breeze, sound: 306_000 }
  expect cold.matches(air.read(without_first_path(cold)))
}

// A run of late rounds, and then enough true ones to outweigh it.
type Splash { late: SplashRounds, waves: SplashWaves, spare: SpareRounds }
type SplashRounds = Int where 1 <= it <= 100
type SplashWaves = Int where 1 <= it <= 2
type SpareRounds = Int where 20 <= it <= 1_900

test "each late round puts off the end of a wait by just 5 rounds, and never gives a wind" (
  speed: WindSpeed,
  toward: Bearing,
  splashes: [Splash; 3],
) {
  var air = air_after(Weather { ..breeze, sound: 349_000 }), true_rounds = 0, late_rounds = 0
  now = Weather { speed, toward, sound: 337_000 }
  true_pairs = without_first_path(now)
  loop {
    for splash in splashes {
      for _ in 0..4 * splash.late + splash.spare {
        reading = air.read(true_pairs)
        true_rounds += 1
        if true_rounds - 4 * late_rounds > 2_400 {
          expect now.matches(reading)
          return
        }

        expect reading.wind is none
      }

      var late_pairs = every_pulse_late(now, splash.waves)
      late_pairs[0] = :blocked
      for _ in 0..splash.late { expect air.read(late_pairs).wind is none }

      // In a storm two late paths may disagree, and such a round doesn't wait.
      late_rounds += splash.late * Int(solve(late_pairs).wind is not none)
    }
  }
}

test "three paths that insist on colder air are believed in the end" {
  var air = air_after(breeze)

  // A drop of 20 °C has the timings of a wave skipped by every pulse.
  colder = Weather { ..breeze, sound: 325_000 }
  for _ in 0..16 * minute { expect air.read(colder.pairs()).wind is none }
  for _ in 0..minute { _ = air.read(colder.pairs()) }
  expect colder.matches(air.read(colder.pairs()))

  // That wind ends the allowance.
  expect air.read(every_pulse_late(colder)).wind is none
  expect air.read(Weather { ..breeze, sound: 315_000 }.pairs()).wind is none
}

// ---- Whatever came before, the true wind comes back ----

test "whatever the air and the paths did before, two true paths give the wind by round 3,000" (
  history: [(SoundSpeed, PathSpell); 3],
  now: Weather,
  lag: Lag,
) {
  var air = air_with(history)

  // The third path may be heard, so long as it's left out.
  var pairs = now.pairs()
  path = each(0..3)
  pairs[path] = each(
    Pair.blocked,
    now.skipping(path, one_pulse_late(true)),
    lagging(now.transit(path), now.transit(path), lag),
  )

  // It's round 2,401, unless a count in faster air has to be worn down first.
  is_behind = air.wait is some(wait) and wait.sound > now.sound + 1_000
  for _ in 0..if is_behind { 2_999 } else { 2_400 } { _ = air.read(pairs) }
  expect now.matches(air.read(pairs))
}

test "whatever was late or blocked before, two true paths give the wind within 10 minutes" (
  sound: SoundSpeed,
  spells: [PathSpell; 4],
) {
  var air = Air.new()
  now = Weather { ..breeze, sound }
  for spell in spells {
    pairs = spell.pairs(sound)
    for _ in 0..=spell.minutes * minute { _ = air.read(pairs) }

    var with_three = copy air, with_two = copy air
    expect now.matches(with_three.read(now.pairs()))
    true_pairs = without_first_path(now)
    for _ in 0..10 * minute { _ = with_two.read(true_pairs) }
    expect now.matches(with_two.read(true_pairs))
  }
}

test "if two late paths were believed for want of a memory, the true wind is believed in the end" {
  var air = Air.new()
  if each(true, false) {
    _ = air.read(breeze.pairs())
    for _ in 0..60 * minute { _ = air.read([:blocked, :blocked, :blocked]) }
  }

  for _ in 0..minute { _ = air.read(two_late_paths(breeze)) }
  for _ in 0..10 * minute { _ = air.read(without_first_path(breeze)) }
  expect breeze.matches(air.read(without_first_path(breeze)))
}

test "up to 75 m/s, two true paths outlast a memory of three that were late" {
  sound = each(313_000, 337_000, 366_000)
  for speed in 0..=75 by 3 {
    for toward in 0..360 by 15 {
      weather = Weather { speed: 1_000 * speed, toward, sound }
      var air = Air.new()
      expect air.read(every_pulse_late(weather)).wind is not none
      _ = air.read(without_first_path(weather))
      air.wait_until(2_400)
      expect weather.matches(air.read(without_first_path(weather)))
    }
  }
}

test "the true wind isn't shut out by late paths that hid in warmer air" {
  var air = air_after(breeze)

  // The air warms by 5 °C at once, or by 11 °C while there's no wind.
  (sound, minutes) = each((340_000, 0), (343_500, 10))
  warmer = Weather { ..breeze, sound }
  rejected = [Pair.blocked, breeze.skipping(1, one_pulse_late(true)), :timed(breeze.transit(2))]
  spoiled = each(rejected, [Pair.blocked; 3])
  for _ in 0..minutes * minute { _ = air.read(spoiled) }
  _ = air.read(two_late_paths(warmer))

  for _ in 0..10 * minute { _ = air.read(without_first_path(warmer)) }
  expect warmer.matches(air.read(without_first_path(warmer)))
}
