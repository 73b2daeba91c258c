// Remembers the speed of sound from round to round. Paths that are all late agree with each other,
// and are only given away by air that seems to have cooled by 10 °C in a quarter of a second. Early
// ones seem to have warmed it by as much.

must not panic

import ./compass
import ./wind { Pair, Reading, Wind, refuse, solve, speed_of_sound }

// In millimeters a second. The range is a little wider than -40 °C to 60 °C.
const min_sound = 300_000
const max_sound = 375_000

type Sound = Int where min_sound <= it <= max_sound

// A change of this much, which is about 3 °C, is believed in any wind.
const small_change = 2_000

// The memory follows warmer air by 10 °C a minute, so that a puff of engine exhaust doesn't make
// the air after it look late.
const rise_per_round = 25

// While it can't be measured, the air may be changing. This allows for 1.2 °C a minute.
const drift_per_round = 3

// If the memory may be of late paths, faster ones wait for this many rounds, which is 10 minutes.
const max_wait = 2_400

type Wait = Int where 0 <= it <= max_wait

// How much sound may have changed since the last wind. At its limit, that's any amount.
type Drift = Int where 0 <= it <= max_sound - min_sound

// What the rounds that gave a wind said about the speed of sound.
type Memory {
  // This lags behind warmer air.
  sound: Sound,
  latest: Sound,
  // Whether it's known not to be one wave late. Three paths show that, but may be two waves late.
  is_checked: Bool,
}
  claim @sound <= @latest

// All but the memory start again from zero with each wind.
pub type Air {
  memory: Memory?,
  // Grows while the paths are silent.
  cooling: Drift,
  // Grows while they're heard and rejected.
  warming: Drift,
  // Grows while all three agree on air that's too cold to believe.
  insistence: Drift,
  // The rounds in which two paths were refused for being faster than a memory that may be late.
  waited: Wait,
}

// The speed of sound in the last round that gave a wind.
pub spec fn Air.last_sound(self) -> Sound? { @memory?.latest }

// Whether the memory is at most one round's rise behind a speed of sound.
pub spec fn Air.has_caught_up(self, sound: Int) -> Bool {
  if @memory is some(memory) { sound <= memory.sound + 25 }
}

// Whether a round is in air that the sensor is built for, and within 2 m/s of the last wind's air.
pub spec fn Air.is_steady(self, sound: Int) -> Bool {
  300_000 <= sound <= 375_000
    and if @last_sound() is some(before) { (sound - before).abs() <= 2_000 }
}

pub fn Air.new() -> Air {
  claim result.last_sound() is none

  Air { memory: none, cooling: 0, warming: 0, insistence: 0, waited: 0 }
}

// Works out a round's wind, and refuses it if the speed of sound can't be believed.
pub fn Air.read(edit self, pairs: [Pair; 3]) -> Reading {
  // The memory can only withhold a wind. It never changes one or makes one up.
  claim result == solve(pairs) or result.wind is none
  claim (result.wind is not none) == result.has_two_good_paths()

  // It withholds none in steady air, however long ago the last one was and whatever came between.
  claim if solve(pairs).wind is some(solved)
      and (old self).is_steady(speed_of_sound(pairs, solved)) {
    result == solve(pairs)
  }

  // A round with no wind leaves the memory alone.
  claim if result.wind is some(given) {
    @last_sound() is some(latest) and latest == speed_of_sound(pairs, given)
  } else {
    @memory == old @memory
  }

  reading = solve(pairs)
  wind = reading.wind else {
    // Paths that were heard and rejected are a reason to expect more late ones, and not colder air.
    if pairs.count(pair => pair is :timed(_)) < 2 {
      @allow_for_cooling()
    } else {
      @allow_for_warming()
    }

    return reading
  }

  sound = Sound.of(speed_of_sound(pairs, wind)) else {
    @allow_for_warming()
    return refuse(reading.paths, :garbled)
  }

  memory = @memory else Memory { sound, latest: sound, is_checked: false }
  has_three_paths = reading.paths == [:good, :good, :good]
  if @is_too_slow(memory, sound, wind, has_three_paths) {
    // Three paths wear the memory down, or a wrong one could silence a clear head for good. Two
    // late paths are far likelier to give a false gust, so they get nothing from it.
    if has_three_paths { @insistence = drifted(@insistence) }
    @allow_for_warming()
    return refuse(reading.paths, :late)
  }

  // Two early paths are as far off. But if the memory came from late ones, these may be the truth.
  if not has_three_paths and @is_too_fast(memory, sound, wind) {
    may_be_true =
      not memory.is_checked or sound - memory.latest > more_than_a_wave(memory.latest, wind)
    if not may_be_true { return refuse(reading.paths, :inconsistent) }
    if @waited < max_wait {
      @waited += 1
      return refuse(reading.paths, :inconsistent)
    }
  }

  // Two paths only stay checked while the air can't have changed enough to hide a wave.
  is_unbroken = max((sound - memory.latest).abs(), @cooling + @warming) <= small_change
  @memory = Memory {
    sound: min(sound, memory.sound + rise_per_round),
    latest: sound,
    is_checked: has_three_paths or (memory.is_checked and is_unbroken),
  }

  @cooling = 0
  @warming = 0
  @insistence = 0
  @waited = 0
  reading
}

// What `read` returns and leaves, for claims, which can't call a function that edits.
pub fn after_reading(air: Air, pairs: [Pair; 3]) -> (Reading, Air) {
  var next = copy air
  reading = next.read(pairs)
  (reading, next)
}

// The allowances aren't added. In a storm, two late paths take as little as 2.3 m/s off.
fn Air.is_too_slow(self, memory: Memory, sound: Sound, wind: Wind, has_three_paths: Bool) -> Bool {
  drop = memory.sound - sound

  // Three paths that each skip one wave can't balance, so it takes two for them to be wrong.
  two_waves = 2 * less_than_a_wave(memory.sound, wind)
  if has_three_paths and drop <= max(two_waves, @insistence) { return false }

  // A path that's drying after a blackout has both pulses late, so no silence excuses that much.
  cooling = min(@cooling, two_waves)

  // Warmer air hides that much of a skipped wave, so it comes off the last allowance.
  drop > max(small_change, cooling) and drop > less_than_a_wave(memory.sound, wind) - @warming
}

fn Air.is_too_fast(self, memory: Memory, sound: Sound, wind: Wind) -> Bool {
  rise = sound - memory.latest

  // The air may have warmed while the paths were silent, too.
  rise > max(small_change, @cooling + @warming) and rise > less_than_a_wave(memory.latest, wind)
}

// A change that's too small to be a wave on each path, even if the air made a small change too. A
// wave moves the speed of sound by 6.7 m/s in a calm at 10 °C, and by less in colder air or more
// wind. This is a straight line just under that, which air.tests checks against the physics.
fn less_than_a_wave(sound: Sound, wind: Wind) -> Int {
  sound / 27 - 5_800 - compass.speed(wind) / 20 - small_change
}

// A rise that's too large to be one early wave on each path. This line is just over the physics.
fn more_than_a_wave(sound: Sound, wind: Wind) -> Int {
  sound / 21 - 7_000 + compass.speed(wind) / 16
}

fn Air.allow_for_cooling(edit self) { @cooling = drifted(@cooling) }

fn Air.allow_for_warming(edit self) { @warming = drifted(@warming) }

fn drifted(drift: Drift) -> Drift { min(drift + drift_per_round, max_sound - min_sound) }
