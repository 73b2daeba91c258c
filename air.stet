// Remembers the speed of sound from round to round. Paths that are all late agree with each other,
// and are only given away by air that seems to have cooled by 10 °C in a quarter of a second. Early
// ones seem to have warmed it by as much.

must not panic

import ./compass
import ./wind { Pair, PathState, Reading, Wind, refuse, solve, speed_of_sound }

// In millimeters a second. The range is a little wider than -40 °C to 60 °C.
const min_sound = 300_000
const max_sound = 375_000

type Sound = Int where min_sound <= it <= max_sound

// A change of this much, which is about 3 °C, is believed in any wind.
const small_change = 2_000

// For three paths, the memory follows warmer air by 10 °C a minute, so that a puff of engine
// exhaust doesn't make the air after it look late.
const rise_per_round = 25

// While it can't be measured, the air may be changing. This allows for 1.2 °C a minute.
const drift_per_round = 3

// The timings can't tell changed air from two late or early paths. So two paths wait for this many
// rounds, which is 10 minutes, and are then believed.
const max_wait = 2_400

type Waited = Int where 0 <= it <= max_wait

// A waiting round that's too slow to add to the count takes this much off it. Spray only makes
// sound seem slower, so starting again would let a splash now and then stop the wind for good.
const setback = 4

// A count of the rounds in which two paths were refused only for their speed of sound, and the
// speed in the latest one that added to it.
type Wait { rounds: Waited, sound: Sound }

// After this many rounds, the air may have drifted by any amount, so there's no need to count more.
const max_counted = (max_sound - min_sound) / drift_per_round

type Counted = Int where 0 <= it <= max_counted

// The rounds since the last wind, by why they had none. Those that waited for being too fast aren't
// counted, or early paths would make room for themselves.
type Outage {
  // Fewer than two paths were timed. The air may have cooled or warmed meanwhile.
  silent_rounds: Counted = 0,
  // Two or more were timed, and were rejected. That's a reason to expect more late ones, and not
  // colder air, so these only allow for warmer air.
  rejected_rounds: Counted = 0,
  // The rejected rounds in which all three paths agreed on air that's too cold to believe.
  cold_rounds: Counted = 0,
}

// What the rounds that gave a wind said about the speed of sound.
type Memory {
  // Three paths are judged from this, which lags behind warmer air.
  lagging: Sound,
  // Two are judged from this, since a lag of a few degrees would hide a skipped wave on each.
  latest: Sound,
}
  claim @lagging <= @latest

// The outage and the wait start again with each wind.
pub type Air { memory: Memory?, outage: Outage, wait: Wait? }

// The speed of sound in the last round that gave a wind.
pub spec fn Air.last_sound(self) -> Sound? { @memory?.latest }

// Whether a round is in air that the sensor is built for, and within 2 m/s of the last wind's air.
pub spec fn Air.is_steady(self, sound: Int) -> Bool {
  300_000 <= sound <= 375_000
    and if @last_sound() is some(before) { (sound - before).abs() <= 2_000 }
}

// How many rounds the current count has.
pub spec fn Air.rounds_waited(self) -> Int { @wait?.rounds else 0 }

// The speed of sound in the count's latest round, if there's been no wind since.
pub spec fn Air.waiting_sound(self) -> Sound? { @wait?.sound }

pub fn Air.new() -> Air {
  claim result.last_sound() is none

  Air { memory: none, outage: Outage {}, wait: none }
}

// Works out a round's wind, and refuses it if the speed of sound can't be believed.
pub fn Air.read(edit self, pairs: [Pair; 3]) -> Reading {
  // The memory can only withhold a wind. It never changes one or makes one up.
  claim result == solve(pairs) or result.wind is none
  claim (result.wind is not none) == result.has_two_good_paths()

  // It withholds none in steady air, however long ago the last one was and whatever came between.
  claim if solve(pairs).wind is some(solved)
      and (old self).is_steady(speed_of_sound(pairs, solved)) {
    result == solve(pairs)
  }

  // No wait or allowance lets in a speed of sound that no air has.
  claim if result.wind is some(given) { 300_000 <= speed_of_sound(pairs, given) <= 375_000 }

  // A round with no wind leaves the memory alone.
  claim if result.wind is some(given) {
    @last_sound() is some(latest) and latest == speed_of_sound(pairs, given)
  } else {
    @memory == old @memory
  }

  reading = solve(pairs)
  wind = reading.wind else {
    @outage.add_unsolved(pairs)
    return reading
  }

  sound = Sound.of(speed_of_sound(pairs, wind)) else {
    @outage.add_rejected()
    return refuse(reading.paths, :garbled)
  }

  has_three_paths = reading.paths == [:good, :good, :good]
  blame = if has_three_paths { @judge_three(sound, wind) } else { @judge_two(sound, wind) }
  if blame is some(state) { return refuse(reading.paths, state) }

  @start_again_from(sound)
  reading
}

// What `read` returns and leaves, for claims, which can't call a function that edits.
pub fn after_reading(air: Air, pairs: [Pair; 3]) -> (Reading, Air) {
  var next = copy air
  reading = next.read(pairs)
  (reading, next)
}

// Returns none if three paths are believed. Otherwise it counts the round, and says what's wrong.
fn Air.judge_three(edit self, sound: Sound, wind: Wind) -> PathState? {
  memory = @memory else return none
  if not @outage.is_too_slow_for_three(memory.lagging, sound, wind) { return none }

  @outage.add_cold()
  :late
}

// Returns none if two paths are believed. Otherwise the round waits, and this says what's wrong.
fn Air.judge_two(edit self, sound: Sound, wind: Wind) -> PathState? {
  memory = @memory else return none

  // A full count lets two paths in, however far they are from the memory.
  if @waited_for(sound) == max_wait { return none }

  if @outage.is_too_slow_for_two(memory.latest, sound, wind) {
    @wait = @wait_after(sound)
    @outage.add_rejected()
    return :late
  }

  if @outage.is_too_fast_for_two(memory.latest, sound, wind) {
    @wait = @wait_after(sound)
    return :inconsistent
  }

  none
}

// Remembers the air of a round that gave a wind, which ends any outage or wait.
fn Air.start_again_from(edit self, sound: Sound) {
  lagging = @memory?.lagging else sound
  @memory = Memory { lagging: min(sound, lagging + rise_per_round), latest: sound }
  @outage = Outage {}
  @wait = none
}

// How many rounds two paths have waited with this speed of sound.
fn Air.waited_for(self, sound: Sound) -> Waited {
  if @wait is some(wait) and (sound - wait.sound).abs() <= small_change { wait.rounds } else { 0 }
}

// The count after one more round has waited. A faster one starts it again, since the rounds so far
// may all have been late.
fn Air.wait_after(self, sound: Sound) -> Wait {
  require @waited_for(sound) < max_wait

  if @wait is some(wait) and wait.sound - sound > small_change and wait.rounds > setback {
    Wait { ..wait, rounds: wait.rounds - setback }
  } else {
    Wait { rounds: @waited_for(sound) + 1, sound }
  }
}

// Counts a round whose paths gave no wind to judge.
fn Outage.add_unsolved(edit self, pairs: [Pair; 3]) {
  if pairs.count(pair => pair is :timed(_)) < 2 {
    @silent_rounds = one_more(@silent_rounds)
  } else {
    @add_rejected()
  }
}

fn Outage.add_rejected(edit self) { @rejected_rounds = one_more(@rejected_rounds) }

fn Outage.add_cold(edit self) {
  @add_rejected()
  @cold_rounds = one_more(@cold_rounds)
}

fn one_more(rounds: Counted) -> Counted { min(rounds + 1, max_counted) }

// Three paths that each skip one wave can't balance, so it takes two for them to be wrong. They
// wear the memory down as they go on agreeing, or a wrong one could silence a clear head for good.
fn Outage.is_too_slow_for_three(self, before: Sound, sound: Sound, wind: Wind) -> Bool {
  drop = before - sound
  drop > max(small_change, drift_in(@cold_rounds)) and drop > 2 * less_than_a_wave(before, wind)
}

// The allowances aren't added. In a storm, two late paths take as little as 2.3 m/s off.
fn Outage.is_too_slow_for_two(self, before: Sound, sound: Sound, wind: Wind) -> Bool {
  drop = before - sound
  if drop <= small_change { return false }
  one_wave = less_than_a_wave(before, wind)

  // A path that's drying after a blackout has both pulses late, so no silence excuses that much.
  allowed_for_silence = min(drift_in(@silent_rounds), 2 * one_wave)

  // Rejected rounds take room away, since air that warmed in them hides that much of a skipped
  // wave.
  allowed_at_once = one_wave - drift_in(@rejected_rounds)
  drop > max(allowed_for_silence, allowed_at_once)
}

fn Outage.is_too_fast_for_two(self, before: Sound, sound: Sound, wind: Wind) -> Bool {
  rise = sound - before
  allowed_for_outage = drift_in(@silent_rounds) + drift_in(@rejected_rounds)
  rise > max(small_change, allowed_for_outage) and rise > less_than_a_wave(before, wind)
}

// How far the speed of sound may have moved in some rounds that didn't measure it.
fn drift_in(rounds: Counted) -> Int { rounds * drift_per_round }

// A change that's too small to be a wave on each path, even if the air made a small change too. A
// wave moves the speed of sound by 6.7 m/s in a calm at 10 °C, and by less in colder air or more
// wind. This is a straight line just under that, which air.tests checks against the physics.
fn less_than_a_wave(sound: Sound, wind: Wind) -> Int {
  sound / 27 - 5_800 - compass.speed(wind) / 20 - small_change
}
