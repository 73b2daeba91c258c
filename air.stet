// Remembers the speed of sound from round to round. Paths that are all late agree with each other,
// and are only given away by air that seems to have cooled by 10 °C in a quarter of a second.

must not panic

import ./wind { Pair, Reading, refuse, solve, speed_of_sound }

// In millimeters a second. The range is a little wider than -40 °C to 60 °C.
const min_sound = 300_000
const max_sound = 375_000

type Sound = Int where min_sound <= it <= max_sound

// The most that sound may slow down from one round to the next, which is about 3 °C.
const max_drop = 2_000

// The memory follows warmer air by 10 °C a minute, so that a puff of engine exhaust doesn't make
// the air after it look late.
const rise_per_round = 25

// While it can't be measured, the air may be cooling. This allows for 1.2 °C a minute.
const cooling_per_round = 3

// How much sound may have slowed since the last wind. At its limit, any speed is believed.
type Cooling = Int where 0 <= it <= max_sound - min_sound

pub type Air { sound: Sound?, cooling: Cooling }

pub fn Air.new() -> Air { Air { sound: none, cooling: 0 } }

// Works out a round's wind, and refuses it if the speed of sound can't be believed.
pub fn Air.read(edit self, pairs: [Pair; 3]) -> Reading {
  // The memory can only withhold a wind. It never changes one or makes one up.
  claim result == solve(pairs) or result.wind is none
  claim (result.wind is not none) == result.has_two_good_paths()

  reading = solve(pairs)
  wind = reading.wind else {
    // Paths that were heard and rejected are a reason to expect more late ones, and not colder air.
    if pairs.count(pair => pair is :timed(_)) < 2 { @allow_for_cooling() }
    return reading
  }

  sound = Sound.of(speed_of_sound(pairs, wind)) else return refuse(reading.paths, :garbled)
  expected = @sound else sound

  // The two allowances aren't added. In a storm, two late paths take as little as 2.5 m/s off.
  if sound < expected - max(max_drop, @cooling) {
    // Three paths that balance give nearly the right wind even if they're late, so they may wear
    // the memory down. Two late paths can be 15 m/s off, so they never do.
    if reading.paths == [:good, :good, :good] { @allow_for_cooling() }
    return refuse(reading.paths, :late)
  }

  @sound = min(sound, expected + rise_per_round)
  @cooling = 0
  reading
}

fn Air.allow_for_cooling(edit self) {
  @cooling = min(@cooling + cooling_per_round, max_sound - min_sound)
}
