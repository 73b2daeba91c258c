// Remembers the speed of sound from round to round. Paths that are all late agree with each other,
// and are only given away by air that seems to have cooled by 10 °C in a quarter of a second.

must not panic

import ./wind { Pair, Reading, refuse, solve, speed_of_sound }

// In millimeters a second. The range is a little wider than -40 °C to 60 °C.
const min_sound = 300_000

type Sound = Int where min_sound <= it <= 375_000

// The most that sound may slow down from one round to the next, which is about 3 °C.
const max_drop = 2_000

// The memory follows warmer air by 10 °C a minute, so that a puff of engine exhaust doesn't make
// the air after it look late.
const rise_per_round = 25

// With no wind reading, the air may be cooling unseen. This allows for 0.8 °C a minute.
const fade_per_round = 2

pub type Air { sound: Sound? }

pub fn Air.new() -> Air { Air { sound: none } }

// Works out a round's wind, and refuses it if the speed of sound can't be believed.
pub fn Air.read(edit self, pairs: [Pair; 3]) -> Reading {
  // The memory can only withhold a wind. It never changes one or makes one up.
  claim result == solve(pairs) or result.wind is none
  claim (result.wind is not none) == result.has_two_good_paths()

  reading = solve(pairs)
  wind = reading.wind else {
    @fade()
    return reading
  }

  sound = Sound.of(speed_of_sound(pairs, wind)) else {
    @fade()
    return refuse(reading.paths, :garbled)
  }

  expected = @sound else sound
  if sound < expected - max_drop {
    // Three paths that balance give nearly the right wind even if they're late, so they may wear
    // the memory down. Two late paths can be 15 m/s off, so they never do.
    if reading.paths == [:good, :good, :good] { @fade() }
    return refuse(reading.paths, :late)
  }

  @sound = min(sound, expected + rise_per_round)
  reading
}

fn Air.fade(edit self) {
  if @sound is some(sound) { @sound = max(sound - fade_per_round, min_sound) }
}
