// Fires one path's pulses, and looks after its gain and its heater.

must not panic

import ./head { Echo, Gain, Head, PathIndex, max_gain }

// Below this strength, the gain is raised.
const weak = 100

// At this strength the ripple ahead of a burst may trip the detector, so the timing isn't used.
const overloaded = 255

// A bad round adds 4 to a path's trouble, and a good one takes 1 away. At four rounds a second, the
// heater comes on after 2 seconds of bad rounds, and stays on for up to 30 seconds of good ones.
const trouble_per_bad_round = 4
const trouble_to_heat = 32
const max_trouble = 120

type Trouble = Int where 0 <= it <= max_trouble

// A pair's arrival times, with the delays still in them.
pub type Heard = both(u32, u32) | silent | overloaded

// The gain starts at the top and comes down, so that it settles where a skip is least likely.
pub type Channel { pub readonly gain: Gain, pub readonly is_heated: Bool, trouble: Trouble }

pub fn Channel.new() -> Channel { Channel { gain: max_gain, is_heated: false, trouble: 0 } }

data Echoes { out: Echo, back: Echo }

fn Echoes.strength(self) -> u8 { max(@out.strength, @back.strength) }

fn fire_pair(path: PathIndex, gain: Gain) -> Echoes {
  Echoes { out: Head.fire(path, :out, gain), back: Head.fire(path, :back, gain) }
}

// Whether this is what came of the last two pulses that were fired along a path.
pub spec fn was_heard(path: PathIndex, heard: Heard) -> Bool {
  last Head.fire(path, :out) returned out
    and last Head.fire(path, :back) returned back
    and if (out.arrival, back.arrival) is (some(out_time), some(back_time)) {
      if out.strength == 255 or back.strength == 255 {
        heard is :overloaded
      } else {
        heard == :both(out_time, back_time)
      }
    } else {
      heard is :silent
    }
}

spec fn are_latest(path: PathIndex, echoes: Echoes) -> Bool {
  last Head.fire(path, :out) returned out
    and last Head.fire(path, :back) returned back
    and out == echoes.out
    and back == echoes.back
}

// Fires a pair, and fires again for as long as another gain would be better. So a path that has
// just cleared is back in the same round.
pub fn Channel.listen(edit self, path: PathIndex) -> Heard {
  claim terminates
  claim was_heard(path, result)
  claim every Head.fire(fired) returned _ { fired == path }

  var echoes = fire_pair(path, @gain)
  while echoes.strength() < weak and @gain < max_gain {
    @gain += 1
    echoes = fire_pair(path, @gain)
  }

  while echoes.strength() >= overloaded and @gain > 0 {
    invariant are_latest(path, echoes)

    @gain -= 1
    echoes = fire_pair(path, @gain)
  }

  out = echoes.out.arrival else return :silent
  back = echoes.back.arrival else return :silent
  if echoes.strength() >= overloaded { :overloaded } else { :both(out, back) }
}

// Responds to the verdict on a round. More gain cures most skipped waves, and heat cures the rest.
pub fn Channel.adapt(edit self, path: PathIndex, was_good: Bool) {
  if was_good {
    @trouble = max(@trouble - 1, 0)
    if @trouble == 0 { @is_heated = false }
  } else {
    @gain = min(@gain + 1, max_gain)
    @trouble = min(@trouble + trouble_per_bad_round, max_trouble)
    if @trouble >= trouble_to_heat { @is_heated = true }
  }

  // This is sent in every round, so that a heater can't be left on by a restart.
  Head.set_heater(path, @is_heated)
}
