// A simulated head, in weather that you control. It works from the physics, in floats, and shares
// no arithmetic with the driver.

pub module

import random
import ./head { Direction, Echo, Gain, Head, PathIndex }

const path_meters = 0.2
const wave_ns = 25_000.0

// The height that a wave needs to trip the detector.
const threshold = 60.0

// How wet a path's transducers are. From about 20 the first wave may be missed unless the gain is
// raised, from about 45 it's always missed, and from about 70 nothing is heard.
pub type Water = F64 where 0.0 <= it <= 100.0

pub data SimulatedPath {
  water: Water = 0.0,
  is_heated: Bool = false,
  // What the electronics add to each pulse's time, out and then back.
  delays_ns: [F64; 2],
  // Waves that the detector misses whatever the gain, out and then back.
  forced_skips: [u8; 2] = [0, 0],
}

pub data SimulatedHead {
  // Where the air is going, in meters a second.
  east: F64 = 0.0,
  north: F64 = 0.0,
  celsius: F64 = 10.0,
  // The standard deviation of the noise on each timing.
  jitter_ns: F64 = 0.0,
  paths: [SimulatedPath; 3] = [
    SimulatedPath { delays_ns: [9_200.0, 9_900.0] },
    SimulatedPath { delays_ns: [12_400.0, 11_600.0] },
    SimulatedPath { delays_ns: [7_300.0, 7_800.0] },
  ],
  noise: random.Rng = random.new(1),
}

// Sets the wind as a pilot gives it: the bearing that it comes from, and here meters a second.
pub fn SimulatedHead.blow(edit self, from_degrees: F64, speed: F64) {
  @east = -speed * from_degrees.to_radians().sin()
  @north = -speed * from_degrees.to_radians().cos()
}

// Lets time pass. A heater dries a soaked path in 25 seconds, and the air alone takes over 15
// minutes.
pub fn SimulatedHead.dry_for(edit self, time: Duration) {
  for edit path in @paths {
    rate = if path.is_heated { 4.0 } else { 0.1 }
    left = path.water - rate * time.float_seconds()
    if left < path.water {
      path.water = if left > 0.0 { left } else { 0.0 }
    }
  }
}

// The sound has to head into the wind across the path, which leaves less of its speed for the way
// along it.
fn SimulatedHead.flight_ns(self, path: PathIndex, direction: Direction) -> F64 {
  bearing = F64(120 * path + if direction is :out { 0 } else { 180 }).to_radians()
  along = @east * bearing.sin() + @north * bearing.cos()
  across = @east * bearing.cos() - @north * bearing.sin()
  sound = 331.3 * (1.0 + @celsius / 273.15).sqrt()
  1.0e9 * path_meters / ((sound * sound - across * across).sqrt() + along)
}

// Which wave trips the detector, where 0 is the right one. A burst builds up over a few waves, and
// water blunts its start. At too high a gain, the ripple ahead of it is enough.
fn detected_wave(peak: F64, water: Water) -> Int? {
  if peak * 0.2 >= threshold { return -1 }
  for wave in 0..5 {
    share = 0.8 - water / 100.0 + 0.3 * F64(wave)
    if peak * min(share, 1.0) >= threshold { return wave }
  }

  none
}

pub SimulatedHead is Head {
  fn fire(edit self, path: PathIndex, direction: Direction, gain: Gain) -> Echo {
    state = @paths[path]
    decibels = 2.0 * F64(gain) - 0.4 * state.water
    peak = 40.0 * 10.0.pow(decibels / 20.0)
    strength = u8(peak.to_int_clamped(0, 255))
    wave = detected_wave(peak, state.water) else return Echo { arrival: none, strength }

    end = if direction is :out { 0 } else { 1 }
    missed = F64(wave) + F64(state.forced_skips[end])
    noise = @jitter_ns * @noise.normal()
    time = @flight_ns(path, direction) + state.delays_ns[end] + missed * wave_ns + noise

    // A pulse that's blown away, as in a wind faster than sound, never arrives.
    Echo { arrival: time.round().to_int(0, 0xffff_ffff).map(ns => u32(ns)), strength }
  }

  fn set_heater(edit self, path: PathIndex, is_on: Bool) { @paths[path].is_heated = is_on }
}
