// Lengths of time in rounds, and winds to record in them, for the other tests.

import ./wind { Wind }

pub const second = 4
pub const minute = 60 * second

pub const still_air = Wind { east: 0, north: 0 }

// A wind as a pilot gives it: where it's from, by the head's mark, and its speed in knots.
pub fn blowing(from: Int, speed: F64) -> Wind {
  angle = F64(from).to_radians()
  Wind { east: millimeters(-speed * angle.sin()), north: millimeters(-speed * angle.cos()) }
}

fn millimeters(speed: F64) -> Int {
  (speed * 1_852.0 / 3.6).round().to_int() else panic("the speed is finite")
}

// Some rounds of one wind, of which every nth is lost. None is lost if `lose_every` is 0 or 1.
pub fn with_losses(wind: Wind?, rounds: Size, lose_every: u8) -> List<Wind?> {
  List.filled_by(rounds, at => if lose_every > 1 and (at + 1) % lose_every == 0 {
    none
  } else {
    wind
  })
}
