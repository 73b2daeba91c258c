// The sensor's head, as the driver sees it: three paths with a transducer at each end, a receiver
// with adjustable gain, and a heater for each path.

pub module

// The paths point to bearings of 0°, 120° and 240°.
pub type PathIndex = Int where 0 <= it < 3

// `out` is toward the path's bearing.
pub type Direction = out | back

pub const max_gain = 15

// Each step is 2 dB.
pub type Gain = Int where 0 <= it <= max_gain

// What the receiver heard of one pulse.
pub data Echo {
  // Nanoseconds from firing to the first wave that tripped the detector, or none if no wave did.
  arrival: u32?,
  // The height of the tallest wave. 255 means that the receiver was overloaded.
  strength: u8,
}

pub port Head {
  // Sends a burst of 40 kHz sound, and listens for about a millisecond.
  fire(path: PathIndex, direction: Direction, gain: Gain) -> Echo

  set_heater(path: PathIndex, is_on: Bool)
}
