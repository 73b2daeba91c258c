// Bearings, and the parts of a wind along and across a runway, in integers.

must not panic

import ./vectors
import ./wind { Wind }

// Degrees clockwise from the head's north mark, or for an airfield from its own north. As in
// aviation, north is 360, and 0 means it too.
pub type Bearing = Int where 0 <= it <= 360

// A bearing that's so many degrees clockwise of another, from 1 to 360.
pub fn turned(bearing: Bearing, degrees: Bearing) -> Bearing { (bearing + degrees + 359) % 360 + 1 }

const unit = 1 << 30

type Sine = Int where -unit <= it <= unit

// The sine of each half degree. The floats are only used at build time.
const sines: List<Sine> = List.filled_by(720, half_degrees => sine_of(half_degrees))

fn sine_of(half_degrees: Int) -> Sine {
  ((F64(half_degrees) / 2.0).to_radians().sin() * F64(unit)).round().to_int_clamped(-unit, unit)
}

fn sine(half_degrees: Size) -> Sine { sines[half_degrees % 720] }

fn cosine(half_degrees: Size) -> Sine { sines[(half_degrees + 180) % 720] }

// A direction, as a vector of length `unit`. It's never rounded up past that, or a part of a wind
// could be stronger than the whole.
pub type Heading { east: Sine, north: Sine }
  claim @east * @east + @north * @north <= unit * unit

pub fn Heading.new(bearing: Bearing) -> Heading {
  east = sine(2 * bearing)
  north = cosine(2 * bearing)

  // The smaller part is left alone, so that the sine of 30° is still exactly a half.
  if east.abs() < north.abs() {
    Heading { east, north: shortened(north, east) }
  } else {
    Heading { east: shortened(east, north), north }
  }
}

fn shortened(part: Sine, other: Sine) -> Sine {
  claim result * result + other * other <= unit * unit

  most = (unit * unit - other * other).isqrt()
  part.clamp(-most, most)
}

// A part of a wind in any direction.
pub type Part = Int where -500_000 <= it <= 500_000

// A tailwind is negative.
pub fn Heading.headwind(self, wind: Wind) -> Part {
  -(wind.east * @east + wind.north * @north) / unit
}

// It's positive from the right, and negative from the left.
pub fn Heading.crosswind(self, wind: Wind) -> Part {
  claim result.abs() <= speed(wind)

  proof vectors.a_part_is_within_the_whole(
    wind.north,
    -wind.east,
    speed(wind) + 1,
    @east,
    @north,
    unit,
  )
  (wind.north * @east - wind.east * @north) / unit
}

// The nearest whole bearing that a wind comes from, from 1 to 360, or none in a dead calm.
pub fn direction(wind: Wind) -> Bearing? {
  if wind.east == 0 and wind.north == 0 { return none }

  // Search the half circle that the wind comes from, for the first boundary between two degrees
  // that's clockwise of it.
  start = if wind.east <= 0 { 0 } else { 180 }
  bearing = start + 180.partition_point(degree => {
    boundary = 2 * (start + degree) + 1
    wind.north * sine(boundary) > wind.east * cosine(boundary)
  })

  if bearing == 0 { 360 } else { bearing }
}

pub const max_speed = 360_000

pub type Speed = Int where 0 <= it <= max_speed

pub fn speed(wind: Wind) -> Speed {
  claim result * result
    <= wind.east * wind.east + wind.north * wind.north
    < (result + 1) * (result + 1)

  (wind.east * wind.east + wind.north * wind.north).isqrt()
}
