// Facts about the lengths of vectors, for the proof that no crosswind is stronger than the wind.

// The Cauchy-Schwarz inequality, for a vector shorter than `limit` and one no longer than `length`.
pub proof fn a_part_is_within_the_whole(x: Int, y: Int, limit: Int, a: Int, b: Int, length: Int) {
  require 0 < limit, x * x + y * y < limit * limit
  require 0 < length, a * a + b * b <= length * length

  claim (x * a + y * b).abs() < limit * length

  spec part = x * a + y * b
  spec rest = x * b - y * a
  prove part * part + rest * rest == (x * x + y * y) * (a * a + b * b)
  prove (x * x + y * y) * (a * a + b * b) <= (x * x + y * y) * (length * length)
  prove (x * x + y * y) * (length * length) < (limit * limit) * (length * length)
  prove part * part < (limit * length) * (limit * length)
  roots_keep_order(part, limit * length)
}

proof fn roots_keep_order(x: Int, limit: Int) {
  require 0 <= limit, x * x < limit * limit

  claim x.abs() < limit
}

// Whether a vector is no longer than a sum of winds can be. A wind's speed is rounded down, so each
// is shorter than `limit + 1`.
pub spec fn is_sum_within(east: Int, north: Int, readings: Int, limit: Int) -> Bool {
  if readings == 0 {
    east == 0 and north == 0
  } else {
    readings > 0
      and east * east + north * north < (readings * (limit + 1)) * (readings * (limit + 1))
  }
}

// The triangle inequality.
pub proof fn sums_add(
  east: Int,
  north: Int,
  readings: Int,
  more_east: Int,
  more_north: Int,
  more: Int,
  limit: Int,
) {
  require 0 <= limit
  claim if is_sum_within(east, north, readings, limit)
      and is_sum_within(more_east, more_north, more, limit) {
    is_sum_within(east + more_east, north + more_north, readings + more, limit)
  }

  if readings > 0
      and more > 0
      and is_sum_within(east, north, readings, limit)
      and is_sum_within(more_east, more_north, more, limit) {
    a_part_is_within_the_whole(
      east,
      north,
      readings * (limit + 1),
      more_east,
      more_north,
      more * (limit + 1),
    )
  }
}

// Rounding toward zero never makes a mean longer.
pub proof fn a_mean_is_within(east: Int, north: Int, readings: Int, x: Int, y: Int, limit: Int) {
  require 0 <= limit, 0 < readings, x == east / readings, y == north / readings

  claim if is_sum_within(east, north, readings, limit) { x * x + y * y < (limit + 1) * (limit + 1) }

  // Neither part grows, so neither square does.
  prove (x * readings).abs() <= east.abs() and (y * readings).abs() <= north.abs()
  prove (x * readings) * (x * readings) <= east * east
  prove (y * readings) * (y * readings) <= north * north
}
