// What the plain versions of a report and a briefing share. They keep every round, work in floats,
// and use none of the driver's arithmetic.

import ./rounds { minute, second }
import ./wind { Wind }

// Where a period starts, since it reaches back to a multiple of 5 seconds.
pub fn start_of(minutes: Int, now: Int) -> Int {
  max((now - minutes * minute).round_down(5 * second), 0)
}

pub fn winds_in(rounds: [Wind?]) -> List<Wind> { rounds.filter_map(round => round) }

pub fn mean_of(winds: [Wind], part: fn(Wind) -> F64) -> F64 {
  var sum = 0.0
  for wind in winds { sum += part(wind) }
  sum / F64(winds.size)
}

// A wind's speed.
pub fn whole(wind: Wind) -> F64 { F64(wind.east).hypot(F64(wind.north)) }

// The driver rounds to whole millimeters a second, at more than one step.
pub fn is_near(actual: Int, expected: F64) -> Bool { (F64(actual) - expected).abs() < 2.5 }
