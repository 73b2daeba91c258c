// A span is any 3 seconds that count for a gust.

must not panic

import ./compass { Bearing, Heading, Part, Speed }
import ./gust { min_readings, window_rounds }
import ./units { knots }
import ./wind { Wind }

// The last 3 seconds of rounds, oldest first.
pub type Recent = [Wind?; window_rounds]

pub fn followed_by(recent: Recent, wind: Wind?) -> Recent {
  claim result[window_rounds - 1] == wind
  claim every at in 0..window_rounds - 1 { result[at] == recent[at + 1] }

  var next: Recent = [wind; window_rounds]
  for at in 1..window_rounds { next[at - 1] = recent[at] }
  next
}

pub type Span { rounds: Recent } where readings_in(rounds) >= min_readings

fn readings_in(rounds: Recent) -> Int { rounds.count(round => round is not none) }

// It's none if too few of the rounds had a wind.
pub fn span_of(rounds: Recent) -> Span? {
  if readings_in(rounds) >= min_readings { Span { rounds } } else { none }
}

pub fn Span.speed(self) -> Speed {
  claim every least: Speed {
    if no_wind_is_below(@rounds, least) { result >= least }
  }

  @mean(compass.speed)
}

// This is a size, from either side. As in a summary, it's the mean of each round's crosswind, which
// can be 1 mm/s from the mean vector's.
pub fn Span.crosswind(self, runway: Heading) -> Part {
  claim result == mean_crosswind(@rounds, runway).abs()

  @mean(wind => runway.crosswind(wind)).abs()
}

// This is a size too, so it's zero in a headwind.
pub fn Span.tailwind(self, runway: Heading) -> Part {
  claim result == max(mean_tailwind(@rounds, runway), 0)
  claim every most: Speed {
    if no_tailwind_is_above(@rounds, runway, most) { result <= most }
  }

  max(@mean(wind => -runway.headwind(wind)), 0)
}

// Where the mean vector comes from, by the head's mark. It's none if that rounds to 0 kt.
pub fn Span.direction(self) -> Bearing? {
  mean = Wind { east: @mean(wind => wind.east), north: @mean(wind => wind.north) }
  if knots(compass.speed(mean)) == 0 { none } else { compass.direction(mean) }
}

// A round with no wind is left out of both the sum and the count.
fn Span.mean(self, part: pure fn(Wind) -> Int) -> Int {
  @rounds.sum(round => if round is some(wind) { part(wind) } else { 0 }) / readings_in(@rounds)
}

pub spec fn mean_crosswind(rounds: Recent, runway: Heading) -> Int {
  total = rounds.sum(round => if round is some(wind) { runway.crosswind(wind) } else { 0 })
  total / max(rounds.count(round => round is not none), 1)
}

pub spec fn mean_tailwind(rounds: Recent, runway: Heading) -> Int {
  total = rounds.sum(round => if round is some(wind) { -runway.headwind(wind) } else { 0 })
  total / max(rounds.count(round => round is not none), 1)
}

pub spec fn no_wind_is_below(rounds: [Wind?], least: Speed) -> Bool {
  every round in rounds {
    if round is some(wind) { compass.speed(wind) >= least }
  }
}

pub spec fn no_tailwind_is_above(rounds: [Wind?], runway: Heading, most: Speed) -> Bool {
  every round in rounds {
    if round is some(wind) { -runway.headwind(wind) <= most }
  }
}
