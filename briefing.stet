// What an airfield tells a pilot.

must not panic

import ./arc { Arc, in_tens }
import ./compass { Bearing }
import ./units { Knots, knots }

// The most that an aircraft can take.
pub data Limits { crosswind: Knots, tailwind: Knots }

// Speeds are in millimeters a second, and bearings are from the airfield's north.
pub data Briefing {
  // The mean speed, its direction and the gust are as in a summary's report.
  speed: Int,
  direction: Bearing?,
  gust: Int,
  // So is the number of rounds that were missed, in which a gust may be hidden.
  missed: Int = 0,
  // The lowest speed over 3 seconds, in the last 10 minutes. It's never above the mean.
  lull: Int,
  // The shortest arc that holds the direction of every 3 seconds in the last 2 minutes. It's none
  // if they had no direction.
  range: Arc?,
  // These are in the order that the airfield was given them.
  runways: List<RunwayWind>,
  // The heading of the runway that staff have put in use, if any, as it is in `runways`.
  in_use: Bearing? = none,
  // The heading of the runway to use, or none if no runway is within limits. It's the one in use,
  // unless that's over the limits or a change is worth making.
  advised: Bearing?,
}

pub data RunwayWind {
  heading: Bearing,
  // These three are as in the report of a summary of this runway.
  headwind: Int,
  crosswind: Int,
  crosswind_gust: Int,
  // The highest tailwind over 3 seconds. It's a size, and never below zero or the mean tailwind.
  tailwind_gust: Int,
  // Whether neither gust is over the aircraft's limit. One that rounds to 0 kt never is.
  is_within_limits: Bool,
}

// Whether a crosswind or a tailwind is within a limit, or under half a knot. A knot is 4,630 / 9
// millimeters a second.
pub spec fn is_allowed(speed: Int, limit: Knots) -> Bool {
  9 * speed <= 4_630 * limit or 18 * speed < 4_630
}

// Whether the gusts cover the means, and the verdict follows from the gusts.
internal spec fn RunwayWind.is_judged_by(self, limits: Limits) -> Bool {
  @crosswind.abs() <= @crosswind_gust
    and max(-@headwind, 0) <= @tailwind_gust
    and @is_within_limits
      == (is_allowed(@crosswind_gust, limits.crosswind)
        and is_allowed(@tailwind_gust, limits.tailwind))
}

// Whether a runway is the one within limits that has the highest headwind, to the nearest knot. The
// first wins a tie.
pub spec fn is_best(runways: [RunwayWind], chosen: Int) -> Bool {
  0 <= chosen < runways.size and runways[chosen].is_within_limits and every at, other in runways {
    if other.is_within_limits {
      knots(other.headwind) < knots(runways[chosen].headwind)
        or (knots(other.headwind) == knots(runways[chosen].headwind) and chosen <= at)
    }
  }
}

// Whether a runway is within limits, and no other that is has 5 kt more headwind, to the nearest
// knot.
pub spec fn is_worth_keeping(runways: [RunwayWind], kept: Int) -> Bool {
  0 <= kept < runways.size and runways[kept].is_within_limits and every other in runways {
    if other.is_within_limits { knots(other.headwind) < knots(runways[kept].headwind) + 5 }
  }
}

// The position of the best runway, whichever is in use.
fn best_runway(runways: [RunwayWind]) -> Int? {
  claim (result is none) == runways.all(runway => not runway.is_within_limits)
  claim if result is some(chosen) { is_best(runways, chosen) }

  var best: Int? = none
  for at, runway in runways {
    if not runway.is_within_limits { continue }
    if best is some(leader) and knots(runways[leader].headwind) >= knots(runway.headwind) {
      continue
    }

    best = at
  }

  best
}

// A change of runway means a new circuit for the pilots, so it has to gain this much headwind.
const worthwhile_gain: Knots = 5

// The position of the runway to advise. One that's over the aircraft's limits is never stayed on,
// however small the gain.
pub fn runway_to_advise(runways: [RunwayWind], in_use: Int?) -> Int? {
  proved require if in_use is some(current) { 0 <= current < runways.size }

  claim (result is none) == runways.all(runway => not runway.is_within_limits)
  claim if result is some(chosen) {
    if in_use is some(kept) and is_worth_keeping(runways, kept) {
      chosen == kept
    } else {
      is_best(runways, chosen)
    }
  }

  // Whichever is in use, a pilot is never sent over a limit, or made to give up over 5 kt of
  // headwind, unrounded.
  claim if result is some(chosen) {
    runways[chosen].is_within_limits and every other in runways {
      if other.is_within_limits { 9 * (other.headwind - runways[chosen].headwind) <= 4_630 * 5 }
    }
  }

  best = try best_runway(runways)
  current = in_use else return best
  gain = knots(runways[best].headwind) - knots(runways[current].headwind)
  if runways[current].is_within_limits and gain < worthwhile_gain { current } else { best }
}

// What to say to the pilot, such as "270 degrees 20 knots, maximum 33, minimum 12".
pub fn Briefing.words(self) -> Text {
  var words = @mean_wind_in_words()
  if knots(@gust) >= knots(@speed) + 10 {
    words.add(", maximum {knots(@gust)}, minimum {knots(@lull)}")
  }

  words
}

fn Briefing.mean_wind_in_words(self) -> Text {
  speed = knots(@speed)
  if speed == 0 { return "calm" }

  strength = speed.with_noun("knot", "knots")
  bearing = @direction else return "variable {strength}"
  steady = "{in_tens(bearing).zero_pad(3)} degrees {strength}"
  range = @range else return steady
  if range.width() < 60 { return steady }
  if range.width() >= 180 or speed < 3 { return "variable {strength}" }
  "{steady}, varying between {range.from.zero_pad(3)} and {range.to.zero_pad(3)}"
}
