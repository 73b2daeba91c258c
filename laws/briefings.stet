// Laws about an airfield's briefing, after any rounds and any orders from staff.

part of proved

// What staff say about the runway in use. In the laws below, they may give an order before each
// round, and another before the briefing.
pub type Order = nothing | use_runway(Int) | use_no_runway

fn follow(edit beach: Airfield, order: Order?) {
  // An order loses no wind. The laws below are much quicker to prove with this said once.
  claim identical(beach.last_rounds(), (old beach).last_rounds())
  claim identical(beach.own_history(), (old beach).own_history())
  claim every least: Speed {
    if (old beach).has_no_lull_below(least) { beach.has_no_lull_below(least) }
  }

  claim every at: RunwayIndex {
    every most: Speed {
      if (old beach).has_no_tailwind_above(at, most) { beach.has_no_tailwind_above(at, most) }
    }
  }

  match order else :nothing {
    :nothing => {}
    // The laws hold after a refusal too.
    :use_runway(heading) => beach.use_runway(heading) catch _ {}
    :use_no_runway => beach.use_no_runway()
  }
}

// Whether these are the 12 rounds up to and including one. Before the first there was no wind.
spec fn ends_at(seconds: [Wind?], rounds: [Wind?], last: Int) -> Bool {
  seconds.size == 12 and every at in 0..12 {
    seconds[at] == if last - 11 + at < 0 { none } else { rounds[last - 11 + at] }
  }
}

// Whether 3 seconds had a mean crosswind and tailwind that an aircraft can take.
spec fn can_land_in(seconds: [Wind?], runway: Heading, limits: Limits) -> Bool {
  is_allowed(mean_crosswind(seconds, runway).abs(), limits.crosswind)
    and is_allowed(mean_tailwind(seconds, runway), limits.tailwind)
}

// Take any 3 seconds that ended in the last 10 minutes, and count for a gust. The runway that's
// advised was within the aircraft's limits in them, whatever came before or since, and whichever
// runway is in use.
pub fn no_runway_is_advised_over_its_limits(
  headings: Runways,
  mark: Bearing,
  rounds: [Wind?],
  orders: [Order],
  limits: Limits,
  seconds: List<Wind?>,
  last: Size,
) -> Briefing {
  proved require rounds.size - 2_400 <= last < rounds.size and ends_at(seconds, rounds, last)
  proved require seconds.count(round => round is not none) >= 6

  claim if succeeds and result.advised is some(heading) {
    can_land_in(seconds, as_the_head_sees(heading, mark), limits)
  }

  var beach = Airfield.new(headings, mark)
  for done, round in rounds {
    invariant ends_at(beach.last_rounds(), rounds, done - 1)
    invariant if done > last { beach.remembers(seconds, done - last) }

    follow(edit beach, orders.get(done))
    beach.record(round)
    prove ends_at(beach.last_rounds(), rounds, done)
  }

  follow(edit beach, orders.get(rounds.size))
  beach.briefing(limits)
}

spec fn no_wind_is_below(rounds: [Wind?], least: Speed) -> Bool {
  every round in rounds {
    if round is some(wind) { compass.speed(wind) >= least }
  }
}

spec fn no_tailwind_is_above(rounds: [Wind?], runway: Heading, most: Speed) -> Bool {
  every round in rounds {
    if round is some(wind) { -runway.headwind(wind) <= most }
  }
}

// However the gaps fall, no span makes a lull that's below every wind that was recorded.
pub fn no_lull_is_below_the_weakest_wind(
  headings: Runways,
  mark: Bearing,
  rounds: [Wind?],
  orders: [Order],
  limits: Limits,
  least: Speed,
) -> Briefing {
  proved require no_wind_is_below(rounds, least)

  claim if succeeds { result.lull >= min(least, result.speed) }

  var beach = Airfield.new(headings, mark)
  for done, round in rounds {
    invariant beach.has_no_lull_below(least)

    follow(edit beach, orders.get(done))
    beach.record(round)
  }

  follow(edit beach, orders.get(rounds.size))
  beach.briefing(limits)
}

// However the gaps fall, no span makes a tailwind that's above every one that was recorded.
pub fn no_tailwind_gust_is_above_the_strongest(
  headings: Runways,
  mark: Bearing,
  rounds: [Wind?],
  orders: [Order],
  limits: Limits,
  at: Size,
  most: Speed,
) -> RunwayWind {
  proved require at < headings.size
    and no_tailwind_is_above(rounds, as_the_head_sees(headings[at], mark), most)

  claim if succeeds { result.tailwind_gust <= max(most, -result.headwind) }

  var beach = Airfield.new(headings, mark)
  for done, round in rounds {
    invariant beach.has_runways(headings, mark) and beach.has_no_tailwind_above(at, most)

    follow(edit beach, orders.get(done))
    beach.record(round)
  }

  follow(edit beach, orders.get(rounds.size))
  beach.briefing(limits).runways[at]
}

// A briefing is unavailable just when the report for any runway is, and for the same reason.
pub fn a_briefing_is_unavailable_when_a_report_is(
  headings: Runways,
  mark: Bearing,
  runway: Bearing,
  rounds: [Wind?],
  orders: [Order],
  limits: Limits,
) -> (Unavailable?, Unavailable?) {
  claim result.0 == result.1

  // That's when the latest round had no wind, or else under a minute of the mean's period did.
  claim result.0 == refusal_for(rounds)

  var beach = Airfield.new(headings, mark), tower = Summary.new(runway)
  for done, round in rounds {
    invariant tower.own_history().has_counted(rounds, done)
      and beach.own_history().has_counted(rounds, done)

    follow(edit beach, orders.get(done))
    beach.record(round)
    tower.record(round)
  }

  follow(edit beach, orders.get(rounds.size))
  proof counts_decide_the_refusal(beach.own_history(), rounds)
  proof counts_decide_the_refusal(tower.own_history(), rounds)
  var no_briefing: Unavailable? = none, no_report: Unavailable? = none
  _ = beach.briefing(limits) catch reason { no_briefing = reason }
  _ = tower.report() catch reason { no_report = reason }
  (no_briefing, no_report)
}

// The winds in any stretch of rounds, and so the gaps, follow from those before its two ends.
proof fn winds_add_up(rounds: [Wind?], start: Int, end: Int) {
  require 0 <= start <= end <= rounds.size

  spec winds = winds_before(rounds, end) - winds_before(rounds, start)

  claim rounds[start..end].count(round => round is not none) == winds
  claim rounds[start..end].count(round => round is none) == end - start - winds

  if start < end { winds_add_up(rounds, start, end - 1) }
}

// The rounds with no wind since the start of the gust's period, which reaches back to a multiple of
// 20 rounds, and any that are still to come of the first 2,400.
spec fn missed_in(rounds: [Wind?]) -> Int {
  start = max(rounds.size - 2_400, 0) / 20 * 20
  rounds[start..].count(round => round is none) + max(2_400 - rounds.size, 0)
}

// A report and a briefing say just how many rounds were missed.
pub fn every_missed_round_is_counted(
  headings: Runways,
  mark: Bearing,
  runway: Bearing,
  rounds: [Wind?],
  orders: [Order],
  limits: Limits,
) -> (Report, Briefing) {
  claim if succeeds {
    result.0.missed == missed_in(rounds) and result.1.missed == missed_in(rounds)
  }

  // So nobody is told that more of the last 10 minutes was measured than really was.
  claim if succeeds {
    2_400 - result.1.missed
      <= rounds[max(rounds.size - 2_400, 0)..].count(round => round is not none)
  }

  var beach = Airfield.new(headings, mark), tower = Summary.new(runway)
  for done, round in rounds {
    invariant tower.own_history().has_counted(rounds, done)
      and beach.own_history().has_counted(rounds, done)

    follow(edit beach, orders.get(done))
    beach.record(round)
    tower.record(round)
  }

  follow(edit beach, orders.get(rounds.size))
  spec recent = max(rounds.size - 2_400, 0)
  proof winds_add_up(rounds, recent, rounds.size)
  proof winds_add_up(rounds, recent / 20 * 20, recent)
  (tower.report(), beach.briefing(limits))
}
