// Boils readings down to a briefing for a whole airfield, in a fixed amount of memory.

must not panic

import ./arc { in_tens, only }
import ./briefing { Briefing, Limits, RunwayWind, is_best, is_worth_keeping, runway_to_advise }
import ./compass { Bearing, Heading, Speed, turned }
import ./extremes { Extremes, RunwayIndex, lull_bound, max_runways, tailwind_bound }
import ./history { History, Unavailable }
import ./span { Recent, Sample, mean_crosswind, mean_tailwind }
import ./units { is_over }
import ./wind { Wind }

// Headings, in order of preference. Each end of a strip is a runway, as in [250, 70].
pub type Runways = List<Bearing> where 1 <= it.size <= max_runways

// Winds are kept as the head gave them, so `from_mark` is the runway's heading as the head sees it.
type Runway { heading: Bearing, from_mark: Heading }

fn Runway.new(heading: Bearing, mark: Bearing) -> Runway {
  Runway { heading, from_mark: Heading(turned(heading, 360 - mark)) }
}

fn Runway.is_named(self, heading: Int) -> Bool {
  heading == @heading or (heading is 0 | 360 and @heading is 0 | 360)
}

pub data UnknownRunway { heading: Int }

UnknownRunway is Shown {
  fn text(self) -> Text {
    "the airfield has no runway with the heading {@heading.zero_pad(3)}"
  }
}

type RunwayCount = Int where 1 <= it <= max_runways

pub type Airfield {
  mark: Bearing,
  // Only the first `runway_count` are used.
  runways: [Runway; max_runways],
  runway_count: RunwayCount,
  in_use: RunwayIndex?,
  recent: Recent,
  history: History<Extremes>,
} where if in_use is some(at) { at < runway_count }
  // Only staff change the runway in use.
  claim every method except [use_runway, use_no_runway] {
    @in_use == old @in_use and @heading_in_use() == (old self).heading_in_use()
  }

// `mark` is the bearing that the head's north mark points to.
pub fn Airfield.new(headings: Runways, mark: Bearing) -> Airfield {
  claim result.has_runways(headings, mark)
  claim result.in_use is none

  var runways = [Runway(headings[0], mark); max_runways]
  for at, heading in headings { runways[at] = Runway(heading, mark) }

  Airfield {
    mark,
    runways,
    runway_count: headings.size,
    in_use: none,
    recent: Recent.new(),
    history: History.new(),
  }
}

// Puts a runway in use, until staff say otherwise. It takes any number, so that a mistyped heading
// such as 2500 is an error to show them, and not a panic.
pub fn Airfield.use_runway(edit self, heading: Int) fails UnknownRunway {
  claim fails == every at in 0..@runway_count { not is_same_bearing(@runways[at].heading, heading) }
  claim if succeeds {
    @heading_in_use() is some(listed) and is_same_bearing(listed, heading)
  }

  claim if fails { identical(self, old self) }
  claim identical(self, Airfield { ..old self, in_use: @in_use })

  at = @runways[..@runway_count].find_where(runway => runway.is_named(heading))
    else fail UnknownRunway { heading }
  @in_use = at
}

pub fn Airfield.use_no_runway(edit self) {
  claim identical(self, Airfield { ..old self, in_use: none })

  @in_use = none
}

// Adds a round, and moves time on by a quarter of a second. Pass the wind as the sensor gave it, or
// none for a round that gave no wind or that was never taken. Both count as `missed`.
pub fn Airfield.record(edit self, wind: Wind?) {
  claim never allocates
  claim @last_rounds()[11] == wind
  claim every at in 0..11 { @last_rounds()[at] == (old self).last_rounds()[at + 1] }
  claim if @last_rounds().count(round => round is not none) >= 6 { @remembers(@last_rounds(), 1) }
  claim every earlier: List<Wind?> {
    every age in 1..2_400 {
      if (old self).remembers(earlier, age) { @remembers(earlier, age + 1) }
    }
  }

  claim every least: Speed {
    if (old self).has_no_lull_below(least)
        and (if wind is some(given) { compass.speed(given) >= least }) {
      @has_no_lull_below(least)
    }
  }

  claim every at: RunwayIndex {
    every most: Speed {
      if (old self).has_no_tailwind_above(at, most)
          and (if wind is some(given) { -@runways[at].from_mark.headwind(given) <= most }) {
        @has_no_tailwind_above(at, most)
      }
    }
  }

  sample = Sample(wind)
  _ = @recent.add(sample)
  @history.record(sample, @latest_extremes())
}

fn Airfield.latest_extremes(self) -> Extremes {
  claim if @recent.is_span() { @is_counted_in(@recent.rounds(), result) }
  claim every least: Speed {
    if @recent.has_no_wind_below(least) { result.lull >= least }
  }

  claim every at: RunwayIndex {
    every most: Speed {
      if @recent.has_no_tailwind_above(@runways[at].from_mark, most) {
        result.tailwinds[at] <= most
      }
    }
  }

  if not @recent.is_span() { return Extremes {} }
  speed = @recent.speed()
  var extremes = Extremes { gust: speed, lull: speed }
  if @recent.direction() is some(bearing) {
    extremes.directions = only(in_tens(turned(bearing, @mark)))
  }

  for at in 0..@runway_count {
    extremes.crosswinds[at] = u32(@recent.crosswind(@runways[at].from_mark))
    extremes.tailwinds[at] = u32(@recent.tailwind(@runways[at].from_mark))
  }

  extremes
}

pub fn Airfield.briefing(self, limits: Limits) -> Briefing fails Unavailable {
  claim (fails :no_reading) == (@history.refusal() is some(:no_reading))
  claim fails == (@history.refusal() is not none)
  claim if succeeds {
    result.lull <= result.speed
      and result.runways.size == @runway_count
      and every at, runway in result.runways {
        runway.heading == @runways[at].heading and runway.is_judged_by(limits)
      }
  }

  claim if succeeds { result.missed == @history.missed() }
  claim if succeeds { result.in_use == @heading_in_use() }
  claim if succeeds {
    if @in_use is some(kept) and is_worth_keeping(result.runways, kept) {
      result.advised == result.in_use
    } else if result.advised is some(heading) {
      any at, runway in result.runways { runway.heading == heading and is_best(result.runways, at) }
    } else {
      result.runways.all(runway => not runway.is_within_limits)
    }
  }

  claim every earlier: List<Wind?> {
    every age in 1..=2_400 {
      if succeeds and @remembers(earlier, age) {
        every at, runway in result.runways {
          mean_crosswind(earlier, @runways[at].from_mark).abs() <= runway.crosswind_gust
            and mean_tailwind(earlier, @runways[at].from_mark) <= runway.tailwind_gust
        }
      }
    }
  }

  means = @history.means()
  extremes = @history.over_gust_period()
  runways = List.filled_by(@runway_count, at => @runway_wind(at, means.vector, extremes, limits))
  advised = runway_to_advise(runways, @in_use).map(at => runways[at].heading)
  Briefing {
    speed: means.speed,
    direction: compass.direction(means.vector).map(bearing => turned(bearing, @mark)),
    gust: max(extremes.gust, means.speed),
    missed: @history.missed(),
    lull: min(extremes.lull, means.speed),
    range: @history.over_mean_period().directions.range(),
    runways,
    in_use: @in_use.map(at => runways[at].heading),
    advised,
  }
}

fn Airfield.runway_wind(
  self,
  at: RunwayIndex,
  mean: Wind,
  extremes: Extremes,
  limits: Limits,
) -> RunwayWind {
  claim result.heading == @runways[at].heading and result.is_judged_by(limits)
  claim result.tailwind_gust <= max(extremes.tailwinds[at], -result.headwind)
  claim result.crosswind_gust >= extremes.crosswinds[at]
    and result.tailwind_gust >= extremes.tailwinds[at]

  runway = @runways[at]
  headwind = runway.from_mark.headwind(mean)
  crosswind = runway.from_mark.crosswind(mean)

  // Winds that are too scattered to make a span still count toward the mean.
  crosswind_gust = max(extremes.crosswinds[at], crosswind.abs())
  tailwind_gust = max(extremes.tailwinds[at], -headwind)
  RunwayWind {
    heading: runway.heading,
    headwind,
    crosswind,
    crosswind_gust,
    tailwind_gust,
    is_within_limits: not is_over(crosswind_gust, limits.crosswind)
      and not is_over(tailwind_gust, limits.tailwind),
  }
}

// The rest is for claims.

spec fn Airfield.heading_in_use(self) -> Bearing? {
  if @in_use is some(at) { @runways[at].heading } else { none }
}

spec fn is_same_bearing(listed: Bearing, named: Int) -> Bool {
  0 <= named <= 360 and named % 360 == listed % 360
}

// Whether these are its runways, for a head whose mark points to that bearing.
internal spec fn Airfield.has_runways(self, headings: [Bearing], mark: Bearing) -> Bool {
  @runway_count == headings.size and every at, heading in headings {
    @runways[at].heading == heading
      and identical(@runways[at].from_mark, as_the_head_sees(heading, mark))
  }
}

pub spec fn as_the_head_sees(heading: Bearing, mark: Bearing) -> Heading {
  Heading((heading - mark - 1).floor_mod(360) + 1)
}

internal spec fn Airfield.own_history(self) -> History<Extremes> { @history }

internal spec fn Airfield.last_rounds(self) -> [Wind?] { @recent.rounds() }

// Whether a span that ended so many rounds ago still counts on every runway.
internal spec fn Airfield.remembers(self, earlier: [Wind?], age: Int) -> Bool {
  @is_counted_in(earlier, @history.peaks_at(age))
}

spec fn Airfield.is_counted_in(self, counted: [Wind?], extremes: Extremes) -> Bool {
  every at in 0..@runway_count {
    mean_crosswind(counted, @runways[at].from_mark).abs() <= extremes.crosswinds[at]
      and mean_tailwind(counted, @runways[at].from_mark) <= extremes.tailwinds[at]
  }
}

internal spec fn Airfield.has_no_lull_below(self, least: Speed) -> Bool {
  @recent.has_no_wind_below(least) and @history.is_covered_by(lull_bound(least))
}

internal spec fn Airfield.has_no_tailwind_above(self, at: RunwayIndex, most: Speed) -> Bool {
  @recent.has_no_tailwind_above(@runways[at].from_mark, most)
    and @history.is_covered_by(tailwind_bound(at, most))
}
