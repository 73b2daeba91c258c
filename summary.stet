// Boils readings down to a report for one runway, in a fixed amount of memory.

must not panic

import ./compass { Bearing, Heading, Speed }
import ./history { History, Peaks, Unavailable }
import ./span { Recent, Sample }
import ./wind { Wind }

// Speeds are in millimeters a second.
pub data Report {
  // The mean speed, whatever the direction.
  speed: Int,
  // Where the mean wind comes from, from 1 to 360. It's none in a dead calm, but also if the winds
  // cancel, so only `speed` says whether it's calm.
  direction: Bearing?,
  // The mean wind down the runway. A tailwind is negative.
  headwind: Int,
  // The mean wind across the runway. It's positive from the right, and negative from the left.
  crosswind: Int,
  // The highest speed over 3 seconds. It's never below the mean.
  gust: Int,
  // The highest crosswind over 3 seconds, from either side. It needn't be in the strongest gust.
  crosswind_gust: Int,
  // How many rounds of the gust's 10 minutes had no wind, so that a gust may be hidden in them. Any
  // part of the 10 minutes that came before the first round counts too.
  missed: Int = 0,
}

// `crosswind` is a size, from either side.
pub type Gust { speed: u32 = 0, crosswind: u32 = 0 }

pub Gust is Peaks {
  empty = Gust {}

  fn add(edit self, other: Gust) {
    @speed = max(@speed, other.speed)
    @crosswind = max(@crosswind, other.crosswind)
  }

  spec fn covers(self, other: Gust) -> Bool {
    @speed >= other.speed and @crosswind >= other.crosswind
  }
}

pub type Summary {
  runway: Heading,
  recent: Recent,
  // A running total is quicker than adding up 12 crosswinds in every round.
  total_crosswind: Int,
  history: History<Gust>,
}
  claim @total_crosswind == @recent.total_crosswind(@runway)

// `runway` is the heading of an aircraft on it, such as 250 for runway 25.
pub fn Summary.new(runway: Bearing) -> Summary {
  claim every limit: Speed { result.is_within(limit) }
  claim every rounds: List<Wind?> { result.history.has_counted(rounds, 0) }

  Summary {
    runway: Heading(runway),
    recent: Recent.new(),
    total_crosswind: 0,
    history: History.new(),
  }
}

// Adds a round, and moves time on by a quarter of a second. Pass none for a round that gave no wind
// or that was never taken, so that old readings still expire on time. Both count as `missed`.
pub fn Summary.record(edit self, wind: Wind?) {
  claim never allocates
  claim (@history.refusal() is some(:no_reading)) == (wind is none)
  claim every limit: Speed {
    if (old self).is_within(limit)
        and (if wind is some(accepted) { compass.speed(accepted) <= limit }) {
      @is_within(limit)
    }
  }

  claim every rounds: List<Wind?> {
    every done in 0..rounds.size {
      if (old self).history.has_counted(rounds, done) and rounds[done] == wind {
        @history.has_counted(rounds, done + 1)
      }
    }
  }

  sample = Sample(wind)
  dropped = @recent.add(sample)
  @total_crosswind += @runway.crosswind(sample.wind) - @runway.crosswind(dropped.wind)
  @history.record(sample, @latest_gust())
}

fn Summary.latest_gust(self) -> Gust {
  claim every limit: Speed {
    if @recent.has_no_wind_above(limit) { result.speed <= limit and result.crosswind <= limit }
  }

  if not @recent.is_span() { return Gust {} }
  Gust { speed: u32(@recent.speed()), crosswind: u32(@recent.mean(@total_crosswind).abs()) }
}

pub fn Summary.report(self) -> Report fails Unavailable {
  claim never allocates
  claim if succeeds { result.missed == @history.missed() }
  claim (fails :no_reading) == (@history.refusal() is some(:no_reading))
  claim fails == (@history.refusal() is not none)
  claim every limit: Speed {
    if succeeds and @is_within(limit) {
      result.speed <= result.gust <= limit
        and result.crosswind.abs() <= result.crosswind_gust <= limit
    }
  }

  means = @history.means()
  crosswind = @runway.crosswind(means.vector)
  peak = @history.over_gust_period()

  // Readings that are too scattered to form a gust still count toward the mean, which can put that
  // above every gust. The wind must have been at least that strong for some 3 seconds.
  Report {
    speed: means.speed,
    direction: compass.direction(means.vector),
    headwind: @runway.headwind(means.vector),
    crosswind,
    gust: max(peak.speed, means.speed),
    crosswind_gust: max(peak.crosswind, crosswind.abs()),
    missed: @history.missed(),
  }
}

// The rest is for claims.

// Whether nothing that's remembered is faster than a limit.
pub spec fn Summary.is_within(self, limit: Speed) -> Bool {
  @recent.has_no_wind_above(limit)
    and @history.has_no_wind_above(limit)
    and @history.is_covered_by(Gust { speed: u32(limit), crosswind: u32(limit) })
}

internal spec fn Summary.own_history(self) -> History<Gust> { @history }
