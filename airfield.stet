// Boils readings down to a briefing for a whole airfield, in a fixed amount of memory.

must not panic

import ./arc { in_tens, only }
import ./briefing { Briefing }
import ./compass { Bearing, turned }
import ./gust { window_rounds }
import ./history { Extremes, History }
import ./span { Recent, followed_by, span_of }
import ./summary { Summary, Unavailable }
import ./wind { Wind }

pub type Airfield {
  mark: Bearing,
  // This gives the means and the gust, and says when they're unavailable. Its runway isn't used.
  summary: Summary,
  recent: Recent,
  history: History,
}

// `mark` is the bearing that the head's north mark points to.
pub fn Airfield.new(mark: Bearing) -> Airfield {
  Airfield {
    mark,
    summary: Summary.new(360),
    recent: [none; window_rounds],
    history: History.new(),
  }
}

// Adds a round, and moves time on by a quarter of a second. Pass the wind as the sensor gave it, or
// none for a round that had no wind or that was missed.
pub fn Airfield.record(edit self, wind: Wind?) {
  claim never allocates

  @summary.record(wind)
  @recent = followed_by(@recent, wind)
  @history.record(@latest_extremes())
}

// A round with no wind can end a span too, as it can a gust.
fn Airfield.latest_extremes(self) -> Extremes {
  latest = span_of(@recent) else return Extremes {}
  var extremes = Extremes { lull: latest.speed() }
  if latest.direction() is some(bearing) {
    extremes.directions = only(in_tens(turned(bearing, @mark)))
  }

  extremes
}

pub fn Airfield.briefing(self) -> Briefing fails Unavailable {
  report = @summary.report()
  extremes = @history.over_gust_period()
  Briefing {
    speed: report.speed,
    direction: report.direction.map(bearing => turned(bearing, @mark)),
    gust: report.gust,
    lull: min(extremes.lull, report.speed),
    range: @history.over_mean_period().directions.range(),
  }
}
