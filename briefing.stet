// What an airfield tells a pilot.

must not panic

import ./compass { Bearing }

// Speeds are in millimeters a second, and bearings are from the airfield's north.
pub data Briefing {
  // The mean speed, its direction and the gust are as in a summary's report.
  speed: Int,
  direction: Bearing?,
  gust: Int,
  // The lowest speed over 3 seconds, in the last 10 minutes. It's never above the mean.
  lull: Int,
}
