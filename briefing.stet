// What an airfield tells a pilot.

must not panic

import ./arc { Arc }
import ./compass { Bearing }

// Speeds are in millimeters a second, and bearings are from the airfield's north.
pub data Briefing {
  // The mean speed, its direction and the gust are as in a summary's report.
  speed: Int,
  direction: Bearing?,
  gust: Int,
  // The lowest speed over 3 seconds, in the last 10 minutes. It's never above the mean.
  lull: Int,
  // The shortest arc that holds the direction of every 3 seconds in the last 2 minutes. It's none
  // if they had no direction.
  range: Arc?,
}
