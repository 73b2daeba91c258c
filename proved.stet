// Laws that compare several calls, with a part for each subject. Nothing calls them, since they're
// only here for their proofs.

part laws/paths, laws/memory, laws/wait, laws/reports, laws/briefings

import ./air { Air, after_reading }
import ./airfield { Airfield, Runways, as_the_head_sees }
import ./briefing { Briefing, Limits, RunwayWind, is_allowed }
import ./calibration { Calibration, Delays, remove_delays }
import ./channel { Heard }
import ./compass { Bearing, Heading, Speed }
import ./extremes { RunwayIndex }
import ./history { Unavailable, counts_decide_the_refusal, refusal_for, winds_before }
import ./sonicwind { Sensor }
import ./span { mean_crosswind, mean_tailwind }
import ./summary { Report, Summary }
import ./wind { Pair, PathState, Reading, Transit, Wind, solve, speed_of_sound }
