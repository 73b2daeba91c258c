// Laws about a summary's report, from recorded winds and from the head's own pulses.

part of proved

// However the gaps fall, no gust is stronger than the strongest wind that was recorded.
pub fn no_gust_is_above_the_strongest_wind(
  runway: Bearing,
  rounds: [Wind?],
  limit: Speed,
) -> Report {
  require every round in rounds {
    if round is some(accepted) { compass.speed(accepted) <= limit }
  }

  claim if succeeds { result.gust <= limit and result.crosswind_gust <= limit }

  var summary = Summary.new(runway)
  for round in rounds {
    invariant summary.is_within(limit)

    summary.record(round)
  }

  summary.report()
}

// A summary never covers for a round that had no wind.
pub fn a_gap_leaves_no_report(edit summary: Summary) -> Report {
  claim fails

  summary.record(none)
  summary.report()
}

spec fn if_good(pair: Pair, state: PathState) -> Pair {
  if state is :good { pair } else { :blocked }
}

// The wind that a round would have had if the paths that it didn't call good had been blocked.
spec fn accepted_wind(pairs: [Pair; 3], paths: [PathState; 3]) -> Wind? {
  solve([
    if_good(pairs[0], paths[0]),
    if_good(pairs[1], paths[1]),
    if_good(pairs[2], paths[2]),
  ]).wind
}

// Whether a path skipped a wave, while another in the same air was on time.
spec fn is_seen_to_skip(pair: Pair, truth: Transit, witness: Pair) -> Bool {
  pair is :timed(timed)
    and skipped_a_wave(timed, truth)
    and witness is :timed(on_time)
    and agree(on_time, truth)
}

// Whatever the head answers, a pulse that skipped a wave is rejected, and no rejected pulse is in
// the wind.
pub fn no_rejected_pulse_is_in_the_wind(edit sensor: Sensor) -> Reading {
  claim every path in 0..3 {
    every witness in 0..3 {
      every truth: Transit {
        if is_seen_to_skip(sensor.pairs()[path], truth, sensor.pairs()[witness]) {
          result.paths[path] is :late
        }
      }
    }
  } by {
    if is_seen_to_skip(sensor.pairs()[path], truth, sensor.pairs()[witness]) {
      late_paths_are_caught(sensor.pairs(), path, truth, witness)
    }
  }

  claim result.wind == accepted_wind(sensor.pairs(), result.paths)

  reading = sensor.measure()
  spec pairs = sensor.pairs()
  spec paths = solve(pairs).paths
  proof rejected_pulses_change_nothing(pairs, [
    if_good(pairs[0], paths[0]),
    if_good(pairs[1], paths[1]),
    if_good(pairs[2], paths[2]),
  ])
  reading
}

// Whether the accepted pulses of every round so far showed a wind within a limit.
spec fn accepted_winds_are_within(limit: Speed) -> Bool {
  every Sensor.measure(sensor) returned reading {
    if accepted_wind(sensor.pairs(), reading.paths) is some(accepted) {
      compass.speed(accepted) <= limit
    }
  }
}

// So no part of a report is stronger than the accepted pulses showed, whatever the rejected ones
// did.
pub fn no_rejected_pulse_becomes_a_gust(
  calibrated: Calibration,
  runway: Bearing,
  rounds: Size,
  limit: Speed,
) -> Report {
  claim if succeeds and accepted_winds_are_within(limit) {
    result.speed <= result.gust <= limit
      and result.crosswind.abs() <= result.crosswind_gust <= limit
  }

  var sensor = Sensor.new(calibrated), summary = Summary.new(runway)
  for _ in 0..rounds {
    invariant if accepted_winds_are_within(limit) { summary.is_within(limit) }

    summary.record(no_rejected_pulse_is_in_the_wind(edit sensor).wind)
  }

  summary.report()
}
