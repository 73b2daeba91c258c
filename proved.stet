// Laws that compare several calls. This file is only here for its proofs.

import ./air { Air, after_reading }
import ./airfield { Airfield, Runways, as_the_head_sees }
import ./briefing { Briefing, Limits, RunwayWind, is_allowed }
import ./calibration { Calibration, Delays, remove_delays }
import ./channel { Heard }
import ./compass { Bearing, Heading, Speed }
import ./sonicwind { Sensor }
import ./span { Recent, mean_crosswind, mean_tailwind, no_tailwind_is_above, no_wind_is_below }
import ./summary { Report, Summary, Unavailable, like_counts_refuse_alike, winds_add_up }
import ./wind { Pair, PathState, Reading, Transit, Wind, solve, speed_of_sound }

spec fn is_swap_of(swapped: Pair, pair: Pair) -> Bool {
  if pair is :timed(before) {
    swapped is :timed(after) and after.out == before.back and after.back == before.out
  } else {
    swapped == pair
  }
}

spec fn is_reverse_of(reversed: Reading, reading: Reading) -> Bool {
  reversed.paths == reading.paths
    and if reading.wind is some(before) {
      reversed.wind is some(after) and after.east == -before.east and after.north == -before.north
    } else {
      reversed.wind is none
    }
}

// Swapping every pair's travel times reverses the wind exactly, and changes no verdict on a path.
pub proof fn swapping_reverses_the_wind(pairs: [Pair; 3], swapped: [Pair; 3]) {
  require every path in 0..3 { is_swap_of(swapped[path], pairs[path]) }

  claim is_reverse_of(solve(swapped), solve(pairs))
}

// It still does once the remembered speed of sound has had its say.
pub fn read_both_ways(air: Air, pairs: [Pair; 3], swapped: [Pair; 3]) -> (Reading, Reading) {
  proved require every path in 0..3 { is_swap_of(swapped[path], pairs[path]) }

  claim is_reverse_of(result.1, result.0)

  proof swapping_reverses_the_wind(pairs, swapped)
  var first = copy air, second = copy air
  (first.read(pairs), second.read(swapped))
}

// Each direction has its own delay, so it's the travel times that swap, and not the arrival times.
pub proof fn delays_keep_the_swap(delays: Delays, heard: Heard, swapped: Heard) {
  require heard is :both(out, back)
    and swapped is :both(new_out, new_back)
    and new_out - delays.out == back - delays.back
    and new_back - delays.back == out - delays.out

  claim is_swap_of(remove_delays(delays, swapped), remove_delays(delays, heard))
}

// The wind is just what it would be if the rejected paths had never been heard.
pub proof fn rejected_pulses_change_nothing(pairs: [Pair; 3], kept: [Pair; 3]) {
  require every path in 0..3 {
    kept[path] == if solve(pairs).paths[path] is :good { pairs[path] } else { :blocked }
  }

  claim solve(kept).wind == solve(pairs).wind
}

// Whether two paths are in the same air: the products of their times are within 1%.
spec fn agree(a: Transit, b: Transit) -> Bool {
  a.out * a.back * 100 <= b.out * b.back * 101 and b.out * b.back * 100 <= a.out * a.back * 101
}

// Whether at least one pulse was timed a wave or more after it really came.
spec fn skipped_a_wave(timed: Transit, truth: Transit) -> Bool {
  timed.out >= truth.out
    and timed.back >= truth.back
    and (timed.out >= truth.out + 25_000 or timed.back >= truth.back + 25_000)
}

// One path that's on time is enough to expose a late one, whatever the third does.
pub proof fn late_paths_are_caught(pairs: [Pair; 3], path: Int, truth: Transit, witness: Int) {
  require 0 <= path < 3, 0 <= witness < 3
  require pairs[path] is :timed(timed) and skipped_a_wave(timed, truth)
  require pairs[witness] is :timed(on_time) and agree(on_time, truth)

  claim solve(pairs).paths[path] is :late

  if pairs[path] is :timed(timed) { a_wave_adds_slowness(timed, truth) }
}

// A wave is at least a 36th of any travel time.
proof fn a_wave_adds_slowness(timed: Transit, truth: Transit) {
  require skipped_a_wave(timed, truth)

  claim timed.out * timed.back * 36 >= truth.out * truth.back * 37
}

// Two paths that agree give a wind, whichever one is blocked.
pub proof fn one_blocked_path_is_left_out(a: Transit, b: Transit) {
  require agree(a, b)

  claim solve([:blocked, :timed(a), :timed(b)]).wind is not none
  claim solve([:timed(a), :blocked, :timed(b)]).wind is not none
  claim solve([:timed(a), :timed(b), :blocked]).wind is not none
}

// Whether the product of a path's times is over 1% above another's.
spec fn is_behind(a: Transit, b: Transit) -> Bool { a.out * a.back * 100 > b.out * b.back * 101 }

// Beside two paths that agree, a third that's over 1% slower than the faster of them is called
// late, and does no more harm than a blocked one. That's to this round or any later one, and
// however little or much it's late.
pub proof fn a_slow_path_counts_as_blocked(
  air: Air,
  pairs: [Pair; 3],
  without: [Pair; 3],
  slow: Int,
) {
  require 0 <= slow < 3
  require pairs[(slow + 1) % 3] is :timed(a)
    and pairs[(slow + 2) % 3] is :timed(b)
    and pairs[slow] is :timed(third)
    and agree(a, b)
    and (is_behind(third, a) or is_behind(third, b))
  require every path in 0..3 {
    without[path] == if path == slow { :blocked } else { pairs[path] }
  }

  spec heard = after_reading(air, pairs)
  spec unheard = after_reading(air, without)

  claim solve(pairs).wind is not none and solve(pairs).wind == solve(without).wind
  claim heard.0.wind == unheard.0.wind and heard.1 == unheard.1
  claim every path in 0..3 {
    heard.0.paths[path] == if path == slow { :late } else { unheard.0.paths[path] }
  }
}

// Slower paths never outvote the fastest, even if it's early.
pub proof fn a_lone_fast_path_leaves_no_wind(pairs: [Pair; 3], fast: Int) {
  require 0 <= fast < 3
  require pairs[fast] is :timed(fastest) and every path in 0..3 {
    if path != fast and pairs[path] is :timed(other) { is_behind(other, fastest) }
  }

  claim solve(pairs).wind is none
}

// Reads two rounds in a row, after any history.
fn read_two(air: Air, first: [Pair; 3], second: [Pair; 3]) -> (Reading, Reading) {
  var next = copy air
  (next.read(first), next.read(second))
}

// From -18 °C up, and in a wind of up to 20 m/s, sound may change by 3 m/s, or about 5 °C, at once.
pub proof fn a_sudden_change_is_believed(
  air: Air,
  first: [Pair; 3],
  second: [Pair; 3],
  before: Wind,
  after: Wind,
) {
  require read_two(air, first, second).0.wind == before
  require solve(second).wind == after and compass.speed(after) <= 20_000
  require 320_000 <= speed_of_sound(first, before) <= 372_000
  require (speed_of_sound(second, after) - speed_of_sound(first, before)).abs() <= 3_000

  claim read_two(air, first, second).1 == solve(second)
}

// Three good paths are believed if sound is no more than 6 m/s, or about 10 °C, slower than in the
// last wind, whatever came between. That's from -18 °C up, and in a wind of up to 20 m/s.
pub proof fn three_paths_outlast_a_squall(air: Air, pairs: [Pair; 3], shown: Wind) {
  require solve(pairs) == Reading { wind: shown, paths: [:good, :good, :good] }
  require compass.speed(shown) <= 20_000
  require air.last_sound() is some(before)
    and 320_000 <= before
    and before - 6_000 <= speed_of_sound(pairs, shown) <= 375_000

  claim after_reading(air, pairs).0 == solve(pairs)
}

// One wind ends all allowances for a blackout. Two paths are then refused if sound jumps by over
// 6.1 m/s, which is about 10 °C.
pub proof fn a_jump_is_refused(
  air: Air,
  first: [Pair; 3],
  second: [Pair; 3],
  before: Wind,
  after: Wind,
) {
  require read_two(air, first, second).0.wind == before
  require solve(second).wind == after and solve(second).paths != [:good, :good, :good]

  claim if (speed_of_sound(second, after) - speed_of_sound(first, before)).abs() > 6_100 {
    read_two(air, first, second).1.wind is none
  }
}

// Right after a wind, two paths are judged just as by a sensor that has heard no other round. So
// nothing that the air or the paths did earlier gives them more room, or less.
pub proof fn two_paths_are_judged_from_the_last_wind(
  air: Air,
  first: [Pair; 3],
  second: [Pair; 3],
) {
  require read_two(air, first, second).0.wind is not none
  require solve(second).paths != [:good, :good, :good]

  claim read_two(air, first, second).1 == read_two(Air.new(), first, second).1
}

// The speed of sound that a round shows, if just two of its paths agree and some air has that
// speed.
spec fn sound_on_two_paths(pairs: [Pair; 3]) -> Int? {
  sound = speed_of_sound(pairs, try solve(pairs).wind)
  has_three_paths = solve(pairs).paths == [:good, :good, :good]
  if not has_three_paths and 300_000 <= sound <= 375_000 { sound } else { none }
}

// A wind ends the count. A round that waits adds to it, if its speed of sound is within 2 m/s of
// the latest one's. A slower one takes 4 off a count that's over 4, and any other starts a new one.
// Rounds that don't wait leave it alone.
pub proof fn waiting_rounds_are_counted(air: Air, pairs: [Pair; 3]) {
  spec next = after_reading(air, pairs).1

  claim if after_reading(air, pairs).0.wind is not none {
    next.rounds_waited() == 0 and next.waiting_sound() is none
  } else if sound_on_two_paths(pairs) is some(sound) {
    next.waiting_sound() is some(latest)
      and if air.waiting_sound() is some(before) and (sound - before).abs() <= 2_000 {
        next.rounds_waited() == air.rounds_waited() + 1 and latest == sound
      } else if air.waiting_sound() is some(before) and sound < before and air.rounds_waited() > 4 {
        next.rounds_waited() == air.rounds_waited() - 4 and latest == before
      } else {
        next.rounds_waited() == 1 and latest == sound
      }
  } else {
    next.rounds_waited() == air.rounds_waited() and next.waiting_sound() == air.waiting_sound()
  }
}

// Whether a round is the 2,400th to wait, with a speed of sound within 2 m/s of this one.
spec fn ends_a_wait(air: Air, pairs: [Pair; 3], sound: Int) -> Bool {
  air.rounds_waited() == 2_399
    and air.waiting_sound() is some(before)
    and sound_on_two_paths(pairs) is some(last_waiting)
    and (last_waiting - before).abs() <= 2_000
    and (sound - last_waiting).abs() <= 2_000
}

// Whether two paths or more were timed.
spec fn is_heard(pairs: [Pair; 3]) -> Bool {
  Int(pairs[0] is :timed(_)) + Int(pairs[1] is :timed(_)) + Int(pairs[2] is :timed(_)) >= 2
}

// A round that's heard and rejected never helps two slow paths to be believed, unless it's the last
// of a whole wait in their air. This holds after any history, so it does for any number of rounds.
pub proof fn rejected_rounds_let_no_late_paths_in(
  air: Air,
  rejected: [Pair; 3],
  slow: [Pair; 3],
  shown: Wind,
) {
  require is_heard(rejected) and read_two(air, rejected, slow).0.wind is none
  require solve(slow).wind == shown and solve(slow).paths != [:good, :good, :good]
  require air.last_sound() is some(before) and speed_of_sound(slow, shown) <= before
  require after_reading(air, slow).0.wind is none

  claim read_two(air, rejected, slow).1.wind is none
    or ends_a_wait(air, rejected, speed_of_sound(slow, shown))
}

// Nor does a round that waits for being too fast help any two paths, until the wait is over.
pub proof fn early_paths_get_no_shorter_wait(air: Air, fast: [Pair; 3], next: [Pair; 3]) {
  require sound_on_two_paths(fast) is some(sound)
    and air.last_sound() is some(before)
    and sound > before
  require read_two(air, fast, next).0.wind is none
  require after_reading(air, next).0.wind is none

  claim if sound_on_two_paths(next) is some(sound) {
    read_two(air, fast, next).1.wind is none or ends_a_wait(air, fast, sound)
  }
}

// Only three paths that agree can shorten the wait for three. No other round without a wind changes
// the verdict on them, after any history.
pub proof fn other_rounds_leave_three_paths_alone(air: Air, other: [Pair; 3], three: [Pair; 3]) {
  require solve(other).paths != [:good, :good, :good] and read_two(air, other, three).0.wind is none
  require solve(three).paths == [:good, :good, :good]

  claim read_two(air, other, three).1 == after_reading(air, three).0
}

// Whether a round is on two paths, in air that's within 1 m/s of a steady speed of sound.
spec fn is_in_steady_air(pairs: [Pair; 3], steady: Int) -> Bool {
  sound_on_two_paths(pairs) is some(sound) and (sound - steady).abs() <= 1_000
}

// Whatever came before, two paths in steady air give the wind in their 3,000th round, and in every
// one after it. Sound may wander by 1 m/s each way, and the wind as it likes. It's their 2,401st,
// unless a count was running in faster air.
pub fn two_steady_paths_come_back(air: Air, rounds: [[Pair; 3]], steady: Int) -> Reading {
  spec delay = if air.waiting_sound() is some(latest) and latest > steady + 1_000 { 599 } else { 0 }

  proved require rounds.size >= 2_401 + delay
  proved require every pairs in rounds { is_in_steady_air(pairs, steady) }

  claim result == solve(rounds[rounds.size - 1])

  var next = copy air
  for done in 0..rounds.size - 1 {
    // There's been a wind in this air, or it has the count, or a faster one is being worn down.
    invariant if done == 0 {
      next.waiting_sound() == air.waiting_sound()
    } else if next.last_sound() is some(latest) and (latest - steady).abs() <= 1_000 {
      true
    } else if next.waiting_sound() is some(latest) and (latest - steady).abs() <= 1_000 {
      done <= delay + next.rounds_waited()
    } else {
      next.waiting_sound() is some(latest)
        and latest > steady
        and done <= delay
        and 4 * done <= 2_400 - next.rounds_waited()
    }

    _ = next.read(rounds[done])
  }

  next.read(rounds[rounds.size - 1])
}

// Whether a round is on two paths, and over 2 m/s slower than any in that air, as late ones are.
spec fn is_slower_than(pairs: [Pair; 3], steady: Int) -> Bool {
  sound_on_two_paths(pairs) is some(sound) and sound < steady - 3_000
}

// The rounds in steady air, less 4 for each slower one.
spec fn lead_over_spray(rounds: [[Pair; 3]], steady: Int) -> Int {
  rounds.count(pairs => is_in_steady_air(pairs, steady))
    - 4 * rounds.count(pairs => is_slower_than(pairs, steady))
}

// Whatever came before, spray can't stop the wind for good unless it makes one round in five late.
// There's a wind by the time that the steady rounds lead by 3,000, however the late ones fall, and
// however many rounds come between that couldn't wait.
pub fn spray_only_puts_the_wind_off(air: Air, rounds: [[Pair; 3]], steady: Int) -> Bool {
  proved require every pairs in rounds {
    if sound_on_two_paths(pairs) is not none {
      is_in_steady_air(pairs, steady) or is_slower_than(pairs, steady)
    }
  }

  claim if lead_over_spray(rounds, steady) >= 3_000 { result }

  var next = copy air
  for done, pairs in rounds {
    // Up to 599 rounds go on wearing down a count that was running in faster air.
    spec lead = lead_over_spray(rounds[..done], steady)

    invariant if next.waiting_sound() is some(latest) and (latest - steady).abs() <= 1_000 {
      lead <= 599 + next.rounds_waited()
    } else if next.waiting_sound() is some(latest) and latest > steady {
      lead <= 599 and 4 * lead <= 2_400 - next.rounds_waited()
    } else {
      lead <= 599
    }

    if next.read(pairs).wind is not none { return true }
  }

  false
}

// The wind along a path of 200 mm.
spec fn along(transit: Transit) -> Int {
  (200_000_000_000 / transit.out - 200_000_000_000 / transit.back) / 2
}

// Three paths that agree give a wind, unless their winds are out of balance by over 3 m/s.
pub proof fn three_clear_paths_give_a_wind(a: Transit, b: Transit, c: Transit) {
  require agree(a, b), agree(b, c), agree(a, c)

  claim (solve([:timed(a), :timed(b), :timed(c)]).wind is not none)
    == (-3_000 <= along(a) + along(b) + along(c) <= 3_000)
}

pub proof fn two_blocked_paths_give_no_wind(other: Pair) {
  claim solve([other, :blocked, :blocked]).wind is none
  claim solve([:blocked, other, :blocked]).wind is none
  claim solve([:blocked, :blocked, other]).wind is none
}

// However the gaps fall, no gust is stronger than the strongest wind that was recorded.
pub fn report_after(runway: Bearing, rounds: [Wind?], limit: Speed) -> Report {
  require every round in rounds {
    if round is some(accepted) { compass.speed(accepted) <= limit }
  }

  claim if succeeds { result.gust <= limit and result.crosswind_gust <= limit }

  var summary = Summary.new(runway)
  for round in rounds {
    invariant summary.is_within(limit)

    summary.record(round)
  }

  summary.report()
}

// A summary never covers for a round that had no wind.
pub fn report_after_a_gap(edit summary: Summary) -> Report {
  claim fails

  summary.record(none)
  summary.report()
}

// Whether these are the 12 rounds up to and including one. Before the first there was no wind.
spec fn ends_at(seconds: Recent, rounds: [Wind?], last: Int) -> Bool {
  every at in 0..12 {
    seconds[at] == if last - 11 + at < 0 { none } else { rounds[last - 11 + at] }
  }
}

// Whether 3 seconds had a mean crosswind and tailwind that an aircraft can take.
spec fn can_land_in(seconds: Recent, runway: Heading, limits: Limits) -> Bool {
  is_allowed(mean_crosswind(seconds, runway).abs(), limits.crosswind)
    and is_allowed(mean_tailwind(seconds, runway), limits.tailwind)
}

// What staff say about the runway in use. In the laws below, they may give an order before each
// round, and another before the briefing.
pub type Order = nothing | use_runway(Int) | use_no_runway

fn follow(edit beach: Airfield, order: Order?) {
  match order else :nothing {
    :nothing => {}
    // The laws hold after a refusal too.
    :use_runway(heading) => beach.use_runway(heading) catch _ {}
    :use_no_runway => beach.use_no_runway()
  }
}

// Take any 3 seconds that ended in the last 10 minutes, and count for a gust. The runway that's
// advised was within the aircraft's limits in them, whatever came before or since, and whichever
// runway is in use.
pub fn briefing_after(
  headings: Runways,
  mark: Bearing,
  rounds: [Wind?],
  orders: [Order],
  limits: Limits,
  seconds: Recent,
  last: Size,
) -> Briefing {
  proved require rounds.size - 2_400 <= last < rounds.size and ends_at(seconds, rounds, last)
  proved require seconds.count(round => round is not none) >= 6

  claim if succeeds and result.advised is some(heading) {
    can_land_in(seconds, as_the_head_sees(heading, mark), limits)
  }

  var beach = Airfield.new(headings, mark)
  for done, round in rounds {
    invariant ends_at(beach.last_rounds(), rounds, done - 1)
    invariant if done > last { beach.remembers(seconds, done - last) }

    follow(edit beach, orders.get(done))
    beach.record(round)
    prove if done == last { identical(beach.last_rounds(), seconds) }
  }

  follow(edit beach, orders.get(rounds.size))
  beach.briefing(limits)
}

// A briefing is unavailable just when the report for any runway is, and for the same reason.
pub fn refusals_after(
  headings: Runways,
  mark: Bearing,
  runway: Bearing,
  rounds: [Wind?],
  orders: [Order],
  limits: Limits,
) -> (Unavailable?, Unavailable?) {
  claim result.0 == result.1

  var beach = Airfield.new(headings, mark), tower = Summary.new(runway)
  for done, round in rounds {
    invariant beach.own_summary().counts_like(tower)

    follow(edit beach, orders.get(done))
    beach.record(round)
    tower.record(round)
  }

  follow(edit beach, orders.get(rounds.size))
  proof like_counts_refuse_alike(beach.own_summary(), tower)
  var no_briefing: Unavailable? = none, no_report: Unavailable? = none
  _ = beach.briefing(limits) catch reason { no_briefing = reason }
  _ = tower.report() catch reason { no_report = reason }
  (no_briefing, no_report)
}

// The rounds with no wind since the start of the gust's period, which reaches back to a multiple of
// 20 rounds, and any that are still to come of the first 2,400.
spec fn missed_in(rounds: [Wind?]) -> Int {
  start = max(rounds.size - 2_400, 0) / 20 * 20
  rounds[start..].count(round => round is none) + max(2_400 - rounds.size, 0)
}

// A report and a briefing say just how many rounds were missed.
pub fn missed_after(
  headings: Runways,
  mark: Bearing,
  runway: Bearing,
  rounds: [Wind?],
  orders: [Order],
  limits: Limits,
) -> (Report, Briefing) {
  claim if succeeds {
    result.0.missed == missed_in(rounds) and result.1.missed == missed_in(rounds)
  }

  // So nobody is told that more of the last 10 minutes was measured than really was.
  claim if succeeds {
    2_400 - result.1.missed
      <= rounds[max(rounds.size - 2_400, 0)..].count(round => round is not none)
  }

  var beach = Airfield.new(headings, mark), tower = Summary.new(runway)
  for done, round in rounds {
    invariant tower.has_counted(rounds, done) and beach.own_summary().has_counted(rounds, done)

    follow(edit beach, orders.get(done))
    beach.record(round)
    tower.record(round)
  }

  follow(edit beach, orders.get(rounds.size))
  spec recent = max(rounds.size - 2_400, 0)
  proof winds_add_up(rounds, recent, rounds.size)
  proof winds_add_up(rounds, recent / 20 * 20, recent)
  (tower.report(), beach.briefing(limits))
}

// However the gaps fall, no span makes a lull that's below every wind that was recorded.
pub fn lull_after(
  headings: Runways,
  mark: Bearing,
  rounds: [Wind?],
  orders: [Order],
  limits: Limits,
  least: Speed,
) -> Briefing {
  proved require no_wind_is_below(rounds, least)

  claim if succeeds { result.lull >= min(least, result.speed) }

  var beach = Airfield.new(headings, mark)
  for done, round in rounds {
    invariant beach.has_no_lull_below(least)

    follow(edit beach, orders.get(done))
    beach.record(round)
  }

  follow(edit beach, orders.get(rounds.size))
  beach.briefing(limits)
}

// Nor does one make a tailwind that's above all of theirs.
pub fn tailwind_after(
  headings: Runways,
  mark: Bearing,
  rounds: [Wind?],
  orders: [Order],
  limits: Limits,
  at: Size,
  most: Speed,
) -> RunwayWind {
  proved require at < headings.size
    and no_tailwind_is_above(rounds, as_the_head_sees(headings[at], mark), most)

  claim if succeeds { result.tailwind_gust <= max(most, -result.headwind) }

  var beach = Airfield.new(headings, mark)
  for done, round in rounds {
    invariant beach.has_runways(headings, mark) and beach.has_no_tailwind_above(at, most)

    follow(edit beach, orders.get(done))
    beach.record(round)
  }

  follow(edit beach, orders.get(rounds.size))
  beach.briefing(limits).runways[at]
}

// The rest follow a pulse from the head to a report.

spec fn if_good(pair: Pair, state: PathState) -> Pair {
  if state is :good { pair } else { :blocked }
}

// The wind that a round would have had if the paths that it didn't call good had been blocked.
spec fn accepted_wind(pairs: [Pair; 3], paths: [PathState; 3]) -> Wind? {
  solve([
    if_good(pairs[0], paths[0]),
    if_good(pairs[1], paths[1]),
    if_good(pairs[2], paths[2]),
  ]).wind
}

// Whether a path skipped a wave, while another in the same air was on time.
spec fn is_seen_to_skip(pair: Pair, truth: Transit, witness: Pair) -> Bool {
  pair is :timed(timed)
    and skipped_a_wave(timed, truth)
    and witness is :timed(on_time)
    and agree(on_time, truth)
}

// Whatever the head answers, a pulse that skipped a wave is rejected, and no rejected pulse is in
// the wind.
pub fn measure_a_round(edit sensor: Sensor) -> Reading {
  claim every path in 0..3 {
    every witness in 0..3 {
      every truth: Transit {
        if is_seen_to_skip(sensor.pairs()[path], truth, sensor.pairs()[witness]) {
          result.paths[path] is :late
        }
      }
    }
  } by {
    if is_seen_to_skip(sensor.pairs()[path], truth, sensor.pairs()[witness]) {
      late_paths_are_caught(sensor.pairs(), path, truth, witness)
    }
  }

  claim result.wind == accepted_wind(sensor.pairs(), result.paths)

  reading = sensor.measure()
  spec pairs = sensor.pairs()
  spec paths = solve(pairs).paths
  proof rejected_pulses_change_nothing(pairs, [
    if_good(pairs[0], paths[0]),
    if_good(pairs[1], paths[1]),
    if_good(pairs[2], paths[2]),
  ])
  reading
}

// Whether the accepted pulses of every round so far showed a wind within a limit.
spec fn accepted_winds_are_within(limit: Speed) -> Bool {
  every Sensor.measure(sensor) returned reading {
    if accepted_wind(sensor.pairs(), reading.paths) is some(accepted) {
      compass.speed(accepted) <= limit
    }
  }
}

// So no part of a report is stronger than the accepted pulses showed, whatever the rejected ones
// did.
pub fn report_from_the_head(
  calibrated: Calibration,
  runway: Bearing,
  rounds: Size,
  limit: Speed,
) -> Report {
  claim if succeeds and accepted_winds_are_within(limit) {
    result.speed <= result.gust <= limit
      and result.crosswind.abs() <= result.crosswind_gust <= limit
  }

  var sensor = Sensor.new(calibrated), summary = Summary.new(runway)
  for _ in 0..rounds {
    invariant if accepted_winds_are_within(limit) { summary.is_within(limit) }

    summary.record(measure_a_round(edit sensor).wind)
  }

  summary.report()
}
