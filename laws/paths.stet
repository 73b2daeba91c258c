// Laws about one round: which paths `solve` trusts, and the wind that it gets from them.

part of proved

// Whether two paths are in the same air: the products of their times are within 1%.
spec fn agree(a: Transit, b: Transit) -> Bool {
  a.out * a.back * 100 <= b.out * b.back * 101 and b.out * b.back * 100 <= a.out * a.back * 101
}

// Whether the product of a path's times is over 1% above another's.
spec fn is_behind(a: Transit, b: Transit) -> Bool { a.out * a.back * 100 > b.out * b.back * 101 }

// The wind along a path of 200 mm.
spec fn along(transit: Transit) -> Int {
  (200_000_000_000 / transit.out - 200_000_000_000 / transit.back) / 2
}

// Three paths that agree give a wind, unless their winds are out of balance by over 3 m/s.
pub proof fn three_clear_paths_give_a_wind(a: Transit, b: Transit, c: Transit) {
  require agree(a, b), agree(b, c), agree(a, c)

  claim (solve([:timed(a), :timed(b), :timed(c)]).wind is not none)
    == (-3_000 <= along(a) + along(b) + along(c) <= 3_000)
}

// Two paths that agree give a wind, whichever one is blocked.
pub proof fn one_blocked_path_is_left_out(a: Transit, b: Transit) {
  require agree(a, b)

  claim solve([:blocked, :timed(a), :timed(b)]).wind is not none
  claim solve([:timed(a), :blocked, :timed(b)]).wind is not none
  claim solve([:timed(a), :timed(b), :blocked]).wind is not none
}

pub proof fn two_blocked_paths_give_no_wind(other: Pair) {
  claim solve([other, :blocked, :blocked]).wind is none
  claim solve([:blocked, other, :blocked]).wind is none
  claim solve([:blocked, :blocked, other]).wind is none
}

// Slower paths never outvote the fastest, even if it's early.
pub proof fn a_lone_fast_path_leaves_no_wind(pairs: [Pair; 3], fast: Int) {
  require 0 <= fast < 3
  require pairs[fast] is :timed(fastest) and every path in 0..3 {
    if path != fast and pairs[path] is :timed(other) { is_behind(other, fastest) }
  }

  claim solve(pairs).wind is none
}

// Whether at least one pulse was timed a wave or more after it really came.
spec fn skipped_a_wave(timed: Transit, truth: Transit) -> Bool {
  timed.out >= truth.out
    and timed.back >= truth.back
    and (timed.out >= truth.out + 25_000 or timed.back >= truth.back + 25_000)
}

// One path that's on time is enough to expose a late one, whatever the third does.
pub proof fn late_paths_are_caught(pairs: [Pair; 3], path: Int, truth: Transit, witness: Int) {
  require 0 <= path < 3, 0 <= witness < 3
  require pairs[path] is :timed(timed) and skipped_a_wave(timed, truth)
  require pairs[witness] is :timed(on_time) and agree(on_time, truth)

  claim solve(pairs).paths[path] is :late

  if pairs[path] is :timed(timed) { a_wave_adds_slowness(timed, truth) }
}

// A wave is at least a 36th of any travel time.
proof fn a_wave_adds_slowness(timed: Transit, truth: Transit) {
  require skipped_a_wave(timed, truth)

  claim timed.out * timed.back * 36 >= truth.out * truth.back * 37
}

// The wind is just what it would be if the rejected paths had never been heard.
pub proof fn rejected_pulses_change_nothing(pairs: [Pair; 3], kept: [Pair; 3]) {
  require every path in 0..3 {
    kept[path] == if solve(pairs).paths[path] is :good { pairs[path] } else { :blocked }
  }

  claim solve(kept).wind == solve(pairs).wind
}

spec fn is_swap_of(swapped: Pair, pair: Pair) -> Bool {
  if pair is :timed(before) {
    swapped is :timed(after) and after.out == before.back and after.back == before.out
  } else {
    swapped == pair
  }
}

spec fn is_reverse_of(reversed: Reading, reading: Reading) -> Bool {
  reversed.paths == reading.paths
    and if reading.wind is some(before) {
      reversed.wind is some(after) and after.east == -before.east and after.north == -before.north
    } else {
      reversed.wind is none
    }
}

// Swapping every pair's travel times reverses the wind exactly, and changes no verdict on a path.
pub proof fn swapping_reverses_the_wind(pairs: [Pair; 3], swapped: [Pair; 3]) {
  require every path in 0..3 { is_swap_of(swapped[path], pairs[path]) }

  claim is_reverse_of(solve(swapped), solve(pairs))
}

// Each direction has its own delay, so it's the travel times that swap, and not the arrival times.
pub proof fn delays_keep_the_swap(delays: Delays, heard: Heard, swapped: Heard) {
  require heard is :both(out, back)
    and swapped is :both(new_out, new_back)
    and new_out - delays.out == back - delays.back
    and new_back - delays.back == out - delays.out

  claim is_swap_of(remove_delays(delays, swapped), remove_delays(delays, heard))
}
