// Laws about the remembered speed of sound: which changes in the air are believed at once.

part of proved

// Reads two rounds in a row, after any history.
fn read_two(air: Air, first: [Pair; 3], second: [Pair; 3]) -> (Reading, Reading) {
  var next = copy air
  (next.read(first), next.read(second))
}

// From -18 °C up, and in a wind of up to 20 m/s, sound may change by 3 m/s, or about 5 °C, at once.
pub proof fn a_sudden_change_is_believed(
  air: Air,
  first: [Pair; 3],
  second: [Pair; 3],
  before: Wind,
  after: Wind,
) {
  require read_two(air, first, second).0.wind == before
  require solve(second).wind == after and compass.speed(after) <= 20_000
  require 320_000 <= speed_of_sound(first, before) <= 372_000
  require (speed_of_sound(second, after) - speed_of_sound(first, before)).abs() <= 3_000

  claim read_two(air, first, second).1 == solve(second)
}

// Three good paths are believed if sound is no more than 6 m/s, or about 10 °C, slower than in the
// last wind, whatever came between. That's from -18 °C up, and in a wind of up to 20 m/s.
pub proof fn three_paths_outlast_a_squall(air: Air, pairs: [Pair; 3], shown: Wind) {
  require solve(pairs) == Reading { wind: shown, paths: [:good, :good, :good] }
  require compass.speed(shown) <= 20_000
  require air.last_sound() is some(before)
    and 320_000 <= before
    and before - 6_000 <= speed_of_sound(pairs, shown) <= 375_000

  claim after_reading(air, pairs).0 == solve(pairs)
}

// One wind ends all allowances for a blackout. Two paths are then refused if sound jumps by over
// 6.1 m/s, which is about 10 °C.
pub proof fn a_jump_is_refused(
  air: Air,
  first: [Pair; 3],
  second: [Pair; 3],
  before: Wind,
  after: Wind,
) {
  require read_two(air, first, second).0.wind == before
  require solve(second).wind == after and solve(second).paths != [:good, :good, :good]

  claim if (speed_of_sound(second, after) - speed_of_sound(first, before)).abs() > 6_100 {
    read_two(air, first, second).1.wind is none
  }
}

// Right after a wind, two paths are judged just as by a sensor that has heard no other round. So
// nothing that the air or the paths did earlier gives them more room, or less.
pub proof fn two_paths_are_judged_from_the_last_wind(
  air: Air,
  first: [Pair; 3],
  second: [Pair; 3],
) {
  require read_two(air, first, second).0.wind is not none
  require solve(second).paths != [:good, :good, :good]

  claim read_two(air, first, second).1 == read_two(Air.new(), first, second).1
}

// Only three paths that agree can shorten the wait for three. No other round without a wind changes
// the verdict on them, after any history.
pub proof fn other_rounds_leave_three_paths_alone(air: Air, other: [Pair; 3], three: [Pair; 3]) {
  require solve(other).paths != [:good, :good, :good] and read_two(air, other, three).0.wind is none
  require solve(three).paths == [:good, :good, :good]

  claim read_two(air, other, three).1 == after_reading(air, three).0
}

// Beside two paths that agree, a third that's over 1% slower than the faster of them is called
// late, and does no more harm than a blocked one. That's to this round or any later one, and
// however little or much it's late.
pub proof fn a_slow_path_counts_as_blocked(
  air: Air,
  pairs: [Pair; 3],
  without: [Pair; 3],
  slow: Int,
) {
  require 0 <= slow < 3
  require pairs[(slow + 1) % 3] is :timed(a)
    and pairs[(slow + 2) % 3] is :timed(b)
    and pairs[slow] is :timed(third)
    and agree(a, b)
    and (is_behind(third, a) or is_behind(third, b))
  require every path in 0..3 {
    without[path] == if path == slow { :blocked } else { pairs[path] }
  }

  spec heard = after_reading(air, pairs)
  spec unheard = after_reading(air, without)

  claim solve(pairs).wind is not none and solve(pairs).wind == solve(without).wind
  claim heard.0.wind == unheard.0.wind and heard.1 == unheard.1
  claim every path in 0..3 {
    heard.0.paths[path] == if path == slow { :late } else { unheard.0.paths[path] }
  }
}

// Swapping still reverses the wind once the remembered speed of sound has had its say.
pub fn swapping_reverses_a_reading(
  air: Air,
  pairs: [Pair; 3],
  swapped: [Pair; 3],
) -> (Reading, Reading) {
  proved require every path in 0..3 { is_swap_of(swapped[path], pairs[path]) }

  claim is_reverse_of(result.1, result.0)

  proof swapping_reverses_the_wind(pairs, swapped)
  var first = copy air, second = copy air
  (first.read(pairs), second.read(swapped))
}
