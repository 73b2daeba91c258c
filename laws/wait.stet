// Laws about the wait of two paths whose speed of sound has changed too much.

part of proved

// The speed of sound that a round shows, if just two of its paths agree and some air has that
// speed.
spec fn sound_on_two_paths(pairs: [Pair; 3]) -> Int? {
  sound = speed_of_sound(pairs, try solve(pairs).wind)
  has_three_paths = solve(pairs).paths == [:good, :good, :good]
  if not has_three_paths and 300_000 <= sound <= 375_000 { sound } else { none }
}

// A wind ends the count. A round that waits adds to it, if its speed of sound is within 2 m/s of
// the latest one's. A slower one takes 4 off a count that's over 4, and any other starts a new one.
// Rounds that don't wait leave it alone.
pub proof fn waiting_rounds_are_counted(air: Air, pairs: [Pair; 3]) {
  spec next = after_reading(air, pairs).1

  claim if after_reading(air, pairs).0.wind is not none {
    next.rounds_waited() == 0 and next.waiting_sound() is none
  } else if sound_on_two_paths(pairs) is some(sound) {
    next.waiting_sound() is some(latest)
      and if air.waiting_sound() is some(before) and (sound - before).abs() <= 2_000 {
        next.rounds_waited() == air.rounds_waited() + 1 and latest == sound
      } else if air.waiting_sound() is some(before) and sound < before and air.rounds_waited() > 4 {
        next.rounds_waited() == air.rounds_waited() - 4 and latest == before
      } else {
        next.rounds_waited() == 1 and latest == sound
      }
  } else {
    next.rounds_waited() == air.rounds_waited() and next.waiting_sound() == air.waiting_sound()
  }
}

// Whether a round is the 2,400th to wait, with a speed of sound within 2 m/s of this one.
spec fn ends_a_wait(air: Air, pairs: [Pair; 3], sound: Int) -> Bool {
  air.rounds_waited() == 2_399
    and air.waiting_sound() is some(before)
    and sound_on_two_paths(pairs) is some(last_waiting)
    and (last_waiting - before).abs() <= 2_000
    and (sound - last_waiting).abs() <= 2_000
}

// Whether two paths or more were timed.
spec fn is_heard(pairs: [Pair; 3]) -> Bool {
  Int(pairs[0] is :timed(_)) + Int(pairs[1] is :timed(_)) + Int(pairs[2] is :timed(_)) >= 2
}

// A round that's heard and rejected never helps two slow paths to be believed, unless it's the last
// of a whole wait in their air. This holds after any history, so it does for any number of rounds.
pub proof fn rejected_rounds_let_no_late_paths_in(
  air: Air,
  rejected: [Pair; 3],
  slow: [Pair; 3],
  shown: Wind,
) {
  require is_heard(rejected) and read_two(air, rejected, slow).0.wind is none
  require solve(slow).wind == shown and solve(slow).paths != [:good, :good, :good]
  require air.last_sound() is some(before) and speed_of_sound(slow, shown) <= before
  require after_reading(air, slow).0.wind is none

  claim read_two(air, rejected, slow).1.wind is none
    or ends_a_wait(air, rejected, speed_of_sound(slow, shown))
}

// Nor does a round that waits for being too fast help any two paths, until the wait is over.
pub proof fn early_paths_get_no_shorter_wait(air: Air, fast: [Pair; 3], next: [Pair; 3]) {
  require sound_on_two_paths(fast) is some(sound)
    and air.last_sound() is some(before)
    and sound > before
  require read_two(air, fast, next).0.wind is none
  require after_reading(air, next).0.wind is none

  claim if sound_on_two_paths(next) is some(sound) {
    read_two(air, fast, next).1.wind is none or ends_a_wait(air, fast, sound)
  }
}

// Whether a round is on two paths, in air that's within 1 m/s of a steady speed of sound.
spec fn is_in_steady_air(pairs: [Pair; 3], steady: Int) -> Bool {
  sound_on_two_paths(pairs) is some(sound) and (sound - steady).abs() <= 1_000
}

// The most rounds that can go on wearing down a count that was running in faster air. A full count
// is 2,400, and each round takes 4 off until 4 are left, so this is 599. The next round is the
// first of a new count of 2,400, and the wind comes in the one after those, which is the 3,000th.
const wearing_down = (2_400 - 4) / 4

// Whatever came before, two paths in steady air give the wind in their 3,000th round, and in every
// one after it. Sound may wander by 1 m/s each way, and the wind as it likes. It's their 2,401st,
// unless a count was running in faster air.
pub fn two_steady_paths_come_back(air: Air, rounds: [[Pair; 3]], steady: Int) -> Reading {
  spec delay = if air.waiting_sound() is some(latest) and latest > steady + 1_000 {
    wearing_down
  } else {
    0
  }

  proved require rounds.size >= 2_401 + delay
  proved require every pairs in rounds { is_in_steady_air(pairs, steady) }

  claim result == solve(rounds[rounds.size - 1])

  var next = copy air
  for done in 0..rounds.size - 1 {
    // There's been a wind in this air, or it has the count, or a faster one is being worn down.
    invariant if done == 0 {
      next.waiting_sound() == air.waiting_sound()
    } else if next.last_sound() is some(latest) and (latest - steady).abs() <= 1_000 {
      true
    } else if next.waiting_sound() is some(latest) and (latest - steady).abs() <= 1_000 {
      done <= delay + next.rounds_waited()
    } else {
      next.waiting_sound() is some(latest)
        and latest > steady
        and done <= delay
        and 4 * done <= 2_400 - next.rounds_waited()
    }

    _ = next.read(rounds[done])
  }

  next.read(rounds[rounds.size - 1])
}

// Whether a round is on two paths, and over 2 m/s slower than any in that air, as late ones are.
spec fn is_slower_than(pairs: [Pair; 3], steady: Int) -> Bool {
  sound_on_two_paths(pairs) is some(sound) and sound < steady - 3_000
}

// The rounds in steady air, less 4 for each slower one.
spec fn lead_over_spray(rounds: [[Pair; 3]], steady: Int) -> Int {
  rounds.count(pairs => is_in_steady_air(pairs, steady))
    - 4 * rounds.count(pairs => is_slower_than(pairs, steady))
}

// Whatever came before, spray can't stop the wind for good unless it makes one round in five late.
// There's a wind by the time that the steady rounds lead by 3,000, however the late ones fall, and
// however many rounds come between that couldn't wait.
pub fn spray_only_puts_the_wind_off(air: Air, rounds: [[Pair; 3]], steady: Int) -> Bool {
  proved require every pairs in rounds {
    if sound_on_two_paths(pairs) is not none {
      is_in_steady_air(pairs, steady) or is_slower_than(pairs, steady)
    }
  }

  claim if lead_over_spray(rounds, steady) >= 3_000 { result }

  var next = copy air
  for done, pairs in rounds {
    spec lead = lead_over_spray(rounds[..done], steady)

    invariant if next.waiting_sound() is some(latest) and (latest - steady).abs() <= 1_000 {
      lead <= wearing_down + next.rounds_waited()
    } else if next.waiting_sound() is some(latest) and latest > steady {
      lead <= wearing_down and 4 * lead <= 2_400 - next.rounds_waited()
    } else {
      lead <= wearing_down
    }

    if next.read(pairs).wind is not none { return true }
  }

  false
}
