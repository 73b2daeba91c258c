// Lemmas about a history's counts.

part of history

pub proof fn counts_decide_the_refusal<Kept: Peaks>(history: History<Kept>, rounds: [Wind?]) {
  require history.has_counted(rounds, rounds.size)

  claim history.refusal() == refusal_for(rounds)

  latest_blocks_add_up(history, rounds, mean_blocks + 1)
}

proof fn latest_blocks_add_up<Kept: Peaks>(history: History<Kept>, rounds: [Wind?], blocks: Int) {
  require history.has_counted(rounds, rounds.size), 1 <= blocks <= ring_blocks

  spec start = rounds.size - history.filled - 20 * (blocks - 1)

  claim history.readings_in_latest(blocks)
    == winds_before(rounds, rounds.size) - winds_before(rounds, start)

  if blocks > 1 { latest_blocks_add_up(history, rounds, blocks - 1) }
}
