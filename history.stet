// Keeps the extremes of the last 10 minutes' spans, in the same blocks of 5 seconds as a summary.

must not panic

import ./arc { Directions, no_directions }
import ./compass { Speed, max_speed }
import ./summary { block_rounds, gust_blocks, mean_blocks }

pub const max_runways = 8

pub type RunwayIndex = Int where 0 <= it < max_runways

// The extremes of some spans. The defaults are those of no spans at all.
pub data Extremes {
  lull: Speed = max_speed,
  directions: Directions = no_directions,
  // The strongest on each runway.
  crosswinds: [u32; max_runways] = [0; max_runways],
  tailwinds: [u32; max_runways] = [0; max_runways],
}

// Whether these have at least as low a lull as others, and as strong a wind on every runway.
pub spec fn Extremes.covers(self, other: Extremes) -> Bool {
  @lull <= other.lull and every at in 0..max_runways {
    @crosswinds[at] >= other.crosswinds[at] and @tailwinds[at] >= other.tailwinds[at]
  }
}

fn Extremes.add(edit self, other: Extremes) {
  claim @covers(old self) and @covers(other)
  claim @lull == min(old @lull, other.lull)
  claim every at in 0..max_runways {
    @tailwinds[at] == max((old self).tailwinds[at], other.tailwinds[at])
  }

  @lull = min(@lull, other.lull)
  @directions = @directions.union(other.directions)
  for at in 0..max_runways {
    @crosswinds[at] = max(@crosswinds[at], other.crosswinds[at])
    @tailwinds[at] = max(@tailwinds[at], other.tailwinds[at])
  }
}

// The gust's period is its finished blocks, and the one that's being filled.
const ring_blocks = gust_blocks + 1
const ring_rounds = ring_blocks * block_rounds

// `round` is where in the ring the next round falls.
pub type History { blocks: [Extremes; ring_blocks], round: Int } where 0 <= round < ring_rounds

// The block that a round fell in. The latest round has an age of 1.
pub spec fn History.block_at(self, age: Int) -> Extremes {
  @blocks[(@round - age).floor_mod(ring_rounds) / block_rounds]
}

pub spec fn History.has_no_lull_below(self, least: Speed) -> Bool {
  every block in @blocks { block.lull >= least }
}

pub spec fn History.has_no_tailwind_above(self, at: RunwayIndex, most: Speed) -> Bool {
  every block in @blocks { block.tailwinds[at] <= most }
}

// Whether a lull and some tailwinds go no further than those that are remembered.
pub spec fn History.accounts_for(self, extremes: Extremes) -> Bool {
  (every least: Speed {
    if @has_no_lull_below(least) { extremes.lull >= least }
  })
    and every at: RunwayIndex {
      every most: Speed {
        if @has_no_tailwind_above(at, most) { extremes.tailwinds[at] <= most }
      }
    }
}

pub fn History.new() -> History { History { blocks: [Extremes {}; ring_blocks], round: 0 } }

// Adds the span that ends in this round, and moves on to the next round.
pub fn History.record(edit self, span: Extremes) {
  claim @block_at(1).covers(span)
  claim every age in 1..2_400 { @block_at(age + 1).covers((old self).block_at(age)) }
  claim every least: Speed {
    if (old self).has_no_lull_below(least) and span.lull >= least { @has_no_lull_below(least) }
  }

  claim every at: RunwayIndex {
    every most: Speed {
      if (old self).has_no_tailwind_above(at, most) and span.tailwinds[at] <= most {
        @has_no_tailwind_above(at, most)
      }
    }
  }

  @blocks[@current()].add(span)
  @round = (@round + 1) % ring_rounds
  if @round % block_rounds == 0 { @blocks[@current()] = Extremes {} }
}

fn History.current(self) -> Int { @round / block_rounds }

pub fn History.over_gust_period(self) -> Extremes {
  claim every age in 1..=2_400 { result.covers(@block_at(age)) }
  claim @accounts_for(result)

  var all = Extremes {}
  for block in @blocks { all.add(block) }

  all
}

pub fn History.over_mean_period(self) -> Extremes {
  var all = Extremes {}
  for age in 0..=mean_blocks {
    all.add(@blocks[(@current() + ring_blocks - age) % ring_blocks])
  }

  all
}
