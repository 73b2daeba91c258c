// What an airfield keeps of its spans.

must not panic

import ./arc { Directions, no_directions }
import ./compass { Speed, max_speed }
import ./history { Peaks }

pub const max_runways = 8

pub type RunwayIndex = Int where 0 <= it < max_runways

// The defaults are the extremes of no spans at all.
pub data Extremes {
  gust: Speed = 0,
  lull: Speed = max_speed,
  directions: Directions = no_directions,
  // The strongest on each runway.
  crosswinds: [u32; max_runways] = [0; max_runways],
  tailwinds: [u32; max_runways] = [0; max_runways],
}

pub Extremes is Peaks {
  empty = Extremes {}

  fn add(edit self, other: Extremes) {
    claim @covers(old self) and @covers(other)
    claim @lull == min(old @lull, other.lull)
    claim every at in 0..max_runways {
      @tailwinds[at] == max((old self).tailwinds[at], other.tailwinds[at])
    }

    @gust = max(@gust, other.gust)
    @lull = min(@lull, other.lull)
    @directions = @directions.union(other.directions)
    for at in 0..max_runways {
      @crosswinds[at] = max(@crosswinds[at], other.crosswinds[at])
      @tailwinds[at] = max(@tailwinds[at], other.tailwinds[at])
    }
  }

  spec fn covers(self, other: Extremes) -> Bool {
    @gust >= other.gust and @lull <= other.lull and every at in 0..max_runways {
      @crosswinds[at] >= other.crosswinds[at] and @tailwinds[at] >= other.tailwinds[at]
    }
  }
}

// For claims, these cover all extremes but those with a lower lull.
pub fn lull_bound(least: Speed) -> Extremes { Extremes { ..widest, lull: least } }

// These cover all but those with a stronger tailwind on one runway.
pub fn tailwind_bound(at: RunwayIndex, most: Speed) -> Extremes {
  var bound = widest
  bound.tailwinds[at] = u32(most)
  bound
}

const widest = Extremes {
  gust: max_speed,
  lull: 0,
  crosswinds: [u32.max_value(); max_runways],
  tailwinds: [u32.max_value(); max_runways],
}
