// The last 10 minutes of wind, in a ring of blocks of 5 seconds. Time is counted in rounds.
//
// The periods are aviation's usual ones: a mean over 2 minutes, and the strongest 3 seconds of the
// last 10 minutes. Each is some finished blocks, and the one that's being filled.

must not panic

part proofs/history

import ./compass { Speed }
import ./span { Sample }
import ./vectors { a_mean_is_within, is_sum_within, sums_add }
import ./wind { Wind }

pub const rounds_per_second = 4

const block_rounds = 5 * rounds_per_second
const mean_blocks = 2 * 60 / 5
const gust_blocks = 10 * 60 / 5

const ring_blocks = gust_blocks + 1

type Slot = Int where 0 <= it < ring_blocks

// A mean needs a wind from half of its rounds, or a few readings could stand for the whole period.
const min_mean_readings = mean_blocks * block_rounds / 2

pub type Unavailable =
  | no_reading        // The latest round gave no wind.
  | too_few_readings  // Less than a minute of the last two had a wind.

Unavailable is Shown {
  fn text(self) -> Text {
    match self {
      :no_reading => "wind unavailable: the latest round gave no wind"
      :too_few_readings => "wind unavailable: too few readings in the last 2 minutes"
    }
  }
}

// What's kept of some spans: the gusts for a summary, and more for an airfield.
pub trait Peaks: Plain {
  // Those of no spans at all.
  const empty: Self

  add(edit self, other: Self)

  // Whether these go at least as far as others, in every way.
  spec covers(self, other: Self) -> Bool
}

// The sums are over the rounds that had a wind, which `readings` counts.
type Sums { readings: u8 = 0, speed: i32 = 0, east: i32 = 0, north: i32 = 0 }
  where readings <= block_rounds,
    0 <= speed <= 360_000 * Int(readings),
    -250_000 * Int(readings) <= east <= 250_000 * Int(readings),
    -250_000 * Int(readings) <= north <= 250_000 * Int(readings)

// A span belongs to the block in which it ends.
type Block<Kept: Peaks> { sums: Sums, peaks: Kept }

fn Block.new() -> Block<Kept> { Block { sums: Sums {}, peaks: Kept.empty } }

pub type History<Kept: Peaks> {
  blocks: [Block<Kept>; ring_blocks],
  // The block that's being filled, and how many rounds it has.
  current: Slot,
  filled: Int,
  // Whether there have been 10 minutes of rounds yet.
  is_full: Bool,
  // Whether the latest round had a wind.
  has_wind: Bool,
} where 0 <= filled < block_rounds
  claim @blocks[@current].sums.readings <= @filled

// The mean speed ignores direction, so it can be more than the mean vector's.
pub data Means { speed: Int, vector: Wind }

pub fn History.new() -> History<Kept> {
  claim every limit: Speed { result.has_no_wind_above(limit) }
  claim every bound: Kept { result.is_covered_by(bound) }
  claim every rounds: List<Wind?> { result.has_counted(rounds, 0) }

  History {
    blocks: [Block.new(); ring_blocks],
    current: 0,
    filled: 0,
    is_full: false,
    has_wind: false,
  }
}

// Adds a round and the peaks of any span that ends in it, and moves on to the next round.
pub fn History.record(edit self, sample: Sample, peaks: Kept) {
  claim @has_wind == (sample.round() is not none)
  claim @peaks_at(1).covers(peaks)
  claim every age in 1..2_400 { @peaks_at(age + 1).covers((old self).peaks_at(age)) }
  claim every bound: Kept {
    if (old self).is_covered_by(bound) and bound.covers(peaks) { @is_covered_by(bound) }
  }

  claim every limit: Speed {
    if (old self).has_no_wind_above(limit) and sample.speed <= limit { @has_no_wind_above(limit) }
  }

  claim every rounds: List<Wind?> {
    every done in 0..rounds.size {
      if (old self).has_counted(rounds, done) and rounds[done] == sample.round() {
        @has_counted(rounds, done + 1)
      }
    }
  }

  @has_wind = sample.readings > 0
  edit block = @blocks[@current]
  block.sums = block.sums.plus(sample)
  block.peaks.add(peaks)

  @filled = (@filled + 1) % block_rounds
  if @filled == 0 {
    // The oldest block makes way for a new one.
    @current = (@current + 1) % ring_blocks
    @blocks[@current] = Block.new()
    if @current == gust_blocks { @is_full = true }
  }
}

fn Sums.plus(self, sample: Sample) -> Sums {
  require @readings < block_rounds

  claim every limit: Speed {
    if @are_within(limit) and sample.speed <= limit { result.are_within(limit) }
  } by {
    sums_add(@east, @north, @readings, sample.wind.east, sample.wind.north, sample.readings, limit)
  }

  Sums {
    readings: @readings + u8(sample.readings),
    speed: @speed + i32(sample.speed),
    east: @east + i32(sample.wind.east),
    north: @north + i32(sample.wind.north),
  }
}

// Where a block is in the ring. The one that's being filled has an age of 0.
fn History.slot(self, age: Slot) -> Slot {
  if age <= @current { @current - age } else { @current - age + ring_blocks }
}

pub fn History.means(self) -> Means fails Unavailable {
  claim (fails :no_reading) == (@refusal() is some(:no_reading))
  claim fails == (@refusal() is not none)
  claim every limit: Speed {
    if succeeds and @has_no_wind_above(limit) {
      result.speed <= limit and compass.speed(result.vector) <= limit
    }
  }

  if not @has_wind { fail :no_reading }

  var readings = 0, speed = 0, east = 0, north = 0
  for age in 0..mean_blocks + 1 {
    invariant readings == @readings_in_latest(age)
    invariant every limit: Speed {
      if @has_no_wind_above(limit) {
        speed <= limit * readings and is_sum_within(east, north, readings, limit)
      }
    }

    sums = @blocks[@slot(age)].sums
    prove every limit: Speed {
      if @has_no_wind_above(limit) {
        is_sum_within(east + sums.east, north + sums.north, readings + sums.readings, limit)
      }
    } by {
      sums_add(east, north, readings, sums.east, sums.north, sums.readings, limit)
    }

    readings += sums.readings
    speed += sums.speed
    east += sums.east
    north += sums.north
  }

  if readings < min_mean_readings { fail :too_few_readings }

  vector = Wind { east: east / readings, north: north / readings }
  prove every limit: Speed {
    if @has_no_wind_above(limit) { compass.speed(vector) <= limit }
  } by {
    a_mean_is_within(east, north, readings, vector.east, vector.north, limit)
  }

  Means { speed: speed / readings, vector }
}

pub fn History.over_mean_period(self) -> Kept {
  var all = Kept.empty
  for age in 0..=mean_blocks { all.add(@blocks[@slot(age)].peaks) }

  all
}

pub fn History.over_gust_period(self) -> Kept {
  claim every age in 1..=2_400 { result.covers(@peaks_at(age)) }
  claim every bound: Kept {
    if @is_covered_by(bound) { bound.covers(result) }
  }

  var all = Kept.empty
  for block in @blocks { all.add(block.peaks) }

  all
}

// The rounds of the gust's period that had no wind. A young history's period is taken as a whole 10
// minutes, since nobody measured the rest of them.
pub fn History.missed(self) -> Int {
  claim every rounds: List<Wind?> {
    if @has_counted(rounds, rounds.size) {
      start = max(rounds.size - 2_400, 0) / 20 * 20
      result
        == max(rounds.size - start, 2_400)
          - winds_before(rounds, rounds.size)
          + winds_before(rounds, start)
    }
  }

  period = gust_blocks * block_rounds + if @is_full { @filled } else { 0 }
  period - @readings()
}

fn History.readings(self) -> Int { @blocks.sum(block => Int(block.sums.readings)) }

// The rest is for claims.

// The peaks of the block that a round fell in. The latest round has an age of 1.
pub spec fn History.peaks_at(self, age: Int) -> Kept {
  @blocks[(20 * @current + @filled - age).floor_mod(20 * ring_blocks) / 20].peaks
}

// Whether no span that's remembered goes beyond a bound.
pub spec fn History.is_covered_by(self, bound: Kept) -> Bool {
  every block in @blocks { bound.covers(block.peaks) }
}

// Whether no sum is more than winds within a limit could add up to.
pub spec fn History.has_no_wind_above(self, limit: Speed) -> Bool {
  every block in @blocks { block.sums.are_within(limit) }
}

spec fn Sums.are_within(self, limit: Speed) -> Bool {
  @speed <= limit * @readings and is_sum_within(@east, @north, @readings, limit)
}

// Why there are no means, if there are none.
pub spec fn History.refusal(self) -> Unavailable? {
  if not @has_wind {
    :no_reading
  } else if @readings_in_latest(mean_blocks + 1) < min_mean_readings {
    :too_few_readings
  } else {
    none
  }
}

spec fn History.readings_in_latest(self, blocks: Int) -> Int {
  if blocks <= 0 { return 0 }
  at = (@current + 1 - blocks).floor_mod(ring_blocks)
  @readings_in_latest(blocks - 1) + @blocks[at].sums.readings
}

// How many of the rounds before one had a wind. There were none before the first.
pub spec fn winds_before(rounds: [Wind?], end: Int) -> Int {
  if end <= 0 { return 0 }
  winds_before(rounds, end - 1) + Int(end <= rounds.size and rounds[end - 1] is not none)
}

// Whether its counts are those of the first so many rounds.
pub spec fn History.has_counted(self, rounds: [Wind?], done: Int) -> Bool {
  start = done - @filled
  @filled == done % 20
    and (if @is_full { done >= 2_400 } else { done == 20 * @current + @filled and done < 2_400 })
    and @has_wind == (winds_before(rounds, done) > winds_before(rounds, done - 1))
    and @readings() == winds_before(rounds, done) - winds_before(rounds, start - 2_400)
    and every at, block in @blocks {
      from = start - 20 * if at <= @current { @current - at } else { @current - at + 121 }
      block.sums.readings == winds_before(rounds, min(from + 20, done)) - winds_before(rounds, from)
    }
}

// Why there are no means after these rounds, if there are none.
pub spec fn refusal_for(rounds: [Wind?]) -> Unavailable? {
  start = rounds.size / 20 * 20 - 480
  if rounds.size == 0 or rounds[rounds.size - 1] is none {
    :no_reading
  } else if winds_before(rounds, rounds.size) - winds_before(rounds, start) < 240 {
    :too_few_readings
  } else {
    none
  }
}
