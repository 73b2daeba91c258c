// Boils readings down to what a pilot is told, in a fixed amount of memory.
//
// The periods are aviation's usual ones: a mean over 2 minutes, and the strongest 3 seconds of the
// last 10 minutes. Time is counted in rounds, and the past is kept in blocks of 5 seconds.

must not panic

import ./compass { Bearing, Heading, Speed }
import ./span { Recent, Sample }
import ./vectors { a_mean_is_within, is_sum_within, sums_add }
import ./wind { Wind }

pub const rounds_per_second = 4

pub const block_rounds = 5 * rounds_per_second
pub const mean_blocks = 2 * 60 / 5
pub const gust_blocks = 10 * 60 / 5

// A mean needs a wind from half of its rounds, or a few readings could stand for the whole period.
const min_mean_readings = mean_blocks * block_rounds / 2

// Speeds are in millimeters a second.
pub data Report {
  // The mean speed, whatever the direction.
  speed: Int,
  // Where the mean wind comes from, from 1 to 360. It's none in a dead calm, but also if the winds
  // cancel, so only `speed` says whether it's calm.
  direction: Bearing?,
  // The mean wind down the runway. A tailwind is negative.
  headwind: Int,
  // The mean wind across the runway. It's positive from the right, and negative from the left.
  crosswind: Int,
  // The highest speed over 3 seconds. It's never below the mean.
  gust: Int,
  // The highest crosswind over 3 seconds, from either side. It needn't be in the strongest gust.
  crosswind_gust: Int,
  // How many rounds of the gust's 10 minutes had no wind, so that a gust may be hidden in them. Any
  // part of the 10 minutes that came before the first round counts too.
  missed: Int = 0,
}

pub type Unavailable =
  | no_reading        // The latest round gave no wind.
  | too_few_readings  // Less than a minute of the last two had a wind.

Unavailable is Shown {
  fn text(self) -> Text {
    match self {
      :no_reading => "wind unavailable: the latest round gave no wind"
      :too_few_readings => "wind unavailable: too few readings in the last 2 minutes"
    }
  }
}

// `crosswind` is a size, from either side.
data Gust { speed: i32 = 0, crosswind: i32 = 0 }

fn Gust.stronger(self, other: Gust) -> Gust {
  Gust { speed: max(@speed, other.speed), crosswind: max(@crosswind, other.crosswind) }
}

spec fn Gust.is_within(self, limit: Speed) -> Bool { @speed <= limit and @crosswind <= limit }

// The sums are over the rounds that had a wind, which `readings` counts.
type Block {
  rounds: u8 = 0,
  readings: u8 = 0,
  east: i32 = 0,
  north: i32 = 0,
  speed: i32 = 0,
  peak: Gust = Gust {},
}
  where readings <= rounds <= block_rounds,
    -250_000 * Int(readings) <= east <= 250_000 * Int(readings),
    -250_000 * Int(readings) <= north <= 250_000 * Int(readings),
    0 <= speed <= 360_000 * Int(readings)

type Slot = Int where 0 <= it < gust_blocks

pub type Summary {
  runway: Heading,
  has_wind: Bool,
  recent: Recent,
  // A running total is quicker than adding up 12 crosswinds in every round.
  total_crosswind: Int,
  current: Block,
  // A ring of finished blocks. `next` is the oldest, which is the next to be replaced.
  past: [Block; gust_blocks],
  next: Slot,
} where current.rounds < block_rounds
  claim @total_crosswind == @recent.total_crosswind(@runway)

// Whether nothing that's remembered is faster than a limit.
pub spec fn Summary.is_within(self, limit: Speed) -> Bool {
  @recent.is_within(limit)
    and @current.is_within(limit)
    and every block in @past { block.is_within(limit) }
}

spec fn Block.is_within(self, limit: Speed) -> Bool {
  @peak.is_within(limit)
    and @speed <= limit * @readings
    and is_sum_within(@east, @north, @readings, limit)
}

// Why there's no report, if there's none.
internal spec fn Summary.refusal(self) -> Unavailable? {
  if not @has_wind {
    :no_reading
  } else if @readings_back(mean_blocks) < min_mean_readings {
    :too_few_readings
  } else {
    none
  }
}

spec fn Summary.readings_back(self, blocks: Int) -> Int {
  if blocks <= 0 { return Int(@current.readings) }
  @readings_back(blocks - 1) + @past[(@next - blocks).floor_mod(gust_blocks)].readings
}

// Whether two summaries have counted the same rounds, and the same winds among them.
internal spec fn Summary.counts_like(self, other: Summary) -> Bool {
  @has_wind == other.has_wind
    and @next == other.next
    and @current.rounds == other.current.rounds
    and @current.readings == other.current.readings
    and every at in 0..gust_blocks { @past[at].readings == other.past[at].readings }
}

pub proof fn like_counts_refuse_alike(a: Summary, b: Summary) {
  require a.counts_like(b)

  claim a.refusal() == b.refusal()
}

// How many of the rounds before one had a wind. There were none before the first.
pub spec fn winds_before(rounds: [Wind?], end: Int) -> Int {
  if end <= 0 { return 0 }
  winds_before(rounds, end - 1) + Int(end <= rounds.size and rounds[end - 1] is not none)
}

// The winds in any stretch of rounds, and so the gaps, follow from those before its two ends.
pub proof fn winds_add_up(rounds: [Wind?], start: Int, end: Int) {
  require 0 <= start <= end <= rounds.size

  spec winds = winds_before(rounds, end) - winds_before(rounds, start)

  claim rounds[start..end].count(round => round is not none) == winds
  claim rounds[start..end].count(round => round is none) == end - start - winds

  if start < end { winds_add_up(rounds, start, end - 1) }
}

// Whether its counts are those of the first so many rounds.
internal spec fn Summary.has_counted(self, rounds: [Wind?], done: Int) -> Bool {
  start = done - @current.rounds
  @current.rounds == done % 20
    and @current.readings == winds_before(rounds, done) - winds_before(rounds, start)
    and @past_readings() == winds_before(rounds, start) - winds_before(rounds, start - 2_400)
    and every at, block in @past {
      block.has_counted(rounds, start - 20 * if at < @next { @next - at } else { @next - at + 120 })
    }
}

// A block that would start before the first round is empty.
spec fn Block.has_counted(self, rounds: [Wind?], start: Int) -> Bool {
  (@rounds > 0) == (start >= 0)
    and @readings == winds_before(rounds, start + 20) - winds_before(rounds, start)
}

// `runway` is the heading of an aircraft on it, such as 250 for runway 25.
pub fn Summary.new(runway: Bearing) -> Summary {
  claim every limit: Speed { result.is_within(limit) }
  claim every rounds: List<Wind?> { result.has_counted(rounds, 0) }

  Summary {
    runway: Heading(runway),
    has_wind: false,
    recent: Recent.new(),
    total_crosswind: 0,
    current: Block {},
    past: [Block {}; gust_blocks],
    next: 0,
  }
}

// Adds a round, and moves time on by a quarter of a second. Pass none for a round that gave no wind
// or that was never taken, so that old readings still expire on time. Both count as `missed`.
pub fn Summary.record(edit self, wind: Wind?) {
  claim never allocates
  claim @has_wind == (wind is not none)
  claim every limit: Speed {
    if (old self).is_within(limit)
        and (if wind is some(accepted) { compass.speed(accepted) <= limit }) {
      @is_within(limit)
    }
  }

  claim every rounds: List<Wind?> {
    every done in 0..rounds.size {
      if (old self).has_counted(rounds, done) and rounds[done] == wind {
        @has_counted(rounds, done + 1)
      }
    }
  }

  @has_wind = wind is not none
  sample = Sample(wind)
  dropped = @recent.add(sample)
  @total_crosswind += @runway.crosswind(sample.wind) - @runway.crosswind(dropped.wind)
  var block = @current.with_round(sample)
  block.peak = block.peak.stronger(@latest_gust())
  if block.rounds < block_rounds {
    @current = block
  } else {
    @past[@next] = block
    @next = (@next + 1) % gust_blocks
    @current = Block {}
  }
}

fn Summary.latest_gust(self) -> Gust {
  claim every limit: Speed {
    if @recent.is_within(limit) { result.is_within(limit) }
  }

  if not @recent.is_span() { return Gust {} }
  Gust { speed: i32(@recent.speed()), crosswind: i32(@recent.mean(@total_crosswind).abs()) }
}

fn Block.with_round(self, sample: Sample) -> Block {
  require @rounds < block_rounds

  claim every limit: Speed {
    if is_sum_within(@east, @north, @readings, limit) and sample.speed <= limit {
      is_sum_within(result.east, result.north, result.readings, limit)
    }
  } by {
    sums_add(@east, @north, @readings, sample.wind.east, sample.wind.north, sample.readings, limit)
  }

  Block {
    rounds: @rounds + 1,
    readings: @readings + u8(sample.readings),
    east: @east + i32(sample.wind.east),
    north: @north + i32(sample.wind.north),
    speed: @speed + i32(sample.speed),
    peak: @peak,
  }
}

pub fn Summary.report(self) -> Report fails Unavailable {
  claim never allocates
  claim if not @has_wind { fails }
  claim if succeeds { result.missed == @missed() }
  claim (fails :no_reading) == (@refusal() is some(:no_reading))
  claim fails == (@refusal() is not none)
  claim every limit: Speed {
    if succeeds and @is_within(limit) {
      result.speed <= result.gust <= limit
        and result.crosswind.abs() <= result.crosswind_gust <= limit
    }
  }

  (speed, mean) = @means()
  crosswind = @runway.crosswind(mean)
  peak = @peak()

  // Readings that are too scattered to form a gust still count toward the mean, which can put that
  // above every gust. The wind must have been at least that strong for some 3 seconds.
  Report {
    speed,
    direction: compass.direction(mean),
    headwind: @runway.headwind(mean),
    crosswind,
    gust: max(peak.speed, speed),
    crosswind_gust: max(peak.crosswind, crosswind.abs()),
    missed: @missed(),
  }
}

// A young summary's period is taken as a whole 10 minutes, since nobody measured the rest of them.
internal fn Summary.missed(self) -> Int {
  claim every rounds: List<Wind?> {
    if @has_counted(rounds, rounds.size) {
      start = max(rounds.size - 2_400, 0) / 20 * 20
      result
        == max(rounds.size - start, 2_400)
          - winds_before(rounds, rounds.size)
          + winds_before(rounds, start)
    }
  }

  is_ring_full = @past[@next].rounds > 0
  period = gust_blocks * block_rounds + if is_ring_full { Int(@current.rounds) } else { 0 }
  period - @current.readings - @past_readings()
}

fn Summary.past_readings(self) -> Int { @past.sum(block => Int(block.readings)) }

// The mean speed and the mean vector.
internal fn Summary.means(self) -> (Int, Wind) fails Unavailable {
  claim (fails :no_reading) == (@refusal() is some(:no_reading))
  claim fails == (@refusal() is not none)
  claim every limit: Speed {
    if succeeds and @is_within(limit) { result.0 <= limit and compass.speed(result.1) <= limit }
  }

  if not @has_wind { fail :no_reading }

  var readings = Int(@current.readings), speed = Int(@current.speed)
  var east = Int(@current.east), north = Int(@current.north)
  for age in 0..mean_blocks {
    invariant readings == @readings_back(age)
    invariant every limit: Speed {
      if @is_within(limit) {
        speed <= limit * readings and is_sum_within(east, north, readings, limit)
      }
    }

    block = @past[(@next + gust_blocks - 1 - age) % gust_blocks]
    prove every limit: Speed {
      if @is_within(limit) {
        is_sum_within(east + block.east, north + block.north, readings + block.readings, limit)
      }
    } by {
      sums_add(east, north, readings, block.east, block.north, block.readings, limit)
    }

    readings += block.readings
    speed += block.speed
    east += block.east
    north += block.north
  }

  if readings < min_mean_readings { fail :too_few_readings }

  mean = Wind { east: east / readings, north: north / readings }
  prove every limit: Speed {
    if @is_within(limit) { compass.speed(mean) <= limit }
  } by {
    a_mean_is_within(east, north, readings, mean.east, mean.north, limit)
  }

  (speed / readings, mean)
}

fn Summary.peak(self) -> Gust {
  claim every limit: Speed {
    if @is_within(limit) { result.is_within(limit) }
  }

  var peak = @current.peak
  for block in @past { peak = peak.stronger(block.peak) }

  peak
}
