// Times the driver on a month of rounds. The head plays back a recording, so that the simulator's
// floats aren't what's timed.

import ../head { Direction, Echo, Gain, Head, PathIndex }
import ../simulator { SimulatedHead }
import ../sonicwind { Sensor, Summary, calibrate, rounds_per_second }

const rounds = 30 * 24 * 3_600 * rounds_per_second
const recorded_rounds = 4_096

// Every echo is at a good strength, so the driver fires six pulses a round, in the recorded order.
type Playback { echoes: List<Echo>, next: Size = 0 } where next < echoes.size

Playback is Head {
  fn fire(edit self, _path: PathIndex, _direction: Direction, _gain: Gain) -> Echo {
    echo = @echoes[@next]
    @next = if @next + 1 == @echoes.size { 0 } else { @next + 1 }
    echo
  }

  fn set_heater(self, _path: PathIndex, _is_on: Bool) {}
}

// A wind that keeps changing, with a skipped wave in every tenth round.
fn record(edit head: SimulatedHead) -> Playback {
  var echoes = List<Echo>()
  for round in 0..recorded_rounds {
    head.blow(F64(round), 15.0 + 10.0 * F64(round).sin())
    head.paths[1].forced_skips[0] = if round % 10 == 0 { 1 } else { 0 }
    with Head = edit head {
      for path in 0..3 {
        echoes.extend([Head.fire(path, :out, 7), Head.fire(path, :back, 7)])
      }
    }
  }

  Playback { echoes }
}

fn main() {
  var head = SimulatedHead { jitter_ns: 50.0 }
  var sensor = Sensor.new(with Head = edit head { calibrate(100) })
  var summary = Summary.new(250), playback = record(edit head), gust = 0

  start = Clock.monotonic()
  with Head = edit playback {
    for round in 1..=rounds {
      summary.record(sensor.measure().wind)
      if round >= 240 and round % rounds_per_second == 0 { gust = max(gust, summary.report().gust) }
    }
  }

  time = Clock.monotonic() - start
  Console.print("{rounds.with_commas()} rounds, with a report each second, took {time}")
  Console.print("That's {time.micros() * 1_000 / rounds} ns a round. The top gust was {gust} mm/s.")
}
