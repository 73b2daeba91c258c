// Measures in still air how much the transducers and electronics add to each pulse's time, and
// takes that off later timings.

must not panic

import ./channel { Channel, Heard }
import ./head { PathIndex }
import ./wind { Flight, Pair, Transit, speed_times_flight }

// A wave takes 25,000 ns, so a timing that skipped one can't pass for a delay.
const max_delay = 20_000

// In nanoseconds.
pub type Delay = Int where 0 <= it <= max_delay

pub data Delays { out: Delay, back: Delay }

// Each path's delays. It's plain data, so that it can be stored and used after a restart.
pub data Calibration { paths: [Delays; 3] }

// Nor can a stored calibration hold a whole wave.
claim every delay: Delay { delay < 25_000 }

// The air's temperature, in tenths of a degree Celsius.
pub type Temperature = Int where -400 <= it <= 600

pub type CalibrationFault =
  | not_heard          // A pulse was lost, or was too loud to time.
  | not_still          // The timings wandered or differed, from moving air or unequal delays.
  | implausible_delay  // A wave was skipped, or the temperature is wrong.

pub data CalibrationError { path: PathIndex, fault: CalibrationFault }

CalibrationError is Shown {
  fn text(self) -> Text {
    advice = match @fault {
      :not_heard => "its pulses weren't heard clearly, so check that it's clear and dry"
      :not_still => "the air isn't still, or the path's two delays differ by over 2 µs, so cover "
        + "the head, and have it serviced if it's already covered"
      :implausible_delay => "its delay isn't plausible, so dry it and check the temperature"
    }

    "can't calibrate path {@path}: {advice}"
  }
}

const pairs_per_path = 32

// How far apart a path's delays may be, over all of its pulses. A draft of 0.6 m/s along a path
// does this much, but one of about 0.9 m/s can pass if it blows between the paths and the delays
// differ.
const max_spread = 2_000

// Sound travels at 331.3 m/s at 0 °C, and its speed goes as the root of the absolute temperature.
fn still_flight(temperature: Temperature) -> Int {
  sound = (331_300 * 331_300 * (27_315 + 10 * temperature) / 27_315).isqrt()
  speed_times_flight / sound
}

// No delay is negative, so a timing that skipped a wave is at least 25,000 ns after the flight's
// end.
spec fn is_first_wave(heard: Heard, flight: Int) -> Bool {
  heard is :both(out, back) and 0 <= out - flight < 25_000 and 0 <= back - flight < 25_000
}

fn calibrate_path(path: PathIndex, flight: Flight) -> Delays {
  claim if succeeds {
    every Channel.listen returned heard { is_first_wave(heard, flight) }
  }

  var channel = Channel.new(), out_sum = 0, back_sum = 0, least = max_delay, most = 0
  for done in 0..pairs_per_path {
    invariant 0 <= out_sum <= done * max_delay and 0 <= back_sum <= done * max_delay

    :both(out_time, back_time) = channel.listen(path)
      else fail CalibrationError { path, fault: :not_heard }
    (some(out), some(back)) = (Delay.of(out_time - flight), Delay.of(back_time - flight))
      else fail CalibrationError { path, fault: :implausible_delay }

    out_sum += out
    back_sum += back
    least = min(least, min(out, back))
    most = max(most, max(out, back))
  }

  if most - least > max_spread { fail CalibrationError { path, fault: :not_still } }
  Delays { out: out_sum / pairs_per_path, back: back_sum / pairs_per_path }
}

pub fn calibrate(temperature: Temperature) -> Calibration {
  // One skipped wave, among all the timings, is enough to fail.
  claim if succeeds {
    every Channel.listen returned heard { is_first_wave(heard, still_flight(temperature)) }
  }

  flight = still_flight(temperature)
  Calibration {
    paths: [calibrate_path(0, flight), calibrate_path(1, flight), calibrate_path(2, flight)],
  }
}

// Turns arrival times into travel times.
pub fn remove_delays(delays: Delays, heard: Heard) -> Pair {
  claim (result is :blocked) == (heard is :silent)
  claim (result is :timed(_))
    == (heard is :both(out, back)
      and 440_000 <= out - delays.out <= 900_000
      and 440_000 <= back - delays.back <= 900_000)
  claim if result is :timed(transit) {
    heard is :both(out, back)
      and transit.out + delays.out == out
      and transit.back + delays.back == back
  }

  match heard {
    :both(out_time, back_time) => {
      out = Flight.of(out_time - delays.out) else return :garbled
      back = Flight.of(back_time - delays.back) else return :garbled
      :timed(Transit { out, back })
    }
    :silent => :blocked
    :overloaded => :garbled
  }
}
