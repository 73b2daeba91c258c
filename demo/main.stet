// Six minutes on a beach runway: a gusty westerly, a squall, and then spray over the head.

import ../head { Head }
import ../simulator { SimulatedHead }
import ../sonicwind {
  Airfield, Briefing, Limits, Report, Sensor, Summary, calibrate, knots, rounds_per_second,
}

const runway = 330
const limits = Limits { crosswind: 25, tailwind: 5 }

// What the weather does in each round.
fn stir(edit head: SimulatedHead, round: Int) {
  seconds = F64(round) / F64(rounds_per_second)
  squall = if 100.0 <= seconds < 106.0 { 7.0 } else { 0.0 }
  head.blow(270.0 + 12.0 * (seconds / 7.0).sin(), 9.0 + 1.5 * (seconds / 3.0).sin() + squall)
  head.dry_for(250ms)

  if seconds == 150.0 { head.paths[0].water = 55.0 }
  if seconds == 205.0 or seconds == 265.0 { head.paths[1].water = 100.0 }
  if seconds == 265.0 { head.paths[2].water = 100.0 }
}

// A gust may be hidden in the time that was missed, so staff are told of any.
fn time_missed(rounds: Int) -> Text {
  if rounds == 0 { "" } else { "; {F64(rounds) / F64(rounds_per_second)} s missed" }
}

fn describe(report: Report) -> Text { describe_wind(report) + time_missed(report.missed) }

fn describe_wind(report: Report) -> Text {
  if report.direction is none and knots(report.speed) == 0 { return "calm" }

  from = report.direction.map(bearing => "{bearing.zero_pad(3)}°") else "variable"
  side = if report.crosswind < 0 { "left" } else { "right" }
  "{from} {knots(report.speed)} kt, gusts {knots(report.gust)}, "
    + "crosswind {knots(report.crosswind).abs()} from the {side}, gusts {knots(report.crosswind_gust)}"
}

fn announce(briefing: Briefing) -> Text {
  advice = match briefing.advised {
    some(heading) => "use runway {heading.zero_pad(3)}"
    none => "no runway is within limits"
  }

  in_use = briefing.in_use.map(heading => heading.zero_pad(3)) else "none"
  "{briefing.words()}; {advice} ({in_use} is in use){time_missed(briefing.missed)}"
}

fn main() {
  var head = SimulatedHead { celsius: 10.0, jitter_ns: 50.0 }
  var sensor = Sensor.new(with Head = edit head { calibrate(100) })
  var summary = Summary.new(runway)
  var airfield = Airfield.new([250, 70, 290, 110, 330, 150], mark: 360)
  airfield.use_runway(250)

  for round in 0..=360 * rounds_per_second {
    stir(edit head, round)
    reading = with Head = edit head { sensor.measure() }
    summary.record(reading.wind)
    airfield.record(reading.wind)

    if round % (30 * rounds_per_second) == 0 {
      seconds = round / rounds_per_second
      paths = reading.paths.map(state => state.name.pad_end(7)).join(" ")
      text = describe(summary.report()) catch e { "{e}" }
      Console.print("{seconds / 60}:{(seconds % 60).zero_pad(2)}  {paths}  {text}")

      advice = announce(airfield.briefing(limits)) catch e { "{e}" }
      Console.print("      briefing: {advice}")
    }
  }
}
