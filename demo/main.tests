import system { FakeLog, FakeStdout }
import ../rounds { minute, still_air }
import ../sonicwind { Wind }

fn demo_output() -> Text {
  var stdout = FakeStdout.new()
  code = with Console = edit stdout, Log = FakeLog.new() { main() }
  expect code == 0
  stdout.out.utf8_lossy()
}

test "the wind outlasts one blocked path, but not two" {
  text = demo_output()
  expect text.contains(
    "3:30  good    blocked good     271° 18 kt, gusts 33, crosswind 15 from the left"
  )
  expect text.contains("4:30  good    blocked blocked  wind unavailable")
}

test "a briefing tells of the squall, and names a runway" {
  text = demo_output()
  expect text.contains("briefing: 270 degrees 18 knots, maximum 33, minimum 15; use runway 250")
  expect text.contains("briefing: wind unavailable: the latest round gave no wind")
}

test "the advice stays on the runway in use, though the wind wanders toward another" {
  text = demo_output()
  expect text.contains("briefing: 270 degrees 18 knots; use runway 250 (250 is in use)")
  expect text.count("use runway 250") == text.count("use runway")
}

test "both lines say how many seconds were missed, if any were" {
  (gaps, ending) =
    each((0, ""), (1, "; 0.25 s missed"), (82, "; 20.5 s missed"), (120, "; 30 s missed"))
  var summary = Summary.new(270), airfield = Airfield.new([270], 360)
  for round in 0..2_400 {
    wind = if round < gaps { none } else { some(Wind { east: 5_144, north: 0 }) }
    summary.record(wind)
    airfield.record(wind)
  }

  expect describe(summary.report())
    == "270° 10 kt, gusts 10, crosswind 0 from the right, gusts 0{ending}"
  expect announce(airfield.briefing(limits))
    == "270 degrees 10 knots; use runway 270 (none is in use){ending}"
}

// The summary's line after a minute of one wind, and a minute of another.
fn line_after(first: Wind, second: Wind) -> Text {
  var summary = Summary.new(runway)
  for round in 0..2 * minute {
    summary.record(if round < minute { first } else { second })
  }

  describe(summary.report())
}

test "winds that cancel are variable, and only still air is calm" {
  expect line_after(Wind { east: -5_144, north: 0 }, Wind { east: 5_144, north: 0 })
    == "variable 10 kt, gusts 10, crosswind 0 from the right, gusts 9; 480 s missed"

  expect line_after(still_air, still_air) == "calm; 480 s missed"
}

test "any report's line gives its speed and gusts, unless it has neither speed nor direction" (
  drawn: Report,
) {
  report = Report { ..drawn, speed: each(drawn.speed, 0, 257, 258) }
  line = describe(report)
  if report.direction is none and -257 <= report.speed <= 257 {
    expect line.starts_with("calm")
  } else {
    from = report.direction.map(bearing => "{bearing.zero_pad(3)}°") else "variable"
    expect line.starts_with(
      "{from} {knots(report.speed)} kt, gusts {knots(report.gust)}, crosswind "
    )
  }
}
