test "a westerly is a headwind on runway 27, and comes from the left on runway 36" {
  westerly = Wind { east: 10_000, north: 0 }
  expect direction(westerly) == 270
  expect Heading(270).headwind(westerly) == 10_000 and Heading(270).crosswind(westerly) == 0
  expect Heading(360).headwind(westerly) == 0 and Heading(360).crosswind(westerly) == -10_000
  expect Heading(90).headwind(westerly) == -10_000
  expect Heading(180).crosswind(westerly) == 10_000
}

expect direction(Wind { east: 0, north: 0 }) is none
expect direction(Wind { east: 0, north: -1 }) == 360
expect direction(Wind { east: 0, north: 1 }) == 180
expect speed(Wind { east: -3_000, north: 4_000 }) == 5_000

fn true_direction(wind: Wind) -> F64 { F64(-wind.east).atan2(F64(-wind.north)).to_degrees() }

test "the direction is the nearest degree" (wind: Wind) {
  if wind == (Wind { east: 0, north: 0 }) { return }
  bearing = direction(wind) else panic("there's a wind")
  off = (F64(bearing) - true_direction(wind)).abs()
  expect 1 <= bearing and min(off, (off - 360.0).abs()) <= 0.500_001
}

test "the parts are right to 1 mm/s, on any runway" (wind: Wind, runway: Bearing) {
  angle = (true_direction(wind) - F64(runway)).to_radians()
  whole = F64(wind.east).hypot(F64(wind.north))
  expect (F64(Heading(runway).headwind(wind)) - whole * angle.cos()).abs() <= 1.001
  expect (F64(Heading(runway).crosswind(wind)) - whole * angle.sin()).abs() <= 1.001
}
