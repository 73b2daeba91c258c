// The weather that the sensor is built for.
type Weather { speed: WindSpeed, toward: Bearing, sound: SoundSpeed }
type WindSpeed = Int where 0 <= it <= 75_000
type Bearing = Int where 0 <= it < 360
type SoundSpeed = Int where 306_000 <= it <= 366_000

// The true travel times, from the physics and in floats.
fn Weather.transit(self, path: Int) -> Transit {
  angle = F64(@toward - 120 * path).to_radians()
  along = F64(@speed) * angle.cos()
  across = F64(@speed) * angle.sin()
  carried = (F64(@sound) * F64(@sound) - across * across).sqrt()
  Transit { out: flight_at(carried + along), back: flight_at(carried - along) }
}

fn flight_at(speed: F64) -> Flight {
  (200.0e9 / speed).round().to_int() else panic("the speed is finite")
}

fn Weather.pairs(self) -> [Pair; 3] {
  [:timed(@transit(0)), :timed(@transit(1)), :timed(@transit(2))]
}

// Whether a reading is within 5 mm/s of the truth.
fn Weather.matches(self, reading: Reading) -> Bool {
  wind = reading.wind else return false
  angle = F64(@toward).to_radians()
  (F64(wind.east) - F64(@speed) * angle.sin()).abs() <= 5.0
    and (F64(wind.north) - F64(@speed) * angle.cos()).abs() <= 5.0
}

test "equal travel times are a calm" {
  still = Pair.timed(Transit { out: 588_000, back: 588_000 })
  expect solve([still, still, still]).wind == Wind { east: 0, north: 0 }
}

test "three paths give the true wind" (weather: Weather) {
  reading = solve(weather.pairs())
  expect weather.matches(reading)
  expect reading.paths == [:good, :good, :good]
}

test "one lost path is left out" (weather: Weather) {
  path = each(0..3)
  (pair, state) = each((Pair.blocked, PathState.blocked), (Pair.garbled, PathState.garbled))
  var pairs = weather.pairs()
  pairs[path] = pair
  reading = solve(pairs)
  expect weather.matches(reading)
  expect reading.paths[path] == state
}

test "with two paths blocked, the wind is unavailable" (weather: Weather) {
  path = each(0..3)
  var pairs = [Pair.blocked; 3]
  pairs[path] = :timed(weather.transit(path))
  expect solve(pairs).wind is none
}
