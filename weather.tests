// A plain model of the travel times that a wind causes, for the other tests.

import ./wind { Flight, Pair, Reading, Transit }

// The weather that the sensor is built for.
pub data Weather { speed: WindSpeed, toward: Bearing, sound: SoundSpeed }
pub type WindSpeed = Int where 0 <= it <= 75_000
pub type Bearing = Int where 0 <= it < 360
pub type SoundSpeed = Int where 306_000 <= it <= 366_000

// The true travel times, from the physics and in floats.
pub fn Weather.transit(self, path: Int) -> Transit {
  angle = F64(@toward - 120 * path).to_radians()
  along = F64(@speed) * angle.cos()
  across = F64(@speed) * angle.sin()
  carried = (F64(@sound) * F64(@sound) - across * across).sqrt()
  Transit { out: flight_at(carried + along), back: flight_at(carried - along) }
}

fn flight_at(speed: F64) -> Flight {
  (200.0e9 / speed).round().to_int() else panic("the speed is finite")
}

pub fn Weather.pairs(self) -> [Pair; 3] {
  [:timed(@transit(0)), :timed(@transit(1)), :timed(@transit(2))]
}

// Whether a reading is within 5 mm/s of the truth.
pub fn Weather.matches(self, reading: Reading) -> Bool {
  wind = reading.wind else return false
  angle = F64(@toward).to_radians()
  (F64(wind.east) - F64(@speed) * angle.sin()).abs() <= 5.0
    and (F64(wind.north) - F64(@speed) * angle.cos()).abs() <= 5.0
}

// How many waves each of a path's pulses is off by.
pub data Skips { out: Waves, back: Waves }
pub type Waves = Int where 0 <= it <= 2

pub const on_time = Skips { out: 0, back: 0 }

pub type Side = late | early

pub fn Weather.skipping(self, path: Int, skips: Skips, side: Side = :late) -> Pair {
  transit = @transit(path)
  wave = if side is :late { 25_000 } else { -25_000 }
  out = Flight.of(transit.out + wave * skips.out) else return :garbled
  back = Flight.of(transit.back + wave * skips.back) else return :garbled
  :timed(Transit { out, back })
}

// How much more a path's product of travel times is than another's, in hundredths of a percent.
pub type Lag = Int where 101 <= it <= 300

// A path whose pulses are both late, by enough to be that much slower than another.
pub fn lagging(transit: Transit, behind: Transit, lag: Lag) -> Pair {
  product = F64(behind.out * behind.back) * (1.0 + F64(lag) / 10_000.0)
  stretch = (product / F64(transit.out * transit.back)).sqrt()
  out = Flight.of((F64(transit.out) * stretch).to_int() else panic("it's finite"))
    else return :garbled
  back =
    Flight.of((F64(transit.back) * stretch).to_int() else panic("it's finite")) else return :garbled
  :timed(Transit { out, back })
}

pub fn one_pulse_late(is_out: Bool) -> Skips { Skips { out: Int(is_out), back: Int(not is_out) } }

// Every way for each of the three paths to have one late pulse.
pub fn Weather.one_pulse_late_on_every_path(self) -> List<[Pair; 3]> {
  List.filled_by(8, choice => [
    @skipping(0, one_pulse_late((choice & 1) != 0)),
    @skipping(1, one_pulse_late((choice & 2) != 0)),
    @skipping(2, one_pulse_late((choice & 4) != 0)),
  ])
}

// Storms of several strengths from every side, in cold, mild and hot air.
pub fn storms() -> List<Weather> {
  var all = List<Weather>()
  for sound in [306_000, 325_309, 337_000, 366_000] {
    for speed in [45_000, 50_000, 57_013, 65_000, 75_000] {
      for toward in 0..360 { all.push(Weather { speed, toward, sound }) }
    }
  }

  all
}
