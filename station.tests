// The rig for tests of a whole sensor.

import ./head { Head }
import ./rounds { minute, second }
import ./simulator { SimulatedHead }
import ./sonicwind { Reading, Sensor, Summary, calibrate, knots }

// A sensor with its own head, and the summary of its readings.
pub data Station { head: SimulatedHead, sensor: Sensor, tower: Summary }

// It's on runway 33, in dry air at 10 °C, and has had no rounds. The wind is 12 m/s from 250°.
pub fn new_station() -> Station {
  var head = SimulatedHead {}
  sensor = Sensor.new(with Head = edit head { calibrate(100) })
  head.blow(250.0, 12.0)
  Station { head, sensor, tower: Summary.new(330) }
}

// It has had one true round.
pub fn running_station() -> Station {
  var station = new_station()
  station.expect_true_wind(1)
  station
}

// It has had 2 minutes of three dry paths, in a wind from 270°.
pub fn station_on_three_paths(wind_knots: F64 = 20.0) -> Station {
  var station = new_station()
  station.blow_knots(270.0, wind_knots)
  station.expect_true_wind(2 * minute)
  station
}

// It has then had a second with the first one blocked.
pub fn station_on_two_paths(wind_knots: F64 = 20.0) -> Station {
  var station = station_on_three_paths(wind_knots)
  station.head.paths[0].water = 100.0
  station.expect_true_wind(second)
  station
}

// The first path has just been blocked, in air that's suddenly 8 °C colder, so the others wait.
pub fn waiting_station() -> Station {
  var station = station_on_three_paths()
  station.head.paths[0].water = 100.0
  station.head.celsius = 2.0
  station
}

pub fn Station.blow_knots(edit self, from: F64, speed: F64) {
  @head.blow(from, speed * 1_852.0 / 3_600.0)
}

// From now on, every pulse skips this many waves.
pub fn Station.skip_waves(edit self, waves: u8) {
  for edit path in @head.paths { path.forced_skips = [waves, waves] }
}

// From now on, the second path's back pulse and the third path's out pulse skip a wave.
pub fn Station.skip_unevenly(edit self) {
  @head.paths[1].forced_skips = [0, 1]
  @head.paths[2].forced_skips = [1, 0]
}

// Moves both of the first path's timings.
pub fn Station.shift_first_path(edit self, nanoseconds: F64) {
  for edit delay in @head.paths[0].delays_ns { delay += nanoseconds }
}

pub fn Station.round(edit self) -> Reading {
  reading = with Head = edit @head { @sensor.measure() }
  @tower.record(reading.wind)
  reading
}

pub fn Station.run(edit self, rounds: Int) {
  for _ in 0..rounds { _ = @round() }
}

// Whether a reading is within 1 cm/s of the simulated wind.
pub fn Station.is_true(self, reading: Reading) -> Bool {
  measured = reading.wind else return false
  (F64(measured.east) - 1000.0 * @head.east).abs() <= 10.0
    and (F64(measured.north) - 1000.0 * @head.north).abs() <= 10.0
}

pub fn Station.speed_and_gust(self) -> (Int, Int) {
  report = @tower.report()
  (knots(report.speed), knots(report.gust))
}

pub fn Station.expect_true_wind(edit self, rounds: Int) {
  for _ in 0..rounds {
    reading = @round()
    expect @is_true(reading)
  }
}

pub fn Station.expect_no_wind(edit self, rounds: Int) {
  for _ in 0..rounds { expect @round().wind is none }
}

// Has the two clear paths skip unevenly, for some rounds that must have no wind.
pub fn Station.expect_late_paths_refused(edit self, rounds: Int) {
  @skip_unevenly()
  @expect_no_wind(rounds)
  @skip_waves(0)
}

// Plays some rounds, numbered from 1. In a late one, every pulse skips a wave and there must be no
// wind. The others must give the true wind from the round `first` on, and none before it.
pub fn Station.expect_wind_from(edit self, first: Int?, rounds: Int, is_late: fn(Int) -> Bool) {
  for round in 1..=rounds {
    @skip_waves(u8(Int(is_late(round))))
    if not is_late(round) and first is some(from) and round >= from {
      @expect_true_wind(1)
    } else {
      @expect_no_wind(1)
    }
  }
}
