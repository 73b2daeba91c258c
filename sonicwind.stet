// A driver for an ultrasonic wind sensor with three sound paths.
//
// Provide a `Head`, call `calibrate` once in still air, and then call `Sensor.measure` four times a
// second. Record each reading's wind in a `Summary`, and ask that for a report, or in an
// `Airfield`, and ask that for a briefing. Speeds are in millimeters a second, and times in
// nanoseconds.

pub module

must not panic

import ./air { Air }
import ./airfield
import ./arc
import ./briefing
import ./calibration { remove_delays }
import ./channel { Channel, Heard, was_heard }
import ./compass
import ./head { Gain, Head, PathIndex }
import ./history
import ./summary
import ./units
import ./wind { solve, speed_of_sound }

pub type Speed = compass.Speed

pub type Wind = wind.Wind
pub type Component = wind.Component
pub type Reading = wind.Reading
pub type PathState = wind.PathState

pub type Calibration = calibration.Calibration
pub type Delays = calibration.Delays
pub type Delay = calibration.Delay
pub type Temperature = calibration.Temperature
pub type CalibrationError = calibration.CalibrationError
pub type CalibrationFault = calibration.CalibrationFault

pub type Summary = summary.Summary
pub type Report = summary.Report
pub type Unavailable = history.Unavailable
pub type Bearing = compass.Bearing

pub type Airfield = airfield.Airfield
pub type Runways = airfield.Runways
pub type UnknownRunway = airfield.UnknownRunway
pub type Limits = briefing.Limits
pub type Knots = units.Knots
pub type Briefing = briefing.Briefing
pub type RunwayWind = briefing.RunwayWind
pub type Arc = arc.Arc
pub type Tens = arc.Tens

pub const rounds_per_second = history.rounds_per_second

// Measures the delays. The head has to be dry and covered, and the temperature right to about 1 °C.
pub fn calibrate(temperature: Temperature) -> Calibration fails CalibrationError uses Head {
  claim terminates

  calibration.calibrate(temperature)
}

pub type Sensor {
  delays: [Delays; 3],
  channels: [Channel; 3],
  air: Air,
  // The latest round's arrival times.
  heard: ProofOnly<[Heard; 3]> = proof_only([:silent; 3]),
}

// The latest round's travel times.
internal spec fn Sensor.pairs(self) -> [wind.Pair; 3] {
  [
    remove_delays(@delays[0], @heard[0]),
    remove_delays(@delays[1], @heard[1]),
    remove_delays(@delays[2], @heard[2]),
  ]
}

pub fn Sensor.new(calibrated: Calibration) -> Sensor {
  Sensor { delays: calibrated.paths, channels: [Channel.new(); 3], air: Air.new() }
}

// Fires every path in both directions, returns the wind, and adjusts the gains and heaters.
pub fn Sensor.measure(edit self) -> Reading uses Head {
  claim terminates
  claim (result.wind is not none) == result.has_two_good_paths()

  // The reading is what Air.read makes of the head's latest echoes, so its laws hold here too.
  claim was_heard(0, @heard[0]) and was_heard(1, @heard[1]) and was_heard(2, @heard[2])
  claim (result, @air) == air.after_reading(old @air, @pairs())
  claim @delays == old @delays

  // The wind is only withheld if the speed of sound has jumped.
  claim result == solve(@pairs()) or result.wind is none
  claim if solve(@pairs()).wind is some(solved)
      and (old @air).is_steady(speed_of_sound(@pairs(), solved)) {
    result == solve(@pairs())
  }

  // Two blocked paths give no wind.
  claim if Int(was_heard(0, :silent)) + Int(was_heard(1, :silent)) + Int(was_heard(2, :silent))
      >= 2 {
    result.wind is none
  }

  first = @channels[0].listen(0)
  second = @channels[1].listen(1)
  third = @channels[2].listen(2)
  heard = [first, second, third]
  @heard = proof_only(heard)
  reading = @air.read([
    remove_delays(@delays[0], heard[0]),
    remove_delays(@delays[1], heard[1]),
    remove_delays(@delays[2], heard[2]),
  ])
  for path in 0..3 { @channels[path].adapt(path, reading.paths[path] is :good) }
  reading
}

pub fn Sensor.gain(self, path: PathIndex) -> Gain { @channels[path].gain }

pub fn Sensor.is_heating(self, path: PathIndex) -> Bool { @channels[path].is_heated }

// Converts millimeters a second to the nearest knot.
pub fn knots(speed: Int) -> Int { units.knots(speed) }
