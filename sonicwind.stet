// A driver for an ultrasonic wind sensor with three sound paths.

pub module

import ./wind

pub type Component = wind.Component

pub type Wind = wind.Wind
pub type Reading = wind.Reading
pub type PathState = wind.PathState
