// A low-power link layer that learns when each sleeping neighbor will next listen.

pub module

import ./src/drift
import ./src/frame
import ./src/meter
import ./src/reading
import ./src/rhythm

pub type Celsius = drift.Celsius
pub type Drift = drift.Drift
pub type Ppm = drift.Ppm
pub type Uptime = rhythm.Uptime

pub type Meter = meter.Meter
pub type Mode = meter.Mode
pub type Power = meter.Power

pub type Address = reading.Address
pub type Batch = reading.Batch
pub type Frame = frame.Frame
pub type Reading = reading.Reading
