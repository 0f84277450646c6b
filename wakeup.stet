// A low-power link layer that learns when each sleeping neighbor will next listen.

pub module

// Nobody can climb up and restart a station in winter.
must not panic

import ./src/allowance
import ./src/drift
import ./src/frame
import ./src/meter
import ./src/queue
import ./src/radio
import ./src/reading
import ./src/rhythm
import ./src/senders
import ./src/settings
import ./src/station

pub type Station = station.Station
pub type Action = station.Action
pub type Calls = station.Calls
pub type MoveError = station.MoveError
pub type QueueError = station.QueueError
pub type SetupError = station.SetupError
pub type Uptime = rhythm.Uptime

pub type Address = reading.Address
pub type Batch = reading.Batch
pub type Frame = frame.Frame
pub type Kind = reading.Kind
pub type Reading = reading.Reading

pub type Settings = settings.Settings
pub type Allowance = allowance.Allowance
pub type Capacity = queue.Capacity
pub type SenderCount = senders.SenderCount
pub type Celsius = drift.Celsius
pub type Drift = drift.Drift
pub type Ppm = drift.Ppm
pub type Period = rhythm.Period
pub type Radio = radio.Radio
pub type BitRate = radio.BitRate
pub type FrameSize = radio.FrameSize
pub type Latency = radio.Latency

pub type Meter = meter.Meter
pub type Mode = meter.Mode
pub type Power = meter.Power
