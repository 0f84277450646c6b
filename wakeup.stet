// A low-power link layer that learns when each sleeping neighbor will next listen.

pub module

import ./src/drift

pub type Celsius = drift.Celsius
pub type Drift = drift.Drift
pub type Ppm = drift.Ppm
