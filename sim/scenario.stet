// What to simulate, and what comes of it.

import math { tau }
import ../wakeup { Address, Calls, Meter, Period, Settings }
import ./crystal { Crystal }

// The simulated clocks are only exact to a microsecond for about a century.
pub type Length = Duration where 0s <= it <= 876_000h
pub type Interval = Length where it > 0s
pub type Probability = F64 where 0.0 <= it <= 1.0

// The defaults swing between -32 °C and 8 °C.
pub data Weather { mean_celsius: i8 = -12, daily_swing: u8 = 6, spell_swing: u8 = 14 }

// Cold spells and thaws come round every eleven days.
pub fn Weather.celsius(self, time: Duration) -> F64 {
  days = time.float_seconds() / 86_400.0
  F64(@mean_celsius)
    + F64(@daily_swing) * (tau * days).sin()
    + F64(@spell_swing) * (tau * days / 11.0).sin()
}

// A time in which a station's antenna is buried, so that it neither hears nor is heard.
pub data Outage { from: Length, until: Length }

// A station starts afresh at this time, or once its radio has finished what it's doing. That begins
// a new rhythm, and loses its queues and what it knew of its neighbors.
pub data Restart {
  at: Length,
  // Its period from then on, if that changes.
  period: Period? = none,
}

pub data Site {
  address: Address,
  // Where it sends its own readings and those that it hears. With no neighbor, it collects them,
  // and with just one it's a relay.
  sends_to: Address? = none,
  settings: Settings = Settings {},
  crystal: Crystal = Crystal {},
  // Degrees above the weather's temperature.
  warmer_by: i8 = 0,
  first_sample: Length = 0s,
  outage: Outage? = none,
  // Further neighbors. The site's readings, and those that it hears, go to each neighbor in turn.
  also_sends_to: List<Address> = [],
  restart: Restart? = none,
}

// The time is in true microseconds.
internal fn Site.is_buried(self, time: Int) -> Bool {
  @outage is some(outage) and outage.from <= time * 1us < outage.until
}

// All the sites are in range of each other, and frames that overlap are lost.
pub data Scenario {
  sites: List<Site>,
  length: Length = 24h * 180,
  weather: Weather = Weather {},
  // How often each site measures its temperature and takes a reading.
  sample_every: Interval = 10m,
  urgent_share: Probability = 0.002,
  // The share of frames that a listener misses, apart from collisions.
  loss: Probability = 0.02,
  seed: Int = 1,
}

// The meter and the calls include those from before a restart.
pub data SiteReport {
  address: Address,
  meter: Meter,
  calls: Calls,
  waiting: Int,
  // The readings that were waiting when it restarted.
  lost: Int = 0,
}

// What became of one kind of reading. A delay runs from taking a reading to collecting it.
pub data Tally {
  taken: Int = 0,
  collected: Int = 0,
  // Collected again, because a station restarted or forgot a sender after a receipt was lost.
  repeats: Int = 0,
  // Dropped because a queue was full, where it was taken or at a site with several neighbors.
  refused: Int = 0,
  total_delay: Duration = 0s,
  longest_delay: Duration = 0s,
}

pub data Report { sites: List<SiteReport>, routine: Tally, urgent: Tally }
