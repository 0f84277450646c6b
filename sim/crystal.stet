// A simulated station's clock, which runs at its own rate and slows in the cold.

// The defaults are those of a typical watch crystal.
pub data Crystal {
  // How fast it runs at 25 °C.
  error_ppm: i16 = 0,
  // How much it slows for each squared degree away from that, in parts per billion.
  curve_ppb: u8 = 34,
}

// Times are in microseconds. A float holds a century of them to better than one.
pub type StationClock { crystal: Crystal, set_at: Int, reading_then: F64, rate: F64 = 1.0 }

// A clock that reads zero at this true time.
pub fn StationClock.new(crystal: Crystal, time: Int) -> StationClock {
  StationClock { crystal, set_at: time, reading_then: 0.0 }
}

pub fn StationClock.set_temperature(edit self, time: Int, celsius: F64) {
  @reading_then = @exact_reading(time)
  @set_at = time
  slowing_ppb = F64(@crystal.curve_ppb) * (celsius - 25.0).powi(2)
  @rate = 1.0 + F64(@crystal.error_ppm) / 1e6 - slowing_ppb / 1e9
}

// What the clock says at a true time.
pub fn StationClock.reading(self, time: Int) -> Duration { whole(@exact_reading(time)) * 1us }

// The first true time at which the clock says this, or more.
pub fn StationClock.time_of(self, reading: Duration) -> Int {
  var time = @set_at + whole((F64(reading.micros()) - @reading_then) / @rate)
  while @reading(time) < reading { time += 1 }
  time
}

fn StationClock.exact_reading(self, time: Int) -> F64 {
  @reading_then + F64(time - @set_at) * @rate
}

fn whole(micros: F64) -> Int {
  micros.to_int() else panic("a simulated time is out of range")
}
