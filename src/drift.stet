// The stated bound on how fast two stations' clocks can drift apart.

pub type Celsius = i8

// Parts per million: microseconds gained or lost in a second. Every Drift stays in this range.
pub type Ppm = Int where 0 <= it <= 100_000

// A watch crystal runs fastest at this temperature, and slows with the square of the distance.
const turnover = 25

// The defaults cover crystals of ±20 ppm and 0.028 to 0.040 ppm/°C², in stations up to 10 °C apart.
pub data Drift {
  // The most that two clocks differ at 25 °C.
  base_ppm: u16 = 60,
  // What each squared degree away from 25 °C adds, in parts per billion.
  curve_ppb: u8 = 24,
}

// The most that a neighbor's clock can differ from that of a station at this temperature.
pub fn Drift.at(self, celsius: Celsius) -> Ppm {
  spec billionths = @base_ppm * 1000 + @curve_ppb * (celsius - 25) * (celsius - 25)
  claim billionths <= result * 1000 < billionths + 1000

  degrees = Int(celsius) - turnover
  @base_ppm + (degrees * degrees * @curve_ppb).ceil_div(1000)
}

// The bound at whichever temperature makes it largest.
pub fn Drift.worst(self) -> Ppm {
  claim every celsius: Celsius { @at(celsius) <= result }

  @at(-128)
}

pub proof fn colder_is_never_tighter(drift: Drift, cold: Celsius, mild: Celsius) {
  require cold <= mild <= 25

  claim drift.at(cold) >= drift.at(mild)
}

// A length of time that's counted off on one clock without a fresh look at the other.
pub type Span = Duration where 0s <= it <= 2h

// The most that two clocks can drift apart during a span, rounded up to a whole microsecond.
pub fn slip(span: Span, ppm: Ppm) -> Duration {
  claim 0 <= result.micros() * 1_000_000 - span.micros() * ppm < 1_000_000
  claim 0s <= result <= span / 10 + 1us

  (span.micros() * ppm).ceil_div(1_000_000) * 1us
}
