// Works out when a call has to start and end, so that a sleeping neighbor is sure to hear it.

import ./drift { Ppm, slip }

// A reading of the station's own clock. The limit of about 1,000 years keeps all sums exact.
pub type Uptime = Duration where 0s <= it <= 8_760_000h

// The time from one of a station's listening moments to the next, by its own clock. It has to fit
// in the 32 bits of microseconds that an answer has for it.
pub type Period = Duration where 1ms <= it <= 1h

// A time that's worked out from a reading of the clock, and so may be a little outside its range.
pub type Instant = Duration where -2h <= it <= 8_760_001h

// How far out a measured moment may be.
pub type Uncertainty = Duration where 0s <= it <= 1h

// A stretch of time, including both ends, that holds one of a neighbor's listening moments. It
// starts at most a period after an Instant.
pub data Window { from: Duration, until: Duration, is_aimed: Bool } where from <= 8_760_002h

// What a station knows of a neighbor, by its own clock.
pub data Rhythm {
  // One of the neighbor's listening moments, give or take the uncertainty.
  woke_at: Instant,
  uncertainty: Uncertainty,
  period: Period,
  // The bound on drift at the harshest temperature since that moment.
  ppm: Ppm,
}

// A window of one whole period, which needs no knowledge of when the neighbor last listened.
pub fn sweep(now: Instant, period: Period, ppm: Ppm) -> Window {
  claim result.from == now and result.covers(period, ppm) and not result.is_aimed

  Window { from: now, until: now + period + slip(period, ppm), is_aimed: false }
}

// Whether a window lasts a whole period of a clock that's slow by this much.
pub spec fn Window.covers(self, period: Period, ppm: Ppm) -> Bool {
  @until.micros() - @from.micros() >= period.micros() + slip(period, ppm).micros()
}

// The first aimed window that hasn't begun yet, or a sweep if drift has made that just as short.
pub fn Rhythm.window(self, now: Instant) -> Window {
  // It's never in the past, and less than a period away unless the moment itself is yet to come.
  claim now <= result.from
  claim if @woke_at <= now { result.from < now + @period }
  claim result.from <= result.until <= result.from + @period + slip(@period, @ppm)

  periods = @periods_until(now)
  expected = @woke_at + @period * periods
  margin = @uncertainty + slip(@period, @ppm) * periods
  whole = sweep(now, @period, @ppm)
  if margin * 2 >= whole.until - whole.from { return whole }
  Window { from: expected - margin, until: expected + margin, is_aimed: true }
}

// Counts from woke_at to the first listening moment that can't have come before now, even if the
// neighbor's clock has run as fast as it may.
pub fn Rhythm.periods_until(self, now: Instant) -> Int {
  shortest_period = @period - slip(@period, @ppm)
  behind = max(now - (@woke_at - @uncertainty), 0s)
  behind.micros().ceil_div(shortest_period.micros())
}

// One missed call is most likely noise, and this many in a row may not be.
const fewest_misses = 3

// A long rhythm takes one more miss for each of these in its period, until it reaches this age.
const period_per_miss = 10s
const longest_patience = 24h

// How many missed calls in a row it takes to stop trusting this rhythm, since the neighbor may have
// restarted or drifted beyond the bound.
//
// With a long period, senders that can't hear each other share few moments and often collide, and
// the sweep that follows costs far more than another aim. So it takes more misses, if the pauses
// are long enough to send them to different moments. That only lasts a day, which leaves time to
// find a neighbor that has restarted before the queues fill.
pub fn Rhythm.misses_to_forget(self, now: Uptime, longest_pause: Duration) -> Int {
  claim result >= 3
  claim (result == 3) == (@period < 10s or now - @woke_at >= 24h or longest_pause <= @period)

  is_patient = longest_pause > @period and now - @woke_at < longest_patience
  if is_patient { fewest_misses + @period / period_per_miss } else { fewest_misses }
}
