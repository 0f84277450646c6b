// The package's laws. This file is only here for its proofs, and users can't import it.
// They take a call as far as a window that holds a listening moment, and src/proved_waits.stet goes
// on from there.

import ./src/aim { measure }
import ./src/drift { Ppm }
import ./src/frame { Answer }
import ./src/radio { Latency, Radio }
import ./src/rhythm { Instant, Period, Rhythm, Uptime, Window }

// The most that one period can differ between two clocks, rounded up to a whole microsecond.
spec fn leeway(period: Period, ppm: Ppm) -> Int { (period.micros() * ppm + 999_999) / 1_000_000 }

// Whether a neighbor's listening moments, in microseconds on our clock, keep to the bound on drift.
// Each gap may be anything in range, so the clock can wander.
spec fn keeps_time(moments: [Int], period: Int, most: Int) -> Bool {
  every i in 1..moments.size {
    period - most <= moments[i] - moments[i - 1] <= period + most
  }
}

spec fn has_one_between(moments: [Int], from: Int, until: Int) -> Bool {
  any i in 0..moments.size { from <= moments[i] <= until }
}

spec fn spans(window: Window, moments: [Int]) -> Bool {
  has_one_between(moments, window.from.micros(), window.until.micros())
}

// The moments start before the call and go on after it, which is to say that the neighbor is
// running. A stranger is called for the longest period, so its own may be shorter.
pub proof fn a_sweep_spans_a_moment(
  window: Window,
  longest: Period,
  period: Period,
  ppm: Ppm,
  moments: [Int],
) {
  require window.covers(longest, ppm) and period <= longest
  require keeps_time(moments, period.micros(), leeway(period, ppm))
  require moments.size > 0 and moments[0] <= window.from.micros() <= moments[moments.size - 1]

  claim spans(window, moments)
}

// The moments start with the one that was measured, and go on until after the call.
pub proof fn a_call_spans_a_moment(rhythm: Rhythm, now: Instant, moments: [Int]) {
  require keeps_time(moments, rhythm.period.micros(), leeway(rhythm.period, rhythm.ppm))
  require moments.size > 0 and moments[0] <= now.micros()
  require (moments[0] - rhythm.woke_at.micros()).abs() <= rhythm.uncertainty.micros()
  require moments[moments.size - 1] > rhythm.window(now).until.micros()

  claim spans(rhythm.window(now), moments)

  if rhythm.window(now).is_aimed {
    an_aimed_call_is_tight(rhythm, now)
    at = min(rhythm.periods_until(now), moments.size - 1)
    drift_adds_up(moments, rhythm.period.micros(), leeway(rhythm.period, rhythm.ppm), at)
  } else {
    // Drift has made aiming useless, so the call covers a whole period.
    a_sweep_spans_a_moment(rhythm.window(now), rhythm.period, rhythm.period, rhythm.ppm, moments)
  }
}

// How long an answer took from the neighbor's look at its clock to ours, apart from its airtime.
pub data Delays { to_send: Latency, to_hear: Latency }

// Whether an answer that we heard now tells of this moment on our clock. The time between them can
// be out by the bound on drift, and by a microsecond for each clock's rounding.
spec fn tells_of(
  moment: Int,
  now: Uptime,
  answer: Answer,
  ppm: Ppm,
  radio: Radio,
  delays: Delays,
) -> Bool {
  passed = (answer.since_wake + delays.to_send + radio.airtime(13) + delays.to_hear).micros()
  max(delays.to_send, delays.to_hear) <= radio.latency
    and ((now.micros() - moment - passed).abs() - 2) * 1_000_000 <= passed * ppm
}

// However late each radio is within its latency, the real moment is within the uncertainty.
pub proof fn an_answer_gives_the_moment(
  moment: Int,
  now: Uptime,
  answer: Answer,
  ppm: Ppm,
  radio: Radio,
  delays: Delays,
) {
  require tells_of(moment, now, answer, ppm, radio, delays)

  spec rhythm = measure(now, answer, ppm, radio)
  claim (moment - rhythm.woke_at.micros()).abs() <= rhythm.uncertainty.micros()
  claim rhythm.period == answer.period and rhythm.ppm == ppm
}

// The uncertainty is no more than the latency, the drift and the rounding call for.
pub proof fn a_measured_moment_is_tight(now: Uptime, answer: Answer, ppm: Ppm, radio: Radio) {
  spec longest = (answer.since_wake + radio.airtime(13) + radio.latency * 2).micros()
  spec beyond_latency = (measure(now, answer, ppm, radio).uncertainty - radio.latency).micros()
  claim (beyond_latency - 3) * 1_000_000 < longest * ppm
}

// An aimed call starts just when the fastest clock within the bound would listen, and ends just
// when the slowest would, so it can't be cut at either end. It's also shorter than a sweep.
pub proof fn an_aimed_call_is_tight(rhythm: Rhythm, now: Instant) {
  require rhythm.window(now).is_aimed

  spec window = rhythm.window(now)
  spec periods = rhythm.periods_until(now)
  spec period = rhythm.period.micros()
  spec most = leeway(rhythm.period, rhythm.ppm)
  spec woke_at = rhythm.woke_at.micros()
  spec uncertainty = rhythm.uncertainty.micros()

  claim periods >= 0
  claim window.from.micros() == woke_at - uncertainty + periods * (period - most)
  claim window.until.micros() == woke_at + uncertainty + periods * (period + most)
  claim window.until.micros() - window.from.micros() < period + most
}

// A station that knows a rhythm only sweeps once the doubt about the next moment fills a period.
pub proof fn a_sweep_is_a_last_resort(rhythm: Rhythm, now: Instant) {
  require not rhythm.window(now).is_aimed

  spec most = leeway(rhythm.period, rhythm.ppm)
  spec doubt = 2 * (rhythm.uncertainty.micros() + rhythm.periods_until(now) * most)

  claim doubt >= rhythm.period.micros() + most
}

proof fn drift_adds_up(moments: [Int], period: Int, most: Int, at: Int) {
  require keeps_time(moments, period, most), 0 <= at < moments.size

  claim at * (period - most) <= moments[at] - moments[0] <= at * (period + most)

  if at > 0 { drift_adds_up(moments, period, most, at - 1) }
}
