// What a station knows of when one neighbor listens, and so when to call it.

import ./drift { Ppm, slip }
import ./frame { Answer, answer_size }
import ./radio { Radio, rounding }
import ./rhythm { Instant, Period, Rhythm, Uptime, Window, sweep }
import ./settings { Settings }

pub type Aim {
  pub readonly rhythm: Rhythm? = none,
  // The calls in a row that went unanswered while the rhythm was known.
  misses: Int = 0,
}

pub fn Aim.new() -> Aim { Aim {} }

// When to call, given the bound on drift at the present temperature.
pub fn Aim.window(self, now: Instant, ppm: Ppm, settings: Settings) -> Window {
  rhythm = @rhythm else return @sweep(now, ppm, settings)
  rhythm.window(now)
}

pub fn Aim.sweep(self, now: Instant, ppm: Ppm, settings: Settings) -> Window {
  sweep(now, @period(settings), ppm)
}

// What becomes of a call's window if the bound on drift changes once the call has begun. A wider
// aim would have had to start earlier, so only a whole period is still sure to hold a moment.
pub fn Aim.stretch(self, window: Window, ppm: Ppm, settings: Settings) -> Window {
  if window.is_aimed and @rhythm is some(rhythm) and ppm <= rhythm.ppm { return window }
  period = @period(settings)
  until = max(window.until, window.from + period + slip(period, ppm))
  Window { from: window.from, until, is_aimed: false }
}

// Whether a window is one that proved.stet shows to hold one of this neighbor's moments: an aim by
// the rhythm as it's known now, or a sweep that's long enough for this bound.
pub spec fn Aim.is_spanned_by(self, window: Window, ppm: Ppm, settings: Settings) -> Bool {
  if window.is_aimed {
    @rhythm is some(rhythm) and any now: Instant { rhythm.window(now) == window }
  } else {
    window.covers(@rhythm?.period else settings.longest_period, ppm)
  }
}

pub fn Aim.period(self, settings: Settings) -> Period {
  @rhythm?.period else settings.longest_period
}

// The rhythm that's given by an answer that ended now, or up to one latency ago.
pub fn measure(now: Uptime, answer: Answer, ppm: Ppm, radio: Radio) -> Rhythm {
  // The answer may also have begun one latency after it was written, so this is the middle.
  ago = answer.since_wake + radio.airtime(answer_size) + radio.latency
  uncertainty = radio.latency + slip(ago + radio.latency, ppm) + rounding
  Rhythm { woke_at: now - ago, uncertainty, period: answer.period, ppm }
}

pub fn Aim.learn(edit self, now: Uptime, answer: Answer, ppm: Ppm, settings: Settings) {
  // No station has a longer period, so such an answer says nothing about when this one listens.
  if answer.period > settings.longest_period { return }
  @rhythm = measure(now, answer, ppm, settings.radio)
  @misses = 0
}

// Drift that a cold spell has caused stays when it gets milder, so only an answer lowers the bound.
pub fn Aim.widen(edit self, ppm: Ppm) {
  if edit @rhythm is some(rhythm) { rhythm.ppm = max(rhythm.ppm, ppm) }
}

pub fn Aim.count_miss(edit self, now: Uptime, longest_pause: Duration) {
  rhythm = @rhythm else return
  @misses.increment_capped()
  if @misses >= rhythm.misses_to_forget(now, longest_pause) { @rhythm = none }
}
