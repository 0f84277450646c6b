// A wait before the next call, as follows a failed try, a refusal or a busy channel. Its length is
// random, so that callers who collided come apart.

import random { Rng }
import ./rhythm { Period, Uptime }

pub type Pause {
  // The longest that the last pause could have been.
  pub readonly limit: Uptime = 0s,
  pub readonly until: Duration = 0s,
}
  claim @until >= 0s

pub fn Pause.new() -> Pause { Pause {} }

// Each pause has twice the last one's limit, so that a neighbor who is gone or full doesn't drain
// the battery.
pub fn Pause.back_off(edit self, now: Uptime, period: Period, longest: Uptime, edit rng: Rng) {
  @limit = min(max(@limit, period) * 2, longest)
  @until = now + rng.below(@limit.micros() + 1) * 1us
}

// Gives way to another station that's on the air. That's no failure, so the limit doesn't grow.
pub fn Pause.give_way(edit self, now: Uptime, period: Period, edit rng: Rng) {
  @until = now + rng.below(period.micros() + 1) * 1us
}

pub fn Pause.lower_limit(edit self, limit: Uptime) { @limit = min(@limit, limit) }
