// The pauses that follow failed tries and refusals.

import random { Rng }
import ./rhythm { Period, Uptime }

// Doubles the limit, so that a neighbor who is gone or full doesn't drain the battery, and draws a
// pause of up to that. The length is random, so that callers who collided come apart.
pub fn draw_pause(edit limit: Uptime, period: Period, longest: Uptime, edit rng: Rng) -> Duration {
  limit = min(max(limit, period) * 2, longest)
  rng.below(limit.micros() + 1) * 1us
}

// How a neighbor's receipts have gone for one kind of reading.
pub type Refusals {
  pub readonly is_full: Bool = false,
  // A relay passes nothing on during a try, so what it has refused once it would refuse again.
  pub readonly is_in_this_try: Bool = false,
  // The longest that the last pause could have been.
  pub readonly backoff: Uptime = 0s,
  pub readonly paused_until: Duration = 0s,
}
  claim @paused_until >= 0s
  claim @is_full or (@paused_until == 0s and not @is_in_this_try)

pub fn Refusals.new() -> Refusals { Refusals {} }

pub fn Refusals.begin_try(edit self) { @is_in_this_try = false }

// A neighbor isn't full for a kind that has none waiting for it.
pub fn Refusals.note_waiting(edit self, count: Size) {
  if count == 0 { self = Refusals.new() }
}

// Takes note of a receipt, given how many of this kind its batch had and how many it confirms.
pub fn Refusals.note(
  edit self,
  now: Uptime,
  sent: Size,
  confirmed: Size,
  period: Period,
  longest: Uptime,
  edit rng: Rng,
) {
  proved require confirmed <= sent

  claim @follows(old self, now, sent, confirmed, period, longest)

  if confirmed > 0 { self = Refusals.new() }
  if confirmed == sent { return }
  @is_full = true
  @is_in_this_try = true

  // These only went along with the other kind, whose traffic mustn't lengthen their pause.
  if now < @paused_until { return }
  @paused_until = now + draw_pause(edit @backoff, period, longest, edit rng)
}

// Whether these are some earlier refusals, after one more receipt.
pub spec fn Refusals.follows(
  self,
  before: Refusals,
  now: Uptime,
  sent: Size,
  confirmed: Size,
  period: Period,
  longest: Uptime,
) -> Bool {
  if sent == 0 { return self == before }
  if confirmed == sent { return not @is_full and @backoff == 0s }
  @is_full
    and @is_in_this_try
    and if confirmed == 0 and now < before.paused_until {
      (@backoff, @paused_until) == (before.backoff, before.paused_until)
    } else {
      last = if confirmed > 0 { period } else { max(before.backoff, period) }
      @backoff == min(last * 2, longest) and now <= @paused_until <= now + @backoff
    }
}

pub spec fn Refusals.has_pause_of(self, before: Refusals) -> Bool {
  (@is_full, @backoff, @paused_until) == (before.is_full, before.backoff, before.paused_until)
}
