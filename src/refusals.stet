// How a neighbor's receipts have gone for one kind of reading.

import random { Rng }
import ./pause { Pause }
import ./rhythm { Period, Uptime }

pub type Refusals {
  pub readonly is_full: Bool = false,
  // A relay passes nothing on during a try, so what it has refused once it would refuse again.
  pub readonly is_in_this_try: Bool = false,
  pub readonly pause: Pause = Pause.new(),
}
  claim @is_full or (@pause.until == 0s and not @is_in_this_try)

pub fn Refusals.new() -> Refusals { Refusals {} }

pub fn Refusals.begin_try(edit self) { @is_in_this_try = false }

// A neighbor isn't full for a kind that has none waiting for it.
pub fn Refusals.note_waiting(edit self, count: Size) {
  if count == 0 { self = Refusals.new() }
}

// Takes note of a receipt, given how many of this kind its batch had and how many it confirms.
pub fn Refusals.note(
  edit self,
  now: Uptime,
  sent: Size,
  confirmed: Size,
  period: Period,
  longest: Uptime,
  edit rng: Rng,
) {
  proved require confirmed <= sent

  claim @follows(old self, now, sent, confirmed, period, longest)

  if confirmed > 0 { self = Refusals.new() }
  if confirmed == sent { return }
  @is_full = true
  @is_in_this_try = true

  // These only went along with the other kind, whose traffic mustn't lengthen their pause.
  if now < @pause.until { return }
  @pause.back_off(now, period, longest, edit rng)
}

// Whether these are some earlier refusals, after one more receipt.
pub spec fn Refusals.follows(
  self,
  before: Refusals,
  now: Uptime,
  sent: Size,
  confirmed: Size,
  period: Period,
  longest: Uptime,
) -> Bool {
  if sent == 0 { return self == before }
  if confirmed == sent { return not @is_full and @pause.limit == 0s }
  @is_full
    and @is_in_this_try
    and if confirmed == 0 and now < before.pause.until {
      @pause == before.pause
    } else {
      last = if confirmed > 0 { period } else { max(before.pause.limit, period) }
      @pause.limit == min(last * 2, longest) and now <= @pause.until <= now + @pause.limit
    }
}

pub spec fn Refusals.has_pause_of(self, before: Refusals) -> Bool {
  (@is_full, @pause) == (before.is_full, before.pause)
}
