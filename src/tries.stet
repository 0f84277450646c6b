// How the tries to reach one neighbor have gone, and what they owe the allowance. A try is a call
// and the batches that follow it.

import ./allowance { Allowance, charge }
import ./rhythm { Uptime }

const failures_to_lose = 8

// What a try comes to if it times out: a failure, one that the allowance pays for, or neither,
// because it has had a receipt.
pub type Attempt = uncharged | charged | confirmed

// The one try outside the allowance that a lost neighbor can have before its next receipt. An alarm
// earns it even if the neighbor isn't lost yet, since the try that's under way may be the eighth.
pub type ExtraTry = unearned | earned | used

pub type Tries {
  // The tries in a row that got no receipt.
  pub readonly failures: Int where 0 <= it <= failures_to_lose = 0,
  pub readonly latest: Attempt = :uncharged,
  pub readonly extra: ExtraTry = :unearned,
  // When the allowance will have paid for the last try that was charged. A receipt leaves this, or
  // a neighbor that came and went could run up a debt without end.
  pub readonly repaid_at: Duration = 0s,
}
  claim if @extra is :used { @failures == failures_to_lose }

pub fn Tries.new() -> Tries { Tries {} }

pub fn Tries.is_lost(self) -> Bool { @failures == failures_to_lose }

// Whether the next try has to come out of the allowance.
pub fn Tries.is_rationed(self) -> Bool { @is_lost() and @extra is not :earned }

// Whether the next try is the extra one.
pub fn Tries.is_owed_extra(self) -> Bool { @is_lost() and @extra is :earned }

pub fn Tries.earn_extra(edit self) {
  if @extra is :unearned { @extra = :earned }
}

// An extra try that's given up like this can be earned again.
pub fn Tries.give_up_extra(edit self) {
  if @extra is :earned { @extra = :unearned }
}

pub fn Tries.begin(edit self) {
  @latest = if @is_rationed() { :charged } else { :uncharged }
  if @is_owed_extra() { @extra = :used } else { @give_up_extra() }
}

pub fn Tries.note_receipt(edit self) {
  @failures = 0
  @latest = :confirmed
  if @extra is :used { @extra = :unearned }
}

pub fn Tries.note_timeout(edit self) {
  if @latest is not :confirmed { @failures = min(@failures + 1, failures_to_lose) }
}

// Pays for a try that has just ended, if it's one to be charged. all_repaid_at is when the
// allowance will have paid for the tries to every neighbor.
pub fn Tries.settle(
  edit self,
  from: Duration,
  now: Uptime,
  edit all_repaid_at: Duration,
  allowance: Allowance,
) {
  if @latest is not :charged { return }
  all_repaid_at = charge(all_repaid_at, from, now, allowance)
  @repaid_at = all_repaid_at
}
