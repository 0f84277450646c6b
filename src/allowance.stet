// Limits the radio time that failed tries to lost neighbors take.
//
// The allowance comes in steadily, and up to a day's can be saved. A failed try is charged once
// it's over, which may leave a debt, and its neighbor then waits until the debt so far is repaid.
// So no try is too long to be made, and the neighbors get their next ones in the order of their
// last.

import ./rhythm { Uptime }

pub type Allowance = Duration where 1s <= it <= 24h

// When the allowance will have paid for one more try, given when it will have for the earlier ones.
pub fn charge(
  repaid_at: Duration,
  from: Duration,
  until: Uptime,
  allowance: Allowance,
) -> Duration {
  // It's later by the time in which the allowance comes to the try's length, to the microsecond,
  // unless that's past the end of the clock.
  spec start = max(repaid_at, until - 24h)
  spec surplus = (result.micros() - start.micros()) * allowance.micros()
    - (until.micros() - from.micros()) * 24h.micros()
  claim if 0s <= from <= until {
    result >= start and surplus < allowance.micros() and (surplus >= 0 or result > 8_760_000h)
  }

  max(repaid_at, until - 24h) + time_to_earn(until - from, allowance)
}

// This rounds up. The whole days are counted apart, so that the rest always fits in an Int.
fn time_to_earn(cost: Duration, allowance: Allowance) -> Duration {
  spec surplus = result.micros() * allowance.micros() - cost.micros() * 24h.micros()
  claim if cost >= 0s {
    result >= 0s and surplus < allowance.micros() and (surplus >= 0 or result > 8_760_024h)
  }

  rest = 24h.micros().mul_div((cost % allowance).micros(), allowance.micros(), :ceiling) else never
  spec exact = 24h.micros() * (cost / allowance) + rest
  prove 0 <= exact * allowance.micros() - cost.micros() * 24h.micros() < allowance.micros()
  24h * (cost / allowance) + rest * 1us
}
