// Limits the radio time that failed tries to lost neighbors take.
//
// The allowance comes in steadily, and up to a day's can be saved. A failed try is charged once
// it's over, which may leave a debt, and its neighbor then waits until the debt so far is repaid.
// So no try is too long to be made, and the neighbors get their next ones in the order of their
// last.

import ./rhythm { Uptime }

pub type Allowance = Duration where 1s <= it <= 24h

// When the allowance will have paid for one more try, given when it will have for the earlier ones.
pub fn charge(
  repaid_at: Duration,
  from: Duration,
  until: Uptime,
  allowance: Allowance,
) -> Duration {
  max(repaid_at, until - 24h) + time_to_earn(until - from, allowance)
}

// This rounds up. The whole days are counted apart, so that the rest always fits in an Int.
fn time_to_earn(cost: Duration, allowance: Allowance) -> Duration {
  rest = 24h.micros().mul_div((cost % allowance).micros(), allowance.micros(), :ceiling) else never
  24h * (cost / allowance) + rest * 1us
}
