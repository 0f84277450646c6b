// The laws on the allowance. This file is only here for its proofs.

import ./allowance { Allowance, charge }
import ./reading { Address }
import ./rhythm { Uptime }

// A try that was charged, and when the allowance would then have paid for it.
pub data Try { to: Address, from: Uptime, until: Uptime, repaid_at: Duration } where from <= until

// Whether these are a station's charged tries, one after another, as Station claims to make them.
// Each is charged to the one account, and none begins until its neighbor's earlier ones are repaid.
spec fn are_charged(tries: [Try], before: Duration, allowance: Allowance) -> Bool {
  every i, each in tries {
    each.repaid_at == charge(repaid_before(tries, i, before), each.from, each.until, allowance)
      and every j in 0..i { tries[j].to != each.to or tries[j].repaid_at <= each.from }
  }
}

spec fn repaid_before(tries: [Try], index: Int, before: Duration) -> Duration {
  if 0 < index <= tries.size { tries[index - 1].repaid_at } else { before }
}

// In microseconds, as are all the Ints here.
spec fn radio_time(tries: [Try]) -> Int {
  tries.sum(each => each.until.micros() - each.from.micros())
}

spec fn has_one_each(tries: [Try]) -> Bool {
  every i in 0..tries.size {
    every j in 0..i { tries[j].to != tries[i].to }
  }
}

// Apart from one for each neighbor, the tries that reach into a stretch of time take at most its
// share of the allowance and one day's.
pub proof fn failed_tries_keep_within_the_allowance(
  tries: [Try],
  before: Duration,
  allowance: Allowance,
  from: Uptime,
  until: Uptime,
) {
  require are_charged(tries, before, allowance)
  require from <= until and every each in tries { from <= each.until and each.from <= until }

  spec day = 24h.micros()
  claim any count in 0..=tries.size {
    radio_time(tries[..count]) * day <= (until.micros() - from.micros() + day) * allowance.micros()
      and has_one_each(tries[count..])
  }

  repaid = tries.find_where(each => each.repaid_at > until) else tries.size
  each_owes_for_one(tries, before, allowance, until, repaid)
  if repaid > 0 {
    repaid_tries_were_earned(tries, before, allowance, from, repaid)
  }
}

// A neighbor waits no longer after a try than the allowance takes to pay for one try for each
// neighbor, with each rounded up to a microsecond. These are all the tries since the station began.
pub proof fn a_lost_neighbor_waits_at_most_a_round(
  tries: [Try],
  allowance: Allowance,
  now: Uptime,
) {
  require are_charged(tries, -24h, allowance)
  require tries.size > 0 and every each in tries { each.until <= now }

  spec wait = tries[tries.size - 1].repaid_at.micros() - now.micros()
  claim any count in 0..=tries.size {
    has_one_each(tries[count..])
      and (wait - (tries.size - count)) * allowance.micros()
        <= radio_time(tries[count..]) * 24h.micros()
  }

  repaid = tries.find_where(each => each.repaid_at > now) else tries.size
  each_owes_for_one(tries, -24h, allowance, now, repaid)
  the_debt_is_for_the_rest(tries, allowance, now, repaid, tries.size)
}

// From the first try that isn't repaid yet, no neighbor has had two.
proof fn each_owes_for_one(
  tries: [Try],
  before: Duration,
  allowance: Allowance,
  now: Uptime,
  first: Int,
) {
  require are_charged(tries, before, allowance) and every each in tries { each.from <= now }
  require 0 <= first <= tries.size and (first == tries.size or tries[first].repaid_at > now)

  claim has_one_each(tries[first..])

  if first < tries.size { each_owes_for_one(tries, before, allowance, now, first + 1) }
}

proof fn repaid_tries_were_earned(
  tries: [Try],
  before: Duration,
  allowance: Allowance,
  from: Uptime,
  count: Int,
) {
  require are_charged(tries, before, allowance) and 0 < count <= tries.size
  require from <= tries[0].until and tries[count - 1].repaid_at <= 8_760_000h

  spec earned_in = tries[count - 1].repaid_at.micros() - from.micros() + 24h.micros()
  claim radio_time(tries[..count]) * 24h.micros() <= earned_in * allowance.micros()

  if count > 1 {
    repaid_tries_were_earned(tries, before, allowance, from, count - 1)
  }
}

proof fn the_debt_is_for_the_rest(
  tries: [Try],
  allowance: Allowance,
  now: Uptime,
  first: Int,
  end: Int,
) {
  require are_charged(tries, -24h, allowance) and every each in tries { each.until <= now }
  require 0 <= first <= end <= tries.size and repaid_before(tries, first, -24h) <= now

  spec wait = repaid_before(tries, end, -24h).micros() - now.micros()
  claim (wait - (end - first)) * allowance.micros() <= radio_time(tries[first..end]) * 24h.micros()

  if end > first {
    the_debt_is_for_the_rest(tries, allowance, now, first, end - 1)
  }
}
