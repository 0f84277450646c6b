// When a neighbor is lost, and how its failed tries keep within the allowance. These are what
// proved_allowance.stet supposes of a station. A move's part is in Link.has_given.

part of station

// A try that the allowance may have to pay for only begins once the neighbor's last is repaid.
spec fn Station.has_paid_before_trying(self) -> Bool {
  link = @links.get(@callee) else return true
  is_charged = match @phase {
    :awaits_quiet(_) => link.tries.is_rationed()
    :calls(_) | :owes_batch | :awaits_receipt(_) => link.tries.latest == :charged
    else => false
  }

  if is_charged { link.tries.repaid_at <= link.turn_at }
}

// A try to a lost neighbor is one to be charged, unless it's the extra one, which it uses up.
spec fn Next.rations_the_try(self) -> Bool {
  is_begun = @after.phase is :calls(_) and @before.phase is not :calls(_)
  every i, link in @before.links {
    (tries, was) = (@after.links[i].tries, link.tries)
    if is_begun and i == @after.callee {
      is_lost = was.failures >= 8
      tries.latest == (if is_lost and was.extra is not :earned { :charged } else { :uncharged })
        and tries.extra == (if is_lost and was.extra is not :unearned { :used } else { :unearned })
    } else {
      tries.latest == was.latest and tries.extra == was.extra
    }
  }
}

// A try fails if it times out with no receipt.
spec fn Next.counts_a_failure(self) -> Bool {
  every i, link in @before.links {
    was = link.tries
    has_failed = @before.times_out(@now) and i == @before.callee and was.latest != :confirmed
    @after.links[i].tries.failures
      == if has_failed { min(was.failures + 1, 8) } else { was.failures }
  }
}

// A try is only charged if it times out or a move has left it with no batch, and then from the
// start of its turn.
spec fn Next.charges_a_failure(self) -> Bool {
  gives_up = @before.times_out(@now) or @before.runs_dry(@now)
  if gives_up
      and @before.links.get(@before.callee) is some(tried)
      and tried.tries.latest == :charged {
    @after.repaid_at == charge(@before.repaid_at, tried.turn_at, @now, @after.settings.allowance)
      and every i, link in @before.links {
        @after.links[i].tries.repaid_at
          == if i == @before.callee { @after.repaid_at } else { link.tries.repaid_at }
      }
  } else {
    @after.since(@before).charges_nothing()
  }
}

spec fn Change.charges_nothing(self) -> Bool {
  @after.repaid_at == @before.repaid_at
    and every i, link in @before.links { @after.links[i].tries.repaid_at == link.tries.repaid_at }
}

// A receipt ends a run of failures, even if it confirms nothing. Nothing else that's heard ends one
// or adds to it.
spec fn Hear.ends_the_failures(self) -> Bool {
  every i, link in @before.links {
    tries = @after.links[i].tries
    if i == @before.callee and @confirmed is not none {
      tries.failures == 0 and tries.latest == :confirmed
    } else {
      tries.failures == link.tries.failures and tries.latest == link.tries.latest
    }
  }
}

spec fn Change.leaves_the_failures(self) -> Bool {
  every i, link in @before.links {
    tries = @after.links[i].tries
    tries.failures == link.tries.failures and tries.latest == link.tries.latest
  }
}

// An alarm earns the extra try if it's the first, and nothing else does. For as long as a neighbor
// stays lost, nothing gives back one that it has used.
spec fn Change.earns_extra_tries(self) -> Bool {
  every i, link in @before.links {
    after = @after.links[i]
    after.tries.extra == match link.tries.extra {
      :unearned => if has_first_alarm(link, after) { :earned } else { :unearned }
      :earned => :earned
      :used => if after.tries.is_lost() { :used } else { :unearned }
    }
  }
}

// Whether the wait is over for an answer to a call's last frame, or for a receipt.
spec fn Station.times_out(self, now: Uptime) -> Bool {
  match @phase {
    :calls(call) =>
      call.repeated_at >= call.window.until and now >= call.repeated_at + @waits.for_answer
    :awaits_receipt(sent) => now >= sent.until
    else => false
  }
}
