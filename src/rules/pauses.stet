// What starts and ends a pause, after a failed try, a busy channel or a refusal. queue and move
// make their own claims on a first alarm.

part of station

// A pause only follows a try that has timed out, and not if a lost neighbor is owed its extra try.
spec fn Next.pauses_after_a_failure(self) -> Bool {
  every i, link in @before.links {
    after = @after.links[i]
    after.pause.until == link.pause.until
      or (i == @before.callee
        and @before.phase is :calls(_) | :awaits_receipt(_)
        and not (after.tries.is_lost() and link.tries.extra is :earned)
        and after.pause.until <= @now + @after.pause_limit(link))
  }
}

// A pause only follows a busy channel, and lasts at most the neighbor's period. A first alarm ends
// one, just as if the host had queued it.
spec fn Hear.pauses_for_a_busy_channel(self) -> Bool {
  every i, link in @before.links {
    after = @after.links[i]
    if has_first_alarm(link, after) {
      after.is_due_for_first_alarm(@now, @after.hold)
    } else {
      after.pause.until == link.pause.until
        or (i == @after.callee
          and @before.phase is :awaits_quiet(_)
          and after.pause.until <= @now + @after.period_of(link))
    }
  }
}

spec fn Change.lengthens_no_pause(self) -> Bool {
  every i, link in @before.links { @after.links[i].pause.until <= link.pause.until }
}

// Whether a kind is full or paused goes by what a receipt says of that kind alone, unless none of
// it is left.
spec fn Hear.notes_refusals(self) -> Bool {
  settings = @after.settings
  every i, link in @before.links {
    after = @after.links[i]
    every kind: Kind {
      if @receipt_from(i) is not none and after.outbox.lane(kind).size == 0 {
        after.refusals(kind) == Refusals.new()
      } else if @receipt_from(i) is some(confirmed) {
        after.refusals(kind).follows(
          link.refusals(kind),
          @now,
          link.numbering.unconfirmed.count(kind),
          confirmed.count(kind),
          @after.period_of(link),
          if kind is :urgent { settings.longest_urgent_pause } else { settings.longest_pause },
        )
      } else {
        after.refusals(kind) == link.refusals(kind)
      }
    }
  }
}

spec fn Change.leaves_the_refusals(self) -> Bool {
  every i, link in @before.links { @after.links[i].has_refusals_of(link) }
}

spec fn Station.period_of(self, link: Link) -> Period {
  link.aim.rhythm?.period else @settings.longest_period
}

spec fn Station.pause_limit(self, link: Link) -> Duration {
  if link.outbox.urgent.size > 0 { @settings.longest_urgent_pause } else { @settings.longest_pause }
}
