// What starts and ends a pause, after a failed try, a busy channel or a refusal. queue and move
// make their own claims on a first alarm.

part of station

// A pause only follows a try that has timed out, and not if a lost neighbor is owed its extra try.
spec fn Next.pauses_after_a_failure(self) -> Bool {
  every i, link in @before.links {
    after = @after.links[i]
    after.pause.until == link.pause.until
      or (i == @before.callee
        and @before.phase is :calls(_) | :awaits_receipt(_)
        and not (after.tries.is_lost() and link.tries.extra is :earned)
        and after.pause.until <= @now + @after.pause_limit(link))
  }
}

// A pause only follows a busy channel, and lasts at most the neighbor's period. A first alarm ends
// one, just as if the host had queued it.
spec fn Hear.pauses_for_a_busy_channel(self) -> Bool {
  every i, link in @before.links {
    after = @after.links[i]
    if has_first_alarm(link, after) {
      after.is_due_for_first_alarm(@now, @after.hold)
    } else {
      after.pause.until == link.pause.until
        or (i == @after.callee
          and @before.phase is :awaits_quiet(_)
          and after.pause.until
            <= @now + (link.aim.rhythm?.period else @after.settings.longest_period))
    }
  }
}

spec fn Change.lengthens_no_pause(self) -> Bool {
  every i, link in @before.links { @after.links[i].pause.until <= link.pause.until }
}

// Only a receipt changes what was refused.
spec fn Hear.notes_refusals(self) -> Bool {
  every i, link in @before.links {
    if i == @before.callee and @confirmed is some(confirmed) {
      @after.links[i].has_noted_refusals(link, @now, confirmed, @after.settings)
    } else {
      every kind: Kind { @after.links[i].refusals(kind) == link.refusals(kind) }
    }
  }
}

spec fn Change.leaves_the_refusals(self) -> Bool {
  every i, link in @before.links { @after.links[i].has_refusals_of(link) }
}

spec fn Station.pause_limit(self, link: Link) -> Duration {
  if link.outbox.urgent.size > 0 { @settings.longest_urgent_pause } else { @settings.longest_pause }
}
