// A station wakes for the neighbor whose turn it is, and alarms go first. Station.plan says which
// neighbor it calls, and Link.due when readings fall due.

part of station

// A station that's idle sends nothing until it has listened for quiet.
spec fn Next.listens_first(self) -> Bool {
  if @before.phase is :idle { @is_between_exchanges() }
}

// Unless it's in an exchange, the station is either calling for readings or will wake in time to.
spec fn Next.attends_to_readings(self) -> Bool {
  if @is_between_exchanges() and @before.phase is not :awaits_quiet(_) {
    @after.attends_to_readings(@now, @action)
  }
}

// A neighbor uses up its turn when the station begins a call to it, and at no other time.
spec fn Next.counts_the_turn(self) -> Bool {
  is_begun = @after.phase is :awaits_quiet(_) and @before.phase is not :awaits_quiet(_)
  every i, link in @before.links {
    @after.links[i].turn_at == if is_begun and i == @after.callee { @now } else { link.turn_at }
  }
}

spec fn Change.begins_no_call(self) -> Bool {
  @after.callee == @before.callee
    and (@after.phase is not :calls(_) or @before.phase is :calls(_))
    and every i, link in @before.links { @after.links[i].turn_at == link.turn_at }
}

// The rest of a delivery follows its receipt, unless it was refused, or it's routine and alarms are
// due for another neighbor that isn't full for them.
spec fn Hear.goes_on_with_the_delivery(self) -> Bool {
  if @before.phase is :awaits_receipt(sent) and @confirmed is not none {
    link = @after.links[@before.callee]
    goes_on = link.offers(:urgent, @now)
      or (link.offers(:routine, @now) and not @after.is_unrefused_alarm_ready(@now, link.address))
    @after.phase == if sent.has_more and goes_on { :owes_batch } else { :idle }
  }
}

// Whether an urgent reading is waiting, for a neighbor that isn't full for it, and that no pause or
// allowance holds back.
spec fn Station.is_unrefused_alarm_ready(self, now: Uptime, apart_from: Address?) -> Bool {
  any link in @links {
    link.address != apart_from
      and link.has_any_alarm_due(now)
      and not link.refusals(:urgent).is_full
  }
}

// Whether a neighbor may be called next: it's due, and it isn't going ahead of urgent readings. It
// may go ahead of those for another that has had a turn since this one fell due, if that one is
// full for them or both are lost.
spec fn Station.may_call(self, now: Uptime, link: Link) -> Bool {
  link.due(@hold) is some(due) and due <= now and every other in @links {
    if not link.has_unpaused(:urgent, now) and other.has_any_alarm_due(now) {
      due <= other.turn_at
        and (other.refusals(:urgent).is_full
          or (link.tries.is_lost() and other.tries.is_rationed()))
    }
  }
}

// Whether it's this neighbor's turn: of those that may be called, none had its last one longer ago.
spec fn Station.has_turn(self, now: Uptime, link: Link) -> Bool {
  @may_call(now, link) and every other in @links {
    if @may_call(now, other) { link.turn_at <= other.turn_at }
  }
}

// Whether a neighbor may be called while it's the turn of first: it's that one, or its call would
// be over in time for that one's.
spec fn Station.may_go(self, now: Uptime, link: Link, first: Link) -> Bool {
  link.address == first.address
    or (@may_call(now, link)
      and @first_window(now, link).until + @handover() <= @first_window(now, first).from)
}

// Whether the station is beginning a call that it may make. Or else it rests, and wakes when the
// next link falls due. If some are due already, it also wakes in time for the first window of each
// that may go, even if the radio is late.
spec fn Station.attends_to_readings(self, now: Uptime, action: Action) -> Bool {
  if @phase is :awaits_quiet(_) {
    return @links.get(@callee) is some(link) and @may_call(now, link)
  }

  action is :sleep(until) | :listen(until)
    and @is_up_when_due(now, until)
    and if @links.any(link => link.is_due(now, @hold)) {
      any first in @links {
        @has_turn(now, first) and every link in @links {
          if @may_go(now, link, first) {
            until + @waits.for_radio + @lead() <= @first_window(now, link).from
          }
        }
      }
    }
}

// Whether a rest ends by the time that any link falls due.
spec fn Station.is_up_when_due(self, now: Uptime, until: Duration) -> Bool {
  every link in @links {
    if link.due(@hold) is some(due) and due > now { until <= due }
  }
}
