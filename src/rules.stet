// The terms that a Station's claims use. Nothing here runs.

part of station

spec fn Station.has_outboxes_of(self, before: Station) -> Bool {
  @links.size == before.links.size
    and every i, link in @links { identical(link.outbox, before.links[i].outbox) }
}

// Whether the same receipts would drop the same readings.
spec fn Station.has_batches_of(self, before: Station) -> Bool {
  @links.size == before.links.size and every i, link in @links {
    link.numbering.sequence == before.links[i].numbering.sequence
      and link.numbering.unconfirmed == before.links[i].numbering.unconfirmed
      and link.numbering.doubt == before.links[i].numbering.doubt
  }
}

// The window of the call that's being made, or is about to be.
spec fn Phase.window(self) -> Window? {
  match self {
    :awaits_quiet(check) => check.window
    :calls(call) => call.window
    else => none
  }
}

// When to give up on the batch or the receipt that's awaited.
spec fn Phase.deadline(self) -> Duration? {
  match self {
    :awaits_batch(expected) => expected.until
    :awaits_receipt(sent) => sent.until
    else => none
  }
}

// Whether this is an earlier phase, apart from a window that may end later.
spec fn Phase.continues(self, before: Phase) -> Bool {
  match (self, before) {
    (:awaits_quiet(check), :awaits_quiet(was)) =>
      check.until == was.until and extends(check.window, was.window)
    (:calls(call), :calls(was)) =>
      call.repeated_at == was.repeated_at and extends(call.window, was.window)
    else => self == before
  }
}

spec fn extends(window: Window, before: Window) -> Bool {
  window.from == before.from and window.until >= before.until
}

// What another station would read from the frame that this action sends.
spec fn Action.sent(self) -> Message? {
  if self is :send(frame) { decode(frame.bytes()) } else { none }
}

// Whether this is a call from this station to the neighbor whose window it's in.
spec fn Station.is_call(self, action: Action) -> Bool {
  @callee < @links.size
    and action.sent() == Message { to: @links[@callee].address, from: @address, body: :call }
}

// Whether this frame holds just the readings that the callee's next receipt can drop.
spec fn Station.is_batch(self, now: Uptime, message: Message) -> Bool {
  if @callee >= @links.size { return false }
  link = @links[@callee]
  message is Message { to, from, body: :batch(delivery) }
    and (to, from, delivery.sequence) == (link.address, @address, link.numbering.sequence)
    and delivery.start == link.numbering.position
    and delivery.batch == link.outbox.batch(link.first_kind(now), link.batch_limit(now))
    and link.numbering.unconfirmed == link.portion(now)
}

spec fn Station.receipt_for(self, received: Received) -> Message {
  Message { to: received.caller, from: @address, body: :receipt(received.receipt) }
}

// The answer in this frame, if it's from the neighbor that's being called.
spec fn Station.awaited_answer(self, bytes: [u8]) -> Answer? {
  link = try @links.get(@callee)
  message = try decode(bytes)
  :answer(answer) = message.body else return none
  is_awaited = @phase is :calls(_) and (message.to, message.from) == (@address, link.address)
  if is_awaited { answer } else { none }
}

// The sender and the batch in this frame, if it's the one that an answer or a receipt asked for.
spec fn Station.awaited_batch(self, bytes: [u8]) -> (Address, Delivery)? {
  :awaits_batch(expected) = @phase else return none
  message = try decode(bytes)
  :batch(delivery) = message.body else return none
  if (message.to, message.from) == (@address, expected.caller) {
    (message.from, delivery)
  } else {
    none
  }
}

// Whether this is an earlier station that has taken the new readings that it confirms of a batch. A
// relay has queued them, and any other has given them to its host.
spec fn Station.has_taken(
  self,
  before: Station,
  now: Uptime,
  from: Address,
  delivery: Delivery,
  given: Batch,
) -> Bool {
  intake = before.intake(from, delivery)
  taken = delivery.batch.between(intake.repeats, intake.confirmed)
  @phase is :owes_receipt(received)
    and (received.caller, received.receipt.sequence) == (from, delivery.sequence)
    and received.receipt.confirmed == intake.confirmed
    and @senders.notes(before.senders, from, intake.reached)
    and if @uplink is some(index) {
      given.size == 0
        and index < min(@links.size, before.links.size)
        and @links[index].outbox.relays(before.links[index].outbox, taken.readings(), now)
    } else {
      given == taken
    }
}

// What this frame confirms, if it's the callee's receipt for the batch that it was just sent.
spec fn Station.confirmed_by(self, bytes: [u8]) -> Portion? {
  link = try @links.get(@callee)
  message = try decode(bytes)
  :receipt(receipt) = message.body else return none
  is_awaited = @phase is :awaits_receipt(_)
    and (message.to, message.from, receipt.sequence)
      == (@address, link.address, link.numbering.sequence)
    and receipt.confirmed.is_within(link.numbering.unconfirmed)
  if is_awaited { receipt.confirmed } else { none }
}

// Whether the waits are the ones that proved_waits.stet shows to be long enough.
spec fn are_waits_for(waits: Waits, settings: Settings) -> Bool {
  opaque
  waits == settings.radio.waits(settings.drift.worst())
}

// When a station listens, in microseconds on its own clock. It starts early for each moment, in
// case the radio is late, and goes on until a call that's under way has been heard.
spec data Schedule { start: Int, period: Int, early: Int, late: Int }

spec fn Station.schedule(self) -> Schedule {
  Schedule {
    start: @meter.started_at.micros(),
    period: @settings.period.micros(),
    early: @waits.for_radio.micros(),
    late: @waits.for_call.micros(),
  }
}

spec fn Schedule.moment(self, count: Int) -> Int { @start + count * @period }

spec fn Schedule.is_moment(self, time: Int) -> Bool {
  opaque
  @period > 0 and (time - @start) % @period == 0
}

// Whether a stretch of time overlaps none of the listening times.
spec fn Schedule.misses(self, from: Int, until: Int) -> Bool {
  every count: Int {
    until <= @moment(count) - @early or @moment(count) + @late <= from
  }
}

// Whether a stretch of time lies within one of the listening times.
spec fn Schedule.holds(self, from: Int, until: Int) -> Bool {
  @period > 0 and until <= @moment((from + @early - @start) / @period) + @late
}

spec fn Schedule.allows(self, now: Uptime, action: Action) -> Bool {
  opaque
  match action {
    :sleep(until) => now < until and @misses(now.micros(), until.micros())
    :listen(until) => now < until and @holds(now.micros(), until.micros())
    :send(_) => false
  }
}

// Whether this is an answer that gives the station's period, its latest listening moment and the
// epoch of the caller's last batch.
spec fn Station.is_answer(self, now: Uptime, caller: Address, action: Action) -> Bool {
  action.sent() is some(Message { to, from, body: :answer(answer) })
    and (to, from, answer.period) == (caller, @address, @settings.period)
    and answer.last_epoch == @senders.last_epoch(caller)
    and @schedule().is_moment(now.micros() - answer.since_wake.micros())
}

// Whether a rest ends by the time that any link falls due.
spec fn Station.is_up_when_due(self, now: Uptime, until: Duration) -> Bool {
  every link in @links {
    if link.due(@hold) is some(due) and due > now { until <= due }
  }
}

// Whether an urgent reading is waiting, for a neighbor that isn't full for it, and that no pause or
// allowance holds back.
spec fn Station.is_unrefused_alarm_ready(self, now: Uptime, apart_from: Address?) -> Bool {
  any link in @links {
    link.address != apart_from
      and link.has_any_alarm_due(now)
      and not link.refusals(:urgent).is_full
  }
}

// Whether a neighbor may be called next: it's due, and it isn't going ahead of urgent readings. It
// may go ahead of those for another that has had a turn since this one fell due, if that one is
// full for them or both are lost.
spec fn Station.may_call(self, now: Uptime, link: Link) -> Bool {
  link.due(@hold) is some(due) and due <= now and every other in @links {
    if not link.has_unpaused(:urgent, now) and other.has_any_alarm_due(now) {
      due <= other.turn_at
        and (other.refusals(:urgent).is_full
          or (link.tries.is_lost() and other.tries.is_rationed()))
    }
  }
}

// Whether it's this neighbor's turn: of those that may be called, none had its last one longer ago.
spec fn Station.has_turn(self, now: Uptime, link: Link) -> Bool {
  @may_call(now, link) and every other in @links {
    if @may_call(now, other) { link.turn_at <= other.turn_at }
  }
}

// Whether a neighbor may be called while it's the turn of first: it's that one, or its call would
// be over in time for that one's.
spec fn Station.may_go(self, now: Uptime, link: Link, first: Link) -> Bool {
  link.address == first.address
    or (@may_call(now, link)
      and @first_window(now, link).until + @handover() <= @first_window(now, first).from)
}

// Whether the station is beginning a call that it may make. Or else it rests, and wakes when the
// next link falls due. If some are due already, it also wakes in time for the first window of each
// that may go, even if the radio is late.
spec fn Station.attends_to_readings(self, now: Uptime, action: Action) -> Bool {
  if @phase is :awaits_quiet(_) {
    return @links.get(@callee) is some(link) and @may_call(now, link)
  }

  action is :sleep(until) | :listen(until)
    and @is_up_when_due(now, until)
    and if @links.any(link => link.is_due(now, @hold)) {
      any first in @links {
        @has_turn(now, first) and every link in @links {
          if @may_go(now, link, first) {
            until + @waits.for_radio + @lead() <= @first_window(now, link).from
          }
        }
      }
    }
}

spec fn Station.pause_limit(self, link: Link) -> Duration {
  if link.outbox.urgent.size > 0 { @settings.longest_urgent_pause } else { @settings.longest_pause }
}

// Whether the wait is over for an answer to a call's last frame, or for a receipt.
spec fn Station.times_out(self, now: Uptime) -> Bool {
  match @phase {
    :calls(call) =>
      call.repeated_at >= call.window.until and now >= call.repeated_at + @waits.for_answer
    :awaits_receipt(sent) => now >= sent.until
    else => false
  }
}

// Whether the call that's being made, if there is one, has readings to follow it with.
spec fn Station.has_readings_for_call(self) -> Bool {
  link = @links.get(@callee) else return true
  now = @meter.now
  match @phase {
    :awaits_quiet(_) => link.has_unpaused(:urgent, now) or link.has_unpaused(:routine, now)
    :calls(_) => link.offers(:urgent, now) or link.offers(:routine, now)
    :owes_batch => link.has_batch(now)
    else => true
  }
}

// Whether a batch is owed now, but a move has left none to send.
spec fn Station.runs_dry(self, now: Uptime) -> Bool {
  @phase is :owes_batch
    and now >= @reply_at
    and @links.get(@callee) is some(link)
    and not link.has_batch(now)
}

// As many of each kind as are waiting for one neighbor and fit in the other's capacity.
spec fn Station.movable(self, from: Link, to: Link) -> Portion {
  (urgent, routine) = (to.outbox.urgent, to.outbox.routine)
  Portion {
    urgent: min(
      from.outbox.urgent.size,
      max(@settings.capacity - (urgent.size - urgent.relayed), 0),
    ),
    routine: min(
      from.outbox.routine.size,
      max(@settings.capacity - (routine.size - routine.relayed), 0),
    ),
  }
}
