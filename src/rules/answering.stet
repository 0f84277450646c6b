// Whom a station answers, what it takes of a batch, and what it confirms.

part of station

// A call is answered, unless the station has sent one of its own or already owes a reply, or too
// many answers at this listening moment have brought no batch. Only its sender's batch takes an
// answer off that count.
spec fn Hear.grants_an_answer(self) -> Bool {
  moment = @before.moment_number(@now)
  if @before.phase is :idle | :awaits_batch(_) | :awaits_quiet(_)
      and @message is some(Message { to, from, body: :call })
      and to == @after.address
      and @before.answers.allows(moment, from) {
    @after.phase == :owes_answer(from)
      and @after.reply_at == @now + @after.waits.for_radio
      and @after.answers.adds(@before.answers, moment, from)
  } else if @arrival is some((from, _)) {
    @after.answers.clears(@before.answers, from)
  } else {
    @after.since(@before).grants_no_answer()
  }
}

spec fn Change.grants_no_answer(self) -> Bool {
  @after.answers == @before.answers
    and if @after.phase is :owes_answer(_) { @after.phase == @before.phase }
}

// A call that goes unanswered keeps the station awake no longer.
spec fn Hear.lengthens_no_wait(self) -> Bool {
  if @after.phase is :awaits_batch(_) { @after.phase == @before.phase }
}

// An answer is sent when it's owed, and tells of the same listening times.
spec fn Next.sends_the_answer(self) -> Bool {
  if @before.phase is :owes_answer(caller) and @now >= @before.reply_at {
    @after.is_answer(@now, caller, @action)
      and @after.phase is :awaits_batch(expected)
      and expected.caller == caller
  } else {
    @action.sent()?.body is not some(:answer(_))
  }
}

// The batch that was asked for is taken. No other is, and no other is owed a receipt.
spec fn Hear.takes_the_batch(self) -> Bool {
  if @arrival is some((from, delivery)) {
    @after.has_taken(@before, @now, from, delivery, @given)
  } else {
    @given.size == 0 and @after.since(@before).takes_no_batch()
  }
}

spec fn Change.takes_no_batch(self) -> Bool {
  identical(@after.senders, @before.senders)
    and if @after.phase is :owes_receipt(_) { @after.phase == @before.phase }
}

// A receipt is sent when it's owed, and at no other time.
spec fn Next.sends_the_receipt(self) -> Bool {
  if @before.phase is :owes_receipt(received) and @now >= @before.reply_at {
    @action.sent()
      == Message { to: received.caller, from: @after.address, body: :receipt(received.receipt) }
  } else {
    @action.sent()?.body is not some(:receipt(_))
  }
}

// Whether this is an answer that gives the station's period, its latest listening moment and the
// epoch of the caller's last batch.
spec fn Station.is_answer(self, now: Uptime, caller: Address, action: Action) -> Bool {
  action.sent() is some(Message { to, from, body: :answer(answer) })
    and (to, from, answer.period) == (caller, @address, @settings.period)
    and answer.last_epoch == @senders.last_epoch(caller)
    and @schedule().is_moment(now.micros() - answer.since_wake.micros())
}

// Whether this is an earlier station that has taken the new readings that it confirms of a batch. A
// relay has queued them, and any other has given them to its host.
spec fn Station.has_taken(
  self,
  before: Station,
  now: Uptime,
  from: Address,
  delivery: Delivery,
  given: Batch,
) -> Bool {
  intake = before.intake(from, delivery)
  taken = delivery.batch.between(intake.repeats, intake.confirmed)
  @phase is :owes_receipt(received)
    and (received.caller, received.receipt.sequence) == (from, delivery.sequence)
    and received.receipt.confirmed == intake.confirmed
    and @senders.notes(before.senders, from, intake.reached)
    and if @uplink is some(index) {
      given.size == 0
        and index < min(@links.size, before.links.size)
        and @links[index].outbox.relays(before.links[index].outbox, taken.readings(), now)
    } else {
      given == taken
    }
}
