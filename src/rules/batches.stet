// What a station sends, and that it keeps each reading until its receipt. The numbering is what
// proved_repeats.stet supposes of a sender. queue and move make their own claims on the readings.

part of station

// No call begins with nothing to send, though a move can leave it with nothing later. No batch is
// sent until an answer has settled its epoch.
spec fn Station.is_ready_to_send(self) -> Bool {
  match @phase {
    :awaits_quiet(_) => @callee < @links.size and @links[@callee].outbox.size() > 0
    :owes_batch | :awaits_receipt(_) =>
      @callee < @links.size and @links[@callee].numbering.has_answered
    else => true
  }
}

spec fn Change.keeps_readings_for_the_call(self) -> Bool {
  if @before.has_readings_for_call(@before.meter.now) {
    @after.has_readings_for_call(@after.meter.now)
  }
}

// An answer is followed by a batch, unless a move has left none.
spec fn Next.sends_the_batch(self) -> Bool {
  if @before.phase is :owes_batch and @now >= @before.reply_at {
    if @before.runs_dry(@now) and not @before.has_readings_for_call(@before.meter.now) {
      @is_between_exchanges()
    } else {
      @action.sent()?.body is some(:batch(_)) and @after.phase is :awaits_receipt(_)
    }
  }
}

// What a receipt can drop is settled by the frame that it's for, and by nothing else. From then on,
// the neighbor may have those readings.
spec fn Next.notes_the_batch(self) -> Bool {
  if @action.sent() is some(message) and message.body is :batch(_) {
    @after.is_batch(@now, message) and every i, link in @before.links {
      (numbering, was) = (@after.links[i].numbering, link.numbering)
      if i == @after.callee {
        numbering.sequence != was.sequence
          and numbering.doubt == was.doubt.after_batch(link.portion(@now))
      } else {
        numbering.doubt == was.doubt
      }
    }
  } else {
    @after.has_batches_of(@before)
  }
}

spec fn Change.leaves_the_batches(self) -> Bool { @after.has_batches_of(@before) }

spec fn Next.keeps_the_readings(self) -> Bool { @after.has_outboxes_of(@before) }

// Readings only leave on the receipt for the batch that they were in, and it drops exactly those
// that it confirms and that haven't moved.
spec fn Hear.drops_what_is_confirmed(self) -> Bool {
  every i, link in @before.links {
    outbox = @after.links[i].outbox
    if i == @before.callee and @confirmed is some(confirmed) {
      outbox.leaves(link.outbox, link.numbering.doubt.drops(confirmed))
    } else {
      identical(outbox, link.outbox) or (@after.uplink == i and @arrival is not none)
    }
  }
}

// Only the callee's answer and its receipt change the numbering.
spec fn Hear.moves_the_numbers_on(self) -> Bool {
  every i, link in @before.links {
    numbering = @after.links[i].numbering
    if i == @before.callee and @confirmed is some(confirmed) {
      numbering.follows_receipt(link.numbering, confirmed)
    } else if i == @before.callee and @answer is some(answer) {
      numbering.follows_answer(link.numbering, answer.last_epoch)
    } else {
      numbering == link.numbering
    }
  }
}

spec fn Change.leaves_the_numbers(self) -> Bool {
  every i, link in @before.links { @after.links[i].has_numbers_of(link) }
}

// Alarms go alone once the wait is over for the receipt of a batch that had one.
spec fn Next.parts_the_kinds(self) -> Bool {
  is_unconfirmed = @before.times_out(@now) and @before.phase is :awaits_receipt(_)
  every i, link in @before.links {
    has_lost_alarm =
      is_unconfirmed and i == @before.callee and link.numbering.unconfirmed.urgent > 0
    @after.links[i].sends_alarms_alone == (link.sends_alarms_alone or has_lost_alarm)
  }
}

// A receipt lets routine readings go along with alarms again.
spec fn Hear.joins_the_kinds(self) -> Bool {
  every i, link in @before.links {
    @after.links[i].sends_alarms_alone
      == (link.sends_alarms_alone and not (i == @before.callee and @confirmed is not none))
  }
}

spec fn Change.leaves_the_kinds(self) -> Bool {
  every i, link in @before.links {
    @after.links[i].sends_alarms_alone == link.sends_alarms_alone
  }
}

spec fn Station.has_outboxes_of(self, before: Station) -> Bool {
  @links.size == before.links.size
    and every i, link in @links { identical(link.outbox, before.links[i].outbox) }
}

// Whether the same receipts would drop the same readings.
spec fn Station.has_batches_of(self, before: Station) -> Bool {
  @links.size == before.links.size and every i, link in @links {
    link.numbering.sequence == before.links[i].numbering.sequence
      and link.numbering.unconfirmed == before.links[i].numbering.unconfirmed
      and link.numbering.doubt == before.links[i].numbering.doubt
  }
}

// Whether this frame holds just the readings that the callee's next receipt can drop.
spec fn Station.is_batch(self, now: Uptime, message: Message) -> Bool {
  if @callee >= @links.size { return false }
  link = @links[@callee]
  message is Message { to, from, body: :batch(delivery) }
    and (to, from, delivery.sequence) == (link.address, @address, link.numbering.sequence)
    and delivery.start == link.numbering.position
    and delivery.batch == link.outbox.batch(link.first_kind(now), link.batch_limit(now))
    and link.numbering.unconfirmed == link.portion(now)
}

// Whether the call that's being made, if there is one, has readings to follow it with.
spec fn Station.has_readings_for_call(self, now: Uptime) -> Bool {
  link = @links.get(@callee) else return true
  match @phase {
    :awaits_quiet(_) => link.has_unpaused(:urgent, now) or link.has_unpaused(:routine, now)
    :calls(_) => link.offers(:urgent, now) or link.offers(:routine, now)
    :owes_batch => link.has_batch(now)
    else => true
  }
}

// Whether a batch is owed now, but a move has left none to send.
spec fn Station.runs_dry(self, now: Uptime) -> Bool {
  @phase is :owes_batch
    and now >= @reply_at
    and @links.get(@callee) is some(link)
    and not link.has_batch(now)
}

// As many of each kind as are waiting for one neighbor and fit in the other's capacity.
spec fn Station.movable(self, from: Link, to: Link) -> Portion {
  (urgent, routine) = (to.outbox.urgent, to.outbox.routine)
  Portion {
    urgent: min(
      from.outbox.urgent.size,
      max(@settings.capacity - (urgent.size - urgent.relayed), 0),
    ),
    routine: min(
      from.outbox.routine.size,
      max(@settings.capacity - (routine.size - routine.relayed), 0),
    ),
  }
}
