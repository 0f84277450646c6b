// The terms that a Station's claims share. Nothing here runs.
//
// Each file in rules/ has all that's promised of one rule. A promise about one call is a method
// of Next or Hear, or of Change if several of Station's methods make it. One that holds between all
// calls is a method of Station. station.stet has the claims that say who makes each promise.

part of station

// One call of any method.
spec data Change { before: Station, after: Station } where before.links.size == after.links.size

spec fn Station.since(self, before: Station) -> Change {
  require before.links.size == @links.size

  Change { before, after: self }
}

// One call of next.
spec data Next { before: Station, after: Station, now: Uptime, action: Action }
  where before.links.size == after.links.size

spec fn Station.after_next(self, before: Station, now: Uptime, action: Action) -> Next {
  require before.links.size == @links.size

  Next { before, after: self, now, action }
}

// One call of hear.
spec data Hear {
  before: Station,
  after: Station,
  now: Uptime,
  message: Message?,
  // What was heard, if it was the reply that the station was waiting for.
  answer: Answer?,
  arrival: (Address, Delivery)?,
  confirmed: Portion?,
  // The readings that the host was given.
  given: Batch,
} where before.links.size == after.links.size and before.meter.now <= now

spec fn Station.after_hear(self, before: Station, now: Uptime, bytes: [u8], given: Batch) -> Hear {
  require before.links.size == @links.size and before.meter.now <= now
  require bytes.size <= Size.max_items()

  Hear {
    before,
    after: self,
    now,
    message: decode(bytes),
    answer: before.awaited_answer(bytes),
    arrival: before.awaited_batch(bytes),
    confirmed: before.confirmed_by(bytes),
    given,
  }
}

// Whether the station just goes on listening.
spec fn Next.waits_until(self, until: Duration) -> Bool {
  @after.phase == @before.phase and @action == :listen(until)
}

spec fn Next.is_between_exchanges(self) -> Bool {
  @after.phase is :idle | :awaits_quiet(_) and @action is not :send(_)
}

// Whether an alarm now waits for a neighbor that had none.
spec fn has_first_alarm(before: Link, after: Link) -> Bool {
  before.outbox.urgent.size == 0 and after.outbox.urgent.size > 0
}

// What another station would read from the frame that this action sends.
spec fn Action.sent(self) -> Message? {
  if self is :send(frame) { decode(frame.bytes()) } else { none }
}

// The answer in this frame, if it's from the neighbor that's being called.
spec fn Station.awaited_answer(self, bytes: [u8]) -> Answer? {
  link = try @links.get(@callee)
  message = try decode(bytes)
  :answer(answer) = message.body else return none
  is_awaited = @phase is :calls(_) and (message.to, message.from) == (@address, link.address)
  if is_awaited { answer } else { none }
}

// The sender and the batch in this frame, if it's the one that an answer or a receipt asked for.
spec fn Station.awaited_batch(self, bytes: [u8]) -> (Address, Delivery)? {
  :awaits_batch(expected) = @phase else return none
  message = try decode(bytes)
  :batch(delivery) = message.body else return none
  if (message.to, message.from) == (@address, expected.caller) {
    (message.from, delivery)
  } else {
    none
  }
}

// What this frame confirms, if it's the callee's receipt for the batch that it was just sent.
spec fn Station.confirmed_by(self, bytes: [u8]) -> Portion? {
  link = try @links.get(@callee)
  message = try decode(bytes)
  :receipt(receipt) = message.body else return none
  is_awaited = @phase is :awaits_receipt(_)
    and (message.to, message.from, receipt.sequence)
      == (@address, link.address, link.numbering.sequence)
    and receipt.confirmed.is_within(link.numbering.unconfirmed)
  if is_awaited { receipt.confirmed } else { none }
}

// Whether the waits are the ones that proved_waits.stet shows to be long enough.
spec fn are_waits_for(waits: Waits, settings: Settings) -> Bool {
  opaque
  waits == settings.radio.waits(settings.drift.worst())
}
