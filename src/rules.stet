// The terms that a Station's claims use. Nothing here runs.

part of station

spec fn Station.has_outboxes_of(self, before: Station) -> Bool {
  @links.size == before.links.size
    and every i, link in @links { identical(link.outbox, before.links[i].outbox) }
}

spec fn Station.has_batch_for_callee(self) -> Bool {
  @callee < @links.size and @links[@callee].outbox.size() > 0
}

// Whether the same receipts would drop the same readings.
spec fn Station.has_batches_of(self, before: Station) -> Bool {
  @links.size == before.links.size and every i, link in @links {
    link.sequence == before.links[i].sequence and link.unconfirmed == before.links[i].unconfirmed
  }
}

// What another station would read from the frame that this action sends.
spec fn Action.sent(self) -> Message? {
  if self is :send(frame) { decode(frame.bytes()) } else { none }
}

// Whether this is a call from this station to the neighbor whose window it's in.
spec fn Station.is_call(self, action: Action) -> Bool {
  @callee < @links.size
    and action.sent() == Message { to: @links[@callee].address, from: @address, body: :call }
}

// Whether this frame holds just the readings that the callee's next receipt will drop.
spec fn Station.is_batch(self, message: Message) -> Bool {
  if @callee >= @links.size { return false }
  link = @links[@callee]
  message is Message { to, from, body: :batch(delivery) }
    and (to, from, delivery.sequence) == (link.address, @address, link.sequence)
    and delivery.batch == link.outbox.batch()
    and link.unconfirmed == link.outbox.portion()
}

spec fn Station.receipt_for(self, received: Received) -> Message {
  Message { to: received.caller, from: @address, body: :receipt(received.sequence) }
}

// Whether this frame is the callee's receipt for the batch that it was sent last.
spec fn Station.is_receipt(self, bytes: [u8]) -> Bool {
  @links.get(@callee) is some(link)
    and decode(bytes) == Message { to: @address, from: link.address, body: :receipt(link.sequence) }
}
