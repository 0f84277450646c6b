// When either side of an exchange sends a reply, and how long it waits for one.

part of station

// A reply that's owed is kept until it can be sent.
spec fn Next.holds_the_reply(self) -> Bool {
  if @before.phase.owes_reply() and @now < @before.reply_at {
    @after.reply_at == @before.reply_at and @waits_until(@before.reply_at)
  }
}

spec fn Hear.holds_the_reply(self) -> Bool {
  if @before.phase.owes_reply() {
    @after.phase == @before.phase and @after.reply_at == @before.reply_at
  }
}

spec fn Next.sets_the_deadline(self) -> Bool {
  @after.phase == @before.phase or match @after.phase {
    :awaits_batch(expected) => expected.until == @now + @after.waits.for_batch
    :awaits_receipt(sent) => sent.until == @now + @after.waits.for_receipt
    else => true
  }
}

// The station listens for a batch or a receipt until its wait is over, and no longer.
spec fn Next.keeps_the_deadline(self) -> Bool {
  until = @before.phase.deadline() else return true
  if @now < until { @waits_until(until) } else { @after.phase is :idle | :awaits_quiet(_) }
}

// When to give up on the batch or the receipt that's awaited.
spec fn Phase.deadline(self) -> Duration? {
  match self {
    :awaits_batch(expected) => expected.until
    :awaits_receipt(sent) => sent.until
    else => none
  }
}
