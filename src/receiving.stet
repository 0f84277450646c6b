// The callee's side of an exchange: what it takes of a batch.

part of station

// Takes the new readings of a batch, and returns them.
fn Station.receive(edit self, now: Uptime, from: Address, delivery: Delivery) -> Batch {
  repeats = delivery.start.repeats(@senders.reached(from))
  confirmed = delivery.batch.portion()

  // An earlier batch may have had more of a kind than this one has.
  @senders.remember(now, from, delivery.start.after(Portion {
    urgent: max(repeats.urgent, confirmed.urgent),
    routine: max(repeats.routine, confirmed.routine),
  }))

  @phase = :owes_receipt(Received {
    caller: from,
    receipt: Receipt { sequence: delivery.sequence, confirmed },
    has_more: delivery.has_more,
    is_all_urgent: delivery.batch.readings().all(reading => reading.is_urgent),
  })

  delivery.batch.between(repeats, confirmed)
}
