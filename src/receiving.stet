// The callee's side of an exchange: what it takes of a batch.

part of station

// Takes the new readings of a batch that there's room for, and returns those that are the host's.
fn Station.receive(edit self, now: Uptime, from: Address, delivery: Delivery) -> Batch {
  intake = @intake(from, delivery)
  @senders.remember(now, from, intake.reached)
  @phase = :owes_receipt(Received {
    caller: from,
    receipt: Receipt { sequence: delivery.sequence, confirmed: intake.confirmed },
    has_more: delivery.has_more,
    is_all_urgent: delivery.batch.readings().all(reading => reading.is_urgent),
  })

  taken = delivery.batch.between(intake.repeats, intake.confirmed)
  index = @uplink else return taken
  @links[index].relay(now, taken)
  Batch.new()
}

fn Station.intake(self, from: Address, delivery: Delivery) -> Intake {
  // A host is given all that's taken, so only a relay can be full.
  offered = delivery.batch.portion()
  room = if @uplink is some(index) { @links[index].outbox.relay_room() } else { offered }
  delivery.start.intake(offered, @senders.reached(from), room)
}
