// The callee's side of an exchange: what it takes of a batch.

part of station

// Takes the new readings of a batch that there's room for, and returns those that are the host's.
fn Station.receive(edit self, now: Uptime, from: Address, delivery: Delivery) -> Batch {
  proved require @phase is :awaits_batch(_)

  claim @has_taken(old self, now, from, delivery, result)
  claim every i, link in old @links {
    if link.outbox.urgent.size == 0 and @links[i].outbox.urgent.size > 0 {
      @links[i].is_due_for_first_alarm(now, @hold)
    }
  }

  intake = @intake(from, delivery)
  @answers.note_batch(from)
  @senders.remember(now, from, intake.reached)
  @phase = :owes_receipt(Received {
    caller: from,
    receipt: Receipt { sequence: delivery.sequence, confirmed: intake.confirmed },
    has_more: delivery.has_more,
    is_all_urgent: delivery.batch.readings().all(reading => reading.is_urgent),
  })

  taken = delivery.batch.between(intake.repeats, intake.confirmed)
  index = @uplink else return taken
  @links[index].relay(now, taken)
  Batch.new()
}

fn Station.intake(self, from: Address, delivery: Delivery) -> Intake {
  claim result.repeats == delivery.start.repeats(@senders.reached(from))
  claim result.reached == delivery.start.after(Portion {
    urgent: max(result.repeats.urgent, result.confirmed.urgent),
    routine: max(result.repeats.routine, result.confirmed.routine),
  })

  // Only a relay refuses any of a kind, and only once that kind from others fills the relay room.
  claim every kind: Kind {
    sent = delivery.batch.portion().count(kind)
    result.confirmed.count(kind)
      == if @uplink is some(index) {
        waiting = @links[index].outbox.lane(kind).relayed
        min(sent, result.repeats.count(kind) + @settings.relay_room - waiting)
      } else {
        sent
      }
  }

  offered = delivery.batch.portion()
  room = if @uplink is some(index) { @links[index].outbox.relay_room() } else { offered }
  delivery.start.intake(offered, @senders.reached(from), room)
}
