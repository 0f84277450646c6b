// The callee's side of an exchange: when it listens, whom it answers, and what it takes of a batch.

part of station

// Sleeps or listens, by the station's own rhythm.
fn Station.rest(self, now: Uptime) -> Action {
  proved require now >= @meter.started_at

  claim @schedule().allows(now, result)

  woke_at = now - @since_wake(now)
  moment = if now < woke_at + @waits.for_call { woke_at } else { woke_at + @settings.period }

  // The radio may be late, and has to be listening by the moment itself.
  wake_at = moment - @waits.for_radio
  if now < wake_at { :sleep(wake_at) } else { :listen(moment + @waits.for_call) }
}

// The listening moments are whole periods after the start.
fn Station.since_wake(self, now: Uptime) -> Duration {
  claim @schedule().is_moment(now.micros() - result.micros())

  (now - @meter.started_at) % @settings.period
}

// Counts from the start to the latest listening moment that the station has woken for.
fn Station.moment_number(self, now: Uptime) -> Int {
  proved require now >= @meter.started_at

  spec time = now.micros() + @schedule().early
  claim @schedule().moment(result) <= time < @schedule().moment(result + 1)

  (now + @waits.for_radio - @meter.started_at) / @settings.period
}

fn Station.hear_call(edit self, now: Uptime, from: Address) {
  proved require now >= @meter.started_at

  if @answers.grant(@moment_number(now), from) { @phase = :owes_answer(from) }
}

fn Station.send_answer(edit self, now: Uptime, caller: Address) -> Action {
  proved require now >= @meter.started_at

  claim @is_answer(now, caller, result) and identical(self, Station {
    ..old self,
    phase: :awaits_batch(Expected { caller, until: now + @waits.for_batch }),
  })

  @phase = :awaits_batch(Expected { caller, until: now + @waits.for_batch })
  @send(caller, :answer(Answer {
    period: @settings.period,
    since_wake: @since_wake(now),
    last_epoch: @senders.last_epoch(caller),
  }))
}

// Takes the new readings of a batch that there's room for, and returns those that are the host's.
fn Station.receive(edit self, now: Uptime, from: Address, delivery: Delivery) -> Batch {
  proved require @phase is :awaits_batch(_)

  claim @has_taken(old self, now, from, delivery, result)

  // hear claims these too, but its proof takes a long search unless they're stated here.
  claim @since(old self).earns_extra_tries()
  claim every i, link in old @links {
    if has_first_alarm(link, @links[i]) { @links[i].is_due_for_first_alarm(now, @hold) }
  }

  intake = @intake(from, delivery)
  @answers.note_batch(from)
  @senders.remember(now, from, intake.reached)
  @phase = :owes_receipt(Received {
    caller: from,
    receipt: Receipt { sequence: delivery.sequence, confirmed: intake.confirmed },
    has_more: delivery.has_more,
    is_all_urgent: delivery.batch.readings().all(reading => reading.is_urgent),
  })

  taken = delivery.batch.between(intake.repeats, intake.confirmed)
  index = @uplink else return taken
  @links[index].relay(now, taken)
  Batch.new()
}

fn Station.intake(self, from: Address, delivery: Delivery) -> Intake {
  claim result.repeats == delivery.start.repeats(@senders.reached(from))
  claim result.reached == delivery.start.after(Portion {
    urgent: max(result.repeats.urgent, result.confirmed.urgent),
    routine: max(result.repeats.routine, result.confirmed.routine),
  })

  // Only a relay refuses any of a kind, and only once that kind from others fills the relay room.
  claim every kind: Kind {
    sent = delivery.batch.portion().count(kind)
    result.confirmed.count(kind)
      == if @uplink is some(index) {
        waiting = @links[index].outbox.lane(kind).relayed
        min(sent, result.repeats.count(kind) + @settings.relay_room - waiting)
      } else {
        sent
      }
  }

  offered = delivery.batch.portion()
  room = if @uplink is some(index) { @links[index].outbox.relay_room() } else { offered }
  delivery.start.intake(offered, @senders.reached(from), room)
}

fn Station.send_receipt(edit self, now: Uptime, received: Received) -> Action {
  claim result == @send(received.caller, :receipt(received.receipt))
  claim identical(self, Station { ..old self, phase: @phase })
  claim @phase is :idle
    or @phase == :awaits_batch(Expected { caller: received.caller, until: now + @waits.for_batch })

  expected = Expected { caller: received.caller, until: now + @waits.for_batch }

  // Urgent readings come first, so after a routine one, the rest can wait for ours.
  goes_on = received.has_more and (received.is_all_urgent or not @has_unrefused_alarm_due(now))
  @phase = if goes_on { :awaits_batch(expected) } else { :idle }
  @send(received.caller, :receipt(received.receipt))
}
