// The caller's side of an exchange: when to call, for how long, and what to send.

part of station

// With no exchange under way, starts a call if it's time to, and otherwise rests until it is.
fn Station.plan(edit self, now: Uptime) -> Action {
  proved require @phase is :idle and now >= @meter.started_at

  claim if @phase is :idle { @schedule().allows(now, result) } else { result is :listen(_) }
  claim @attends_to_readings(now, result) and @has_readings_for_call(now)

  // Of all that's kept about the neighbors, it only changes the turn of the one that it calls.
  claim @links.size == old @links.size and every i, link in old @links {
    is_called = @phase is :awaits_quiet(_) and i == @callee
    @links[i].has_only_turn_changed(link, if is_called { now } else { link.turn_at })
  }

  // It calls the neighbor whose turn it is, or one that won't hold that one up.
  claim if @phase is :awaits_quiet(_) {
    any first in old @links {
      (old self).has_turn(now, first) and (old self).may_go(now, (old @links)[@callee], first)
    }
  }

  // It's only held to a time by the aim for the neighbor whose turn it is.
  claim if @begin_by is some(time) {
    any first in old @links {
      (old self).has_turn(now, first) and time + @lead() == @first_window(now, first).from
    }
  }

  // It takes the first window that it can, and only gives up an aim if it has overslept.
  claim if @phase is :awaits_quiet(check) {
    check.window == @first_window(now, @links[@callee])
      or (old @begin_by is some(time)
        and time < now
        and check.window == @links[@callee].aim.sweep(now + @lead(), @ppm, @settings))
  }

  // If it aimed again, a host that's always late would never call at all, and a neighbor that
  // others go ahead of could lose its turn every time.
  has_overslept = @begin_by.take() is some(time) and time < now
  first = @choose(now) else return @rest_until_due(now)
  index = if has_overslept { first } else { @soonest(now, first) }
  lead = @lead()
  window = if has_overslept {
    @links[index].aim.sweep(now + lead, @ppm, @settings)
  } else {
    @first_window(now, @links[index])
  }

  wake_at = window.from - lead - @waits.for_radio
  if now < wake_at or index != first { @begin_by = @first_window(now, @links[first]).from - lead }
  if now < wake_at { return @rest_until_due(now).ending_by(wake_at) }

  // Another station may be aiming at the same moment, so this one listens first.
  @callee = index
  @links[index].take_turn(now)
  @phase = :awaits_quiet(Check { window, until: now + @waits.for_quiet })
  :listen(now + @waits.for_quiet)
}

// Rests, but not past the time when another link falls due, since that one may have to go first.
fn Station.rest_until_due(self, now: Uptime) -> Action {
  proved require now >= @meter.started_at

  claim @schedule().allows(now, result)
  claim result is :sleep(until) | :listen(until) and @is_up_when_due(now, until)

  var action = @rest(now)
  for link in @links {
    // Ending a rest early never makes it miss a listening time.
    invariant @schedule().allows(now, action)

    if link.due(@hold) is some(due) and due > now { action = action.ending_by(due) }
  }

  action
}

// How long before its window a station has to begin a call, by listening for quiet.
fn Station.lead(self) -> Duration { @waits.for_quiet + @waits.for_radio }

// The first window that there's still time to begin a call for.
fn Station.first_window(self, now: Uptime, link: Link) -> Window {
  link.aim.window(now + @lead(), @ppm, @settings)
}

// How long it can take from the end of one call's window to the start of the next. There's the wait
// for the last frame, for its answer and for one batch's receipt, and the host may be late for each
// of those and for the batch.
fn Station.handover(self) -> Duration {
  @waits.for_answer * 2 + @waits.for_receipt + @waits.for_radio * 4 + @lead()
}

fn Station.start_call(edit self, now: Uptime, check: Check) -> Action {
  proved require @phase == :awaits_quiet(check)

  claim if now >= check.until {
    @phase is :calls(call)
      and (call.window == check.window
        or (now > check.window.from
          and call.window == @links[@callee].aim.sweep(now, @ppm, @settings)))
  }

  if now < check.until { return :listen(check.until) }

  // A host that's too late for the window gets one that starts now.
  is_in_time = now <= check.window.from
  window = if is_in_time { check.window } else { @links[@callee].aim.sweep(now, @ppm, @settings) }
  if window.is_aimed { @calls.aimed.increment_capped() } else { @calls.sweeps.increment_capped() }
  @repeat_call(now, window)
}

// Stations that sample on the same schedule would always call together if they held for the same
// time, so each hold is cut by up to a sixteenth.
fn draw_hold(longest: Uptime, edit rng: Rng) -> Duration {
  claim longest - longest / 16 <= result <= longest

  longest - rng.below(longest.micros() / 16 + 1) * 1us
}

// The last frame starts at the window's end or after it, since one that began before the neighbor
// woke wouldn't be heard.
fn Station.continue_call(edit self, now: Uptime, call: Call) -> Action? {
  proved require @phase == :calls(call) and @callee < @links.size

  answer_by = call.repeated_at + @waits.for_answer
  if now < answer_by { return :listen(answer_by) }
  if call.repeated_at < call.window.until { return @repeat_call(now, call.window) }

  @calls.unanswered.increment_capped()
  @links[@callee].count_miss(now, @settings)
  @links[@callee].time_out(now, edit @repaid_at, @settings, edit @rng)
  @phase = :idle
  none
}

fn Station.repeat_call(edit self, now: Uptime, window: Window) -> Action {
  proved require @phase is :awaits_quiet(_) | :calls(_)
  proved require @callee < @links.size
    and @links[@callee].aim.is_spanned_by(window, @ppm, @settings)

  claim @is_call(result) and @phase == :calls(Call { window, repeated_at: now })
  claim @after_next(old self, now, result).rations_the_try()

  if @phase is :awaits_quiet(_) { @links[@callee].begin_try() }
  @phase = :calls(Call { window, repeated_at: now })
  @send(@links[@callee].address, :call)
}

fn Station.send_batch(edit self, now: Uptime) -> Action {
  proved require @phase is :owes_batch and @callee < @links.size and @links[@callee].has_batch(now)

  // The frame holds just the readings that its receipt can drop.
  spec first = (old @links)[old @callee].first_kind(now)
  spec limit = (old @links)[old @callee].batch_limit(now)
  claim @links[@callee].numbering.unconfirmed == @links[@callee].outbox.portion(first, limit)
  claim result == @send(@links[@callee].address, :batch(Delivery {
    sequence: @links[@callee].numbering.sequence,
    has_more: @links[@callee].has_more(),
    start: @links[@callee].numbering.position,
    batch: @links[@callee].outbox.batch(first, limit),
  }))

  delivery = @links[@callee].start_batch(now)
  @phase = :awaits_receipt(Sent { has_more: delivery.has_more, until: now + @waits.for_receipt })
  @send(@links[@callee].address, :batch(delivery))
}

fn Station.is_awaited(self, from: Address, receipt: Receipt) -> Bool {
  require @callee < @links.size

  link = @links[@callee]
  from == link.address
    and receipt.sequence == link.numbering.sequence
    and receipt.confirmed.is_within(link.numbering.unconfirmed)
}

// Whether the callee should have another batch. Routine ones give way to another neighbor's alarms.
fn Station.has_more_to_offer(self, now: Uptime) -> Bool {
  require @callee < @links.size

  link = @links[@callee]
  link.offers(:urgent, now)
    or (link.offers(:routine, now) and not @has_unrefused_alarm_due(now, apart_from: link.address))
}
