// How a station aims a call, sends its batches and counts its tries.

import ./drift { Drift }

// Leaves a call unanswered, and returns when its last frame was sent.
fn Station.end_of_call(edit self) -> Uptime {
  var last = @meter.now
  unanswered = @calls.unanswered
  loop {
    (now, _) = @next_frame()
    if @calls.unanswered > unanswered { return last }
    last = now
  }
}

// Answers the next call, and sends no receipt.
fn Station.lose_batch(edit self) {
  _ = @next_frame()
  @answer()
  @time_out()
}

test "an unanswered call is repeated until a whole period has passed" {
  var station = Station.new(us, [them], 0s, 25)
  station.queue(0s, them, slide)
  var times = List<Duration>()
  while station.calls.unanswered == 0 {
    (now, message) = station.next_frame()
    expect message == Message { to: them, from: us, body: :call }
    if station.calls.unanswered == 0 { times.push(now) }
  }

  expect times[0] == quiet
  expect times[times.size - 2] < quiet + 203us + 4s + 240us <= times[times.size - 1]
  expect station.waiting(them) == 1
}

test "routine readings share one aimed call, once the oldest has been held" {
  var station = acquainted()
  for _ in 0..12 { station.queue(10m, them, depth) }

  // 600 periods at 60 ppm are 144 ms, and the rest allows for the radio's latency.
  expect station.next_frame().0 == 40m + 1s - 144ms - 609us
  station.answer()
  expect station.take_batch().size == 10 and station.take_batch().size == 2
  expect station.calls == Calls { aimed: 1, sweeps: 1 } and station.waiting(them) == 0
}

test "cold makes the call start earlier, and so does heat" {
  var station = acquainted()
  station.queue(10m, them, depth)
  station.set_temperature(each(-25, 75))
  expect station.next_frame().0 == 40m + 1s - 288ms - 609us
}

test "cold that's reported during a sweep lengthens it, and a thaw doesn't cut it again" {
  settings = Settings { period: 60s, longest_period: 60s, drift: Drift { curve_ppb: 255 } }
  var station = Station.new(us, [them], 0s, 25, settings)
  station.queue(0s, them, slide)
  expect station.next(0s) is :listen(_)
  if each(true, false) { _ = station.next_frame() }
  station.set_temperature(-20)
  if each(true, false) { station.set_temperature(25) }

  // The neighbor listened just before the sweep, and its clock is now 560 ppm slow.
  next_moment = station.waits.for_quiet + 60s + 60 * 560us
  expect next_moment <= station.end_of_call() < next_moment + 10ms
}

test "an aim that the cold makes too narrow during its call becomes a sweep" {
  var station = acquainted()
  station.queue(10m, them, depth)
  (start, _) = station.next_frame()
  station.set_temperature(-25)
  expect start + 4s + 480us <= station.end_of_call() < start + 4s + 5ms
}

test "a temperature that the aim already allows for leaves its call alone" {
  var station = acquainted()
  station.set_temperature(-25)
  station.set_temperature(0)
  station.queue(10m, them, depth)
  (start, _) = station.next_frame()
  station.set_temperature(each(25, -10, -25))
  expect start + 576ms < station.end_of_call() < start + 582ms
}

test "an urgent reading takes the next listening moment, and the held ones go with it" {
  var station = acquainted()
  station.queue(2s, them, depth)
  station.queue(2s, them, slide)
  expect station.next_frame().0 == 5s - 240us - 609us
  station.answer()
  expect station.take_batch() == [slide, depth]
}

test "an answer only teaches a rhythm if its period is at most the longest" {
  period = each(4s, 4s + 1us)
  var station = Station.new(us, [them], 0s, 25)
  station.queue(0s, them, slide)
  (now, _) = station.next_frame()
  _ = station.hear_from(now + 3ms, them, :answer(Answer { period, since_wake: 0s }))
  expect station.take_batch() == [slide]

  _ = station.next(1m)
  station.queue(1m, them, slide)
  (start, _) = station.next_frame()
  if period == 4s {
    expect station.calls == Calls { aimed: 1, sweeps: 1 }
  } else {
    expect station.calls == Calls { sweeps: 2 }
    expect start + 4s + 240us <= station.end_of_call() < start + 4s + 5ms
  }
}

test "an impossible answer leaves a known rhythm as it was" {
  var station = acquainted()
  station.queue(2s, them, slide)
  (now, _) = station.next_frame()
  _ = station.hear_from(now + 3ms, them, :answer(Answer { period: 1h, since_wake: 2s }))
  expect station.take_batch() == [slide]
  station.queue(6s, them, slide)
  expect station.next_frame().0 == 9s - 480us - 609us
}

test "a host that oversleeps the aim sweeps at once" {
  var station = acquainted()
  station.queue(4500ms, them, slide)
  expect station.next(4500ms) is :sleep(until) and until < 5s
  expect station.next(5s - each(0s, 1ms)) is :listen(_)
  expect station.next_frame().0 <= 5s + quiet
  expect station.calls == Calls { sweeps: 2 }
}

test "a wake-up that's a whole latency late by a fast clock still makes the aim" {
  var station = acquainted()
  station.queue(4500ms, them, slide)
  :sleep(until) = station.next(4500ms) else panic("it should sleep until the call")
  :listen(checked) = station.next(until + 201us) else panic("it should listen first")
  expect station.next(checked + 201us).body() == :call
  expect station.calls == Calls { aimed: 1, sweeps: 1 }
}

test "a host that oversleeps the check for quiet sweeps too" {
  var station = acquainted()
  station.queue(4500ms, them, slide)
  :sleep(until) = station.next(4500ms) else panic("it should sleep until the call")
  expect station.next(until) is :listen(_)
  expect station.next(5s).body() == :call
  expect station.calls == Calls { sweeps: 2 }
}

test "a station that hears anything before its call leaves that moment to the other" {
  var station = acquainted()
  station.queue(4500ms, them, slide)
  :sleep(until) = station.next(4500ms) else panic("it should sleep until the call")
  expect station.next(until) is :listen(_)
  _ = station.hear(until + 1ms, "")
  expect 8900ms < station.next_frame().0 < 9s
  expect station.calls == Calls { aimed: 1, sweeps: 1 }
}

test "a station wakes when a routine reading's hold is over" (seconds: u16) {
  var station = Station.new(us, [them], 0s, 25)
  queued_at = Int(seconds) * 1s
  _ = station.next(queued_at)
  station.queue(queued_at, them, depth)
  expect 30m - 30m / 16 <= station.hold <= 30m
  expect station.next_frame().0 == queued_at + station.hold + quiet
}

test "a batch is sent again unless the right receipt comes" {
  var station = acquainted()
  station.queue(2s, them, slide)
  _ = station.next_frame()
  station.answer()
  (now, _) = station.next_frame()
  (from, sequence, urgent) = each((them, u8(1), 1), (Address(3), u8(2), 1), (them, u8(2), 2))
  _ = station.hear_from(now + 5ms, from, receipt_of(sequence, urgent, 0))
  expect station.next_frame().1.body == :call
  station.answer()
  expect station.take_batch() == [slide]
}

test "alarms go alone from when a batch with one has no receipt, until the next receipt" {
  var station = acquainted()
  for _ in 0..2 {
    station.queue(station.meter.now, them, depth)
    station.queue(station.meter.now, them, slide)
    station.lose_batch()
    if each(false, true) { station.time_out() }
    station.queue(station.meter.now, them, slide)
    _ = station.next_frame()
    station.answer()
    expect station.take_batch() == [slide, slide]
    station.queue(station.meter.now, them, slide)
    expect station.take_batch() == [slide, depth]
  }
}

test "an unanswered call or a lost routine batch doesn't part alarms from routine readings" {
  var station = acquainted()
  station.queue(2s, them, depth)
  station.lose_batch()
  station.queue(station.meter.now, them, slide)
  station.time_out()
  _ = station.next_frame()
  station.answer()
  expect station.take_batch() == [slide, depth]
}

test "a neighbor is lost after eight failed tries, until it confirms a batch" {
  var station = Station.new(us, [them, 3], 0s, 25)
  station.queue(0s, them, slide)
  is_answered = each(false, true)
  for _ in 0..8 {
    expect station.is_lost(them) == false
    if is_answered { station.lose_batch() } else { station.time_out() }
  }

  expect station.is_lost(them) == true
  expect station.is_lost(3) == false and station.is_lost(4) is none
  station.lose_batch()
  expect station.is_lost(them) == true
  _ = station.take_call()
  expect station.is_lost(them) == false
}

test "giving way to a busy channel is no try" {
  var station = Station.new(us, [them], 0s, 25)
  station.queue(0s, them, slide)
  for _ in 0..7 { station.time_out() }
  expect station.next(1h) == :listen(1h + quiet)
  _ = station.hear(1h + 1ms, "")
  expect station.is_lost(them) == false
  station.time_out()
  expect station.is_lost(them) == true
}

test "a try that gets a receipt starts the count again, even if its next batch is lost" {
  var station = Station.new(us, [them], 0s, 25)
  for _ in 0..11 { station.queue(0s, them, slide) }
  for _ in 0..7 { station.time_out() }
  _ = station.take_call()
  station.time_out()
  for _ in 0..8 {
    expect station.is_lost(them) == false
    station.time_out()
  }

  expect station.is_lost(them) == true
}

test "a receipt that refuses everything finds a lost neighbor, and isn't charged" {
  var station = Station.new(us, [them], 0s, 25)
  station.queue(0s, them, slide)
  for _ in 0..8 { station.time_out() }
  for _ in 0..20 {
    expect station.next_frame().1.body == :call
    station.answer()
    expect station.take_batch(urgent: 0) == [slide]
    expect station.is_lost(them) == false and station.repaid_at == -24h
  }

  expect station.is_full(them, :urgent) == true and station.is_full(them, :routine) == false
  expect station.is_full(3, :urgent) is none
}

test "routine readings follow refused alarms in the same try, however short the pause" {
  longest = each(0s, 10m)
  settings = Settings { longest_pause: longest, longest_urgent_pause: longest }
  var station = Station.new(us, [them], 0s, 25, settings)
  for _ in 0..25 {
    station.queue(0s, them, slide)
    station.queue(0s, them, depth)
  }

  _ = station.next_frame()
  station.answer()
  expect station.take_batch(urgent: 0) == [slide; 10]
  expect station.take_batch() == [depth; 10]
  expect station.take_batch(routine: 1) == [depth; 10]
  expect station.next_frame().1.body == :call and station.waiting(them) == 39
}
