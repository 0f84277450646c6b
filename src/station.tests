// The helpers that drive one station by hand, and then the tests of new, queue and move. The files
// calling.tests, receiving.tests and turns.tests use these helpers too.

import ./radio { Radio }

const us: Address = 1
const them: Address = 2
const depth = Reading { station: 9, sensor: 0, taken_at: 600, value: 1830 }
const slide = Reading { ..depth, sensor: 1, is_urgent: true }

// How long a station listens before it calls.
const quiet = 4976us

fn Action.message(self) -> Message? {
  if self is :send(frame) { decode(frame.bytes()) } else { none }
}

fn Action.body(self) -> Body? { @message()?.body }

fn delivery_of(readings: [Reading], sequence: u8, has_more: Bool = false, routine: u8 = 0) -> Body {
  var batch = Batch.new()
  for reading in readings { batch.push(reading) }
  :batch(Delivery { sequence, has_more, start: Position { epoch: true, routine }, batch })
}

fn receipt_of(sequence: u8, urgent: Size, routine: Size) -> Body {
  :receipt(Receipt { sequence, confirmed: Portion { urgent, routine } })
}

fn Station.hear_from(edit self, now: Uptime, from: Address, body: Body) -> List<Reading> {
  copy @hear(now, encode(Message { to: us, from, body }).bytes()).readings()
}

// Whether a call that's heard at this time gets an answer.
fn Station.answers_call(edit self, now: Uptime, from: Address = them) -> Bool {
  _ = @hear_from(now, from, :call)
  @next(now + 300us).body() is some(:answer(_))
}

// Does as the station says, hearing nothing, until it sends a frame.
fn Station.next_frame(edit self) -> (Uptime, Message) {
  var now = @meter.now
  loop {
    match @next(now) {
      :sleep(until) | :listen(until) => now = until
      :send(frame) => return (now, decode(frame.bytes()) else panic("it sent a bad frame"))
    }
  }
}

// Answers the call that was just sent. The neighbor's listening moment was 2080us before the call.
fn Station.answer(edit self, from: Address = them) {
  _ = @hear_from(@meter.now + 3ms, from, :answer(Answer { period: 4s, since_wake: 3200us }))
}

// Confirms at most so many of the next frame, which has to be a batch.
fn Station.take_batch(edit self, urgent: Size = 10, routine: Size = 10) -> List<Reading> {
  (now, message) = @next_frame()
  :batch(delivery) = message.body else panic("it should send a batch")
  sent = delivery.batch.portion()
  receipt = receipt_of(delivery.sequence, min(sent.urgent, urgent), min(sent.routine, routine))
  _ = @hear_from(now + 12ms, message.to, receipt)
  copy delivery.batch.readings()
}

// Answers the next call, confirms its batch but at most so many alarms, and returns the neighbor.
fn Station.take_call(edit self, urgent: Size = 10) -> Address {
  neighbor = @next_frame().1.to
  @answer(neighbor)
  _ = @take_batch(urgent)
  neighbor
}

// Does as the station says, hearing nothing, until it gives up on an answer or a receipt.
fn Station.time_out(edit self) {
  var now = @meter.now
  loop {
    was_trying = @phase is :calls(_) | :awaits_receipt(_)
    if @next(now) is :sleep(until) | :listen(until) { now = until }
    if was_trying and @phase is :idle | :awaits_quiet(_) { return }
  }
}

// A station that has learned that its neighbor listens at 1s, 5s, 9s and so on, and that has
// drawn the longest hold.
fn acquainted() -> Station {
  var station = Station.new(us, [them], 0s, 25)
  station.queue(1s, them, slide)
  _ = station.next(1s + 2080us - quiet)
  _ = station.next_frame()
  station.answer()
  _ = station.take_batch()
  station.hold = 30m
  station
}

// A station with an alarm for neighbor 2, which has failed so many tries, and none for 3.
fn after_failures(count: Int) -> Station {
  var station = Station.new(us, [2, 3], 0s, 25)
  station.queue(0s, 2, slide)
  for _ in 0..count { station.time_out() }
  station
}

test "settings that can't work are refused" {
  slow = Settings { period: 100ms, radio: Radio { bits_per_second: 1200 } }
  expect Station.new(us, [], 0s, 25, slow) fails :period_too_short
  expect Station.new(us, [], 0s, 25, Settings { period: 5s }) fails :period_too_long
  expect Station.new(us, [2, 3, 2], 0s, 25) fails :repeated_address(2)
  expect Station.new(us, [us], 0s, 25) fails :repeated_address(1)
}

test "a reading that can't be kept is refused" {
  var station = Station.new(us, [them], 0s, 25, Settings { capacity: 1 })
  expect station.queue(0s, 3, depth) fails :unknown_neighbor
  station.queue(0s, them, depth)
  expect station.queue(0s, them, depth) fails :full
  expect station.waiting(them) == 1 and station.waiting(3) is none
}

test "an urgent reading has room of its own, for each neighbor" {
  var station = Station.new(us, [them, 3], 0s, 25, Settings { capacity: 1 })
  station.queue(0s, them, depth)
  station.queue(0s, them, slide)
  expect station.queue(0s, them, slide) fails :full
  station.queue(0s, 3, slide)
  expect station.waiting(them) == 2 and station.waiting(3) == 1
}

test "the largest queues empty in one wake-up, near the end of the clock's range" {
  set_time_limit(120s)
  start = 8_759_999h
  var station = Station.new(us, [them], start, -128, Settings { capacity: 65_535 })
  for _ in 0..65_535 {
    station.queue(start, them, depth)
    station.queue(start, them, slide)
  }

  _ = station.next_frame()
  station.answer()
  var arrived = List<Reading>()
  while station.waiting(them) != 0 { arrived.append(station.take_batch()) }
  expect arrived == List.filled(65_535, slide) + List.filled(65_535, depth)
  expect station.calls == Calls { sweeps: 1 }
}

test "a move calls off a call that hasn't begun, unless what's left is due too" {
  var station = Station.new(us, [2, 3], 0s, 25, Settings { capacity: 4 })
  station.queue(0s, 2, slide)
  for _ in 0..3 { station.queue(0s, 3, slide) }
  left = each(List<Reading>(), [depth], [slide])
  for reading in left { station.queue(0s, 2, reading) }
  for _ in 0..4 { station.queue(0s, 3, depth) }

  expect station.next(0s) == :listen(quiet)
  expect station.move(1ms, 2, 3) == 1
  expect station.next_frame().1.to == if left == [slide] { 2 } else { 3 }
}

test "a call that has begun runs on after a move, and fails like any other" {
  var station = after_failures(8)
  (start, _) = station.next_frame()
  expect station.move(start + 1ms, 2, 3) == 1
  station.time_out()
  expect station.meter.now > start + 4s and station.calls.unanswered == 9
  expect station.links[0].tries.repaid_at != 0s
  expect station.take_call() == 3
}

test "an answered call that a move has left with no batch is charged, but is no failure" {
  failures = each(7, 8)
  var station = after_failures(failures)
  _ = station.next_frame()
  is_answered = each(false, true)
  if is_answered { station.answer() }
  expect station.move(station.meter.now, 2, 3) == 1
  if not is_answered { station.answer() }

  expect station.next_frame().1 == Message { to: 3, from: us, body: :call }
  expect station.is_lost(2) == (failures == 8) and (station.repaid_at > -24h) == (failures == 8)
}

test "a receipt for a reading that has moved still finds a lost neighbor" {
  var station = after_failures(8)
  _ = station.next_frame()
  station.answer()
  (now, _) = station.next_frame()
  expect station.move(now + 3ms, 2, 3) == 1
  station.queue(now + 3ms, 2, slide)
  _ = station.hear_from(now + 5ms, 2, receipt_of(1, 1, 0))
  expect station.is_lost(2) == false and station.waiting(2) == 1 and station.waiting(3) == 1
}

test "a move doesn't get refused readings a batch of their own" {
  var station = Station.new(us, [2, 3], 0s, 25, Settings { capacity: 10 })
  for _ in 0..10 {
    station.queue(0s, 2, slide)
    station.queue(0s, 2, depth)
    station.queue(0s, 3, slide)
  }

  _ = station.next_frame()
  station.answer()
  expect station.take_batch(urgent: 0) == [slide; 10]
  expect station.move(station.meter.now, 2, 3) == 10
  expect station.next_frame().1 == Message { to: 3, from: us, body: :call }
}

test "the largest queues move whole" {
  set_time_limit(120s)
  var station = Station.new(us, [2, 3], 0s, 25, Settings { capacity: 65_535 })
  for value in 0..2 * 65_535 {
    station.queue(0s, 2, Reading { ..depth, value: i32(value), is_urgent: value < 65_535 })
  }

  expect station.move(0s, 2, 3) == 2 * 65_535 and station.waiting(2) == 0
  _ = station.next_frame()
  station.answer(3)
  var arrived = List<Reading>()
  while station.waiting(3) != 0 { arrived.append(station.take_batch()) }
  expect arrived.map(reading => Int(reading.value)) == List.filled_by(2 * 65_535, value => value)
}
