import ./drift { Drift }
import ./frame { Delivery }
import ./position { Position }
import ./radio { Radio }
import ./reading { Reading }

const us: Address = 1
const them: Address = 2
const depth = Reading { station: 9, sensor: 0, taken_at: 600, value: 1830 }

fn Station.hear_from(edit self, now: Uptime, from: Address, body: Body) -> List<Reading> {
  copy @hear(now, encode(Message { to: us, from, body }).bytes()).readings()
}

fn Action.message(self) -> Message? {
  if self is :send(frame) { decode(frame.bytes()) } else { none }
}

fn Action.body(self) -> Body? { @message()?.body }

fn delivery_of(readings: [Reading], sequence: u8, has_more: Bool = false, routine: u8 = 0) -> Body {
  var batch = Batch.new()
  for reading in readings { batch.push(reading) }
  :batch(Delivery { sequence, has_more, start: Position { epoch: true, routine }, batch })
}

fn receipt_of(sequence: u8, urgent: Size, routine: Size) -> Body {
  :receipt(Receipt { sequence, confirmed: Portion { urgent, routine } })
}

test "a station that's left alone listens briefly once a period" {
  var station = Station.new(us, [], 1s, 25)
  expect station.next(1s) is :listen(until) and until == 1s + 4773us
  expect station.next(1s + 4773us) is :sleep(until) and until == 5s - 203us
  expect station.next(5s - 203us) is :listen(until) and until == 5s + 4773us
  expect station.meter.listening == 4773us
}

test "a station keeps its rhythm when its host is away for a while" {
  var station = Station.new(us, [], 1s, 25)
  expect station.next(1h) is :sleep(until) and until == 1h + 1s - 203us
}

test "an answer tells of a moment that the station listened at" (start: u32, later: u32) {
  period = each(4s, 1234567us)
  var station = Station.new(us, [], Int(start) * 1ms, 25, Settings { period })
  var now = Int(start) * 1ms + Int(later) * 1ms
  _ = station.hear_from(now, them, :call)
  (sent_at, message) = station.next_frame()
  :answer(answer) = message.body else panic("it should answer")

  // Once it has given up on the batch, it next wakes just ahead of one of those moments.
  now = sent_at
  while station.next(now) is :listen(until) { now = until }
  :sleep(wake_at) = station.next(now) else panic("it should sleep")
  expect answer.period == period and wake_at - now < period
  expect (wake_at + 203us - (sent_at - answer.since_wake)) % period == 0s
}

test "a call is answered with the rhythm, and each batch with a receipt" {
  var station = Station.new(us, [], 0s, 25)
  expect station.hear_from(8s + 2ms, them, :call) == []
  answer = Body.answer(Answer { period: 4s, since_wake: 3ms })
  expect station.next(8s + 3ms).message() == Message { to: them, from: us, body: answer }
  expect station.next(8s + 5ms) is :listen(_)
  expect station.hear_from(8s + 7ms, them, delivery_of([depth], 5, true)) == [depth]
  expect station.next(8s + 8ms).body() == receipt_of(5, 0, 1)
  expect station.next(8s + 10ms) is :listen(_)
  expect station.hear_from(8s + 12ms, them, delivery_of([depth, depth], 6, routine: 1))
    == [depth, depth]
  expect station.next(8s + 13ms).body() == receipt_of(6, 0, 2)
  expect station.next(8s + 15ms) is :sleep(_)
}

test "a reply waits until the caller's radio has had time to start listening" {
  var station = Station.new(us, [], 0s, 25)
  _ = station.hear_from(2ms, them, :call)
  expect station.next(2ms) is :listen(until) and until == 2203us
  expect station.next(2203us).body() is some(:answer(_))
}

test "a caller that missed the answer gets another, and one that goes quiet is given up" {
  var station = Station.new(us, [], 0s, 25)
  for now in [2ms, 6ms] {
    _ = station.hear_from(now, them, :call)
    expect station.next(now + 300us).body() is some(:answer(_))
  }

  :listen(until) = station.next(8ms) else panic("it should wait for a batch")
  expect station.next(until) is :sleep(_)
}

// Whether a call that's heard at this time gets an answer.
fn Station.answers_call(edit self, now: Uptime, from: Address = them) -> Bool {
  _ = @hear_from(now, from, :call)
  @next(now + 300us).body() is some(:answer(_))
}

test "a caller that sends no batch gets three answers, and more at the next listening moment" {
  var station = Station.new(us, [], 0s, 25)
  for moment in [0s, 4s] {
    for count in 0..4 {
      expect station.answers_call(moment + count * 4ms) == (count < 3)
    }

    expect station.next(moment + 22ms) is :sleep(_)
  }

  // The station wakes a little ahead of the moment itself.
  expect station.answers_call(8s - 100us)
}

test "a caller that has used up its answers leaves another its own, and gains none by its batch" {
  var station = Station.new(us, [], 0s, 25)
  for count in 0..3 { expect station.answers_call(count * 4ms) }
  for count in 1..=20 {
    now = count * 12ms
    expect not station.answers_call(now)
    expect station.answers_call(now + 1ms, 3) and station.answers_call(now + 4ms, 3)
    expect station.hear_from(now + 8ms, 3, delivery_of([depth], 0, routine: u8(count))) == [depth]
    expect station.next(now + 9ms).body() == receipt_of(0, 0, 1)
  }
}

test "a fourth caller is only answered once one of the first three has sent a batch" {
  var station = Station.new(us, [], 0s, 25)
  expect station.answers_call(1ms, 2) and station.answers_call(4ms, 3)
  expect station.answers_call(7ms, 4) and not station.answers_call(10ms, 5)
  expect station.hear_from(14ms, 4, delivery_of([depth], 0, true)) == [depth]
  expect station.next(15ms).body() == receipt_of(0, 0, 1)
  expect station.answers_call(17ms, 5)
}

test "noise, calls to others and uninvited batches are ignored" {
  var station = Station.new(us, [], 0s, 25)
  expect station.hear(1ms, "noise").size == 0
  _ = station.hear(2ms, encode(Message { to: 3, from: them, body: :call }).bytes())
  expect station.hear_from(3ms, them, delivery_of([depth], 0)) == []
  expect station.next(3ms) is :listen(_)

  _ = station.hear_from(4ms, them, :call)
  expect station.next(5ms).body() is some(:answer(_))
  expect station.hear_from(7ms, 3, delivery_of([depth], 0)) == []
}

test "settings that can't work are refused" {
  slow = Settings { period: 100ms, radio: Radio { bits_per_second: 1200 } }
  expect Station.new(us, [], 0s, 25, slow) fails :period_too_short
  expect Station.new(us, [], 0s, 25, Settings { period: 5s }) fails :period_too_long
  expect Station.new(us, [2, 3, 2], 0s, 25) fails :repeated_address(2)
  expect Station.new(us, [us], 0s, 25) fails :repeated_address(1)
}

// How long a station listens before it calls.
const quiet = 4976us

const slide = Reading { ..depth, sensor: 1, is_urgent: true }

// Does as the station says, hearing nothing, until it sends a frame.
fn Station.next_frame(edit self) -> (Uptime, Message) {
  var now = @meter.now
  loop {
    match @next(now) {
      :sleep(until) | :listen(until) => now = until
      :send(frame) => return (now, decode(frame.bytes()) else panic("it sent a bad frame"))
    }
  }
}

// Answers the call that was just sent. The neighbor's listening moment was 2080us before the call.
fn Station.answer(edit self, from: Address = them) {
  _ = @hear_from(@meter.now + 3ms, from, :answer(Answer { period: 4s, since_wake: 3200us }))
}

// Confirms at most so many of the next frame, which has to be a batch.
fn Station.take_batch(edit self, urgent: Size = 10, routine: Size = 10) -> List<Reading> {
  (now, message) = @next_frame()
  :batch(delivery) = message.body else panic("it should send a batch")
  sent = delivery.batch.portion()
  receipt = receipt_of(delivery.sequence, min(sent.urgent, urgent), min(sent.routine, routine))
  _ = @hear_from(now + 12ms, message.to, receipt)
  copy delivery.batch.readings()
}

// A station that has learned that its neighbor listens at 1s, 5s, 9s and so on, and that has
// drawn the longest hold.
fn acquainted() -> Station {
  var station = Station.new(us, [them], 0s, 25)
  station.queue(1s, them, slide)
  _ = station.next(1s + 2080us - quiet)
  _ = station.next_frame()
  station.answer()
  _ = station.take_batch()
  station.hold = 30m
  station
}

test "an unanswered call is repeated until a whole period has passed" {
  var station = Station.new(us, [them], 0s, 25)
  station.queue(0s, them, slide)
  var times = List<Duration>()
  while station.calls.unanswered == 0 {
    (now, message) = station.next_frame()
    expect message == Message { to: them, from: us, body: :call }
    if station.calls.unanswered == 0 { times.push(now) }
  }

  expect times[0] == quiet
  expect times[times.size - 2] < quiet + 203us + 4s + 240us <= times[times.size - 1]
  expect station.waiting(them) == 1
}

test "routine readings share one aimed call, once the oldest has been held" {
  var station = acquainted()
  for _ in 0..12 { station.queue(10m, them, depth) }

  // 600 periods at 60 ppm are 144 ms, and the rest allows for the radio's latency.
  expect station.next_frame().0 == 40m + 1s - 144ms - 609us
  station.answer()
  expect station.take_batch().size == 10 and station.take_batch().size == 2
  expect station.calls == Calls { aimed: 1, sweeps: 1 } and station.waiting(them) == 0
}

test "cold makes the call start earlier, and so does heat" {
  var station = acquainted()
  station.queue(10m, them, depth)
  station.set_temperature(each(-25, 75))
  expect station.next_frame().0 == 40m + 1s - 288ms - 609us
}

// Leaves a call unanswered, and returns when its last frame was sent.
fn Station.end_of_call(edit self) -> Uptime {
  var last = @meter.now
  unanswered = @calls.unanswered
  loop {
    (now, _) = @next_frame()
    if @calls.unanswered > unanswered { return last }
    last = now
  }
}

test "cold that's reported during a sweep lengthens it, and a thaw doesn't cut it again" {
  settings = Settings { period: 60s, longest_period: 60s, drift: Drift { curve_ppb: 255 } }
  var station = Station.new(us, [them], 0s, 25, settings)
  station.queue(0s, them, slide)
  expect station.next(0s) is :listen(_)
  if each(true, false) { _ = station.next_frame() }
  station.set_temperature(-20)
  if each(true, false) { station.set_temperature(25) }

  // The neighbor listened just before the sweep, and its clock is now 560 ppm slow.
  next_moment = station.waits.for_quiet + 60s + 60 * 560us
  expect next_moment <= station.end_of_call() < next_moment + 10ms
}

test "an aim that the cold makes too narrow during its call becomes a sweep" {
  var station = acquainted()
  station.queue(10m, them, depth)
  (start, _) = station.next_frame()
  station.set_temperature(-25)
  expect start + 4s + 480us <= station.end_of_call() < start + 4s + 5ms
}

test "a temperature that the aim already allows for leaves its call alone" {
  var station = acquainted()
  station.set_temperature(-25)
  station.set_temperature(0)
  station.queue(10m, them, depth)
  (start, _) = station.next_frame()
  station.set_temperature(each(25, -10, -25))
  expect start + 576ms < station.end_of_call() < start + 582ms
}

test "an urgent reading takes the next listening moment, and the held ones go with it" {
  var station = acquainted()
  station.queue(2s, them, depth)
  station.queue(2s, them, slide)
  expect station.next_frame().0 == 5s - 240us - 609us
  station.answer()
  expect station.take_batch() == [slide, depth]
}

test "an answer only teaches a rhythm if its period is at most the longest" {
  period = each(4s, 4s + 1us)
  var station = Station.new(us, [them], 0s, 25)
  station.queue(0s, them, slide)
  (now, _) = station.next_frame()
  _ = station.hear_from(now + 3ms, them, :answer(Answer { period, since_wake: 0s }))
  expect station.take_batch() == [slide]

  _ = station.next(1m)
  station.queue(1m, them, slide)
  (start, _) = station.next_frame()
  if period == 4s {
    expect station.calls == Calls { aimed: 1, sweeps: 1 }
  } else {
    expect station.calls == Calls { sweeps: 2 }
    expect start + 4s + 240us <= station.end_of_call() < start + 4s + 5ms
  }
}

test "an impossible answer leaves a known rhythm as it was" {
  var station = acquainted()
  station.queue(2s, them, slide)
  (now, _) = station.next_frame()
  _ = station.hear_from(now + 3ms, them, :answer(Answer { period: 1h, since_wake: 2s }))
  expect station.take_batch() == [slide]
  station.queue(6s, them, slide)
  expect station.next_frame().0 == 9s - 480us - 609us
}

test "a host that oversleeps the aim sweeps at once" {
  var station = acquainted()
  station.queue(4500ms, them, slide)
  expect station.next(4500ms) is :sleep(until) and until < 5s
  expect station.next(5s - each(0s, 1ms)) is :listen(_)
  expect station.next_frame().0 <= 5s + quiet
  expect station.calls == Calls { sweeps: 2 }
}

test "a wake-up that's a whole latency late by a fast clock still makes the aim" {
  var station = acquainted()
  station.queue(4500ms, them, slide)
  :sleep(until) = station.next(4500ms) else panic("it should sleep until the call")
  :listen(checked) = station.next(until + 201us) else panic("it should listen first")
  expect station.next(checked + 201us).body() == :call
  expect station.calls == Calls { aimed: 1, sweeps: 1 }
}

test "a batch is sent again unless the right receipt comes" {
  var station = acquainted()
  station.queue(2s, them, slide)
  _ = station.next_frame()
  station.answer()
  (now, _) = station.next_frame()
  (from, sequence, urgent) = each((them, u8(1), 1), (Address(3), u8(2), 1), (them, u8(2), 2))
  _ = station.hear_from(now + 5ms, from, receipt_of(sequence, urgent, 0))
  expect station.next_frame().1.body == :call
  station.answer()
  expect station.take_batch() == [slide]
}

test "neighbors take turns, but urgent readings go first" {
  var station = Station.new(us, [2, 3, 4], 0s, 25, Settings { hold: 0s })
  station.queue(0s, 2, depth)
  station.queue(0s, 3, slide)
  station.queue(0s, 4, depth)
  for neighbor in [Address(3), 2, 4] {
    expect station.next_frame().1.to == neighbor
    station.answer(neighbor)
    _ = station.take_batch()
  }
}

// Answers the next call, confirms its batch, and returns the neighbor that it went to.
fn Station.take_call(edit self) -> Address {
  neighbor = @next_frame().1.to
  @answer(neighbor)
  _ = @take_batch()
  neighbor
}

test "urgent readings for one neighbor don't cost another its turn" {
  var station = Station.new(us, [2, 3, 4], 0s, 25, Settings { hold: 0s })
  station.queue(0s, 4, depth)
  for _ in 0..10 {
    station.queue(station.meter.now, 2, slide)
    station.queue(station.meter.now, 3, depth)
    expect station.take_call() == 2
    _ = station.take_call()
  }

  expect station.waiting(4) == 0
}

type Neighbor = Address where 2 <= it <= 5

// The calls are a day apart, so each is a sweep, and nothing but the turns decides their order.
test "no neighbor is called twice while another waits with the same kind of readings" (
  days: List<[(Neighbor, Bool); 2]>,
) {
  var station = Station.new(us, [2, 3, 4, 5], 0s, 25, Settings { hold: 0s })

  // Each pair is a neighbor that's still waiting, and one that has gone ahead of it.
  var passed = Set<(Address, Address)>()
  for day, readings in days {
    now = 24h * day
    for (neighbor, is_urgent) in readings {
      station.queue(now, neighbor, Reading { ..depth, is_urgent })
    }

    before = copy station.links
    _ = station.next(now)
    called = station.take_call()
    while station.waiting(called) != 0 { _ = station.take_batch() }
    is_urgent = before.any(link => link.outbox.has_urgent())
    for link in before {
      if link.outbox.size() == 0 or link.outbox.has_urgent() != is_urgent { continue }
      expect not passed.has((link.address, called))
      passed.add((link.address, called))
    }

    passed.retain(((waiting, _)) => waiting != called)
  }
}

test "a station wakes when a routine reading's hold is over" (seconds: u16) {
  var station = Station.new(us, [them], 0s, 25)
  queued_at = Int(seconds) * 1s
  _ = station.next(queued_at)
  station.queue(queued_at, them, depth)
  expect 30m - 30m / 16 <= station.hold <= 30m
  expect station.next_frame().0 == queued_at + station.hold + quiet
}

test "an urgent reading whose pause ends doesn't wait for another neighbor's routine call" {
  var station = Station.new(us, [them, 3], 0s, 25, Settings { hold: 0s })
  station.queue(0s, 3, slide)
  _ = station.next(0s)
  _ = station.hear(1ms, "")
  resumes_at = station.links[1].pause.until

  // The routine neighbor next listens a whole period from now, which is after the pause.
  station.links[0].learn(2ms, Answer { period: 4s, since_wake: 0s }, 60, station.settings)
  station.queue(2ms, them, depth)
  expect 10ms < resumes_at < 3900ms
  expect station.next_frame() == (resumes_at + quiet, Message { to: 3, from: us, body: :call })
}

// Neighbor 2 has the turn, and next listens at 60s. Neighbor 3 listens every second, and next at
// quick_moment.
fn slow_and_quick(now: Uptime, quick_moment: Duration) -> Station {
  var station = Station.new(us, [2, 3], 0s, 25, Settings { longest_period: 60s, hold: 0s })
  station.links[0].learn(1880us, Answer { period: 60s, since_wake: 0s }, 60, station.settings)
  answer = Answer { period: 1s, since_wake: 0s }
  station.links[1].learn(quick_moment - 1s + 1880us, answer, 60, station.settings)
  _ = station.next(now)
  station
}

test "an alarm for one neighbor doesn't wait for another to wake" {
  var station = slow_and_quick(1s, 1500ms)
  reading = each(slide, depth)
  station.queue(1s, 2, reading)
  station.queue(1s, 3, reading)
  (sent_at, message) = station.next_frame()
  expect 1499ms < sent_at < 1500ms
  expect message.to == 3
}

test "a call only goes ahead if the one whose turn it is can still be aimed" {
  gap = each(0..60) * 1ms
  var station = slow_and_quick(59500ms, 60s - gap)
  station.queue(59500ms, 2, slide)
  station.queue(59500ms, 3, slide)
  is_ahead = station.next_frame().1.to == 3

  // The two aims allow about 4 ms for drift, and an exchange and the check for quiet take 27 ms.
  expect is_ahead == (gap >= 31ms)
  if not is_ahead { return }

  // Its last frame is answered, and the other call is still in time.
  while station.meter.now < 60s - gap { _ = station.next_frame() }
  station.answer(3)
  _ = station.take_batch()
  expect station.next_frame().1.to == 2 and station.calls == Calls { aimed: 2 }
}

test "a delivery that goes ahead and runs long doesn't cost the other its turn" {
  var station = slow_and_quick(59500ms, 59900ms)
  station.queue(59500ms, 2, slide)
  for _ in 0..100 { station.queue(59500ms, 3, slide) }
  expect station.take_call() == 3
  while station.waiting(3) != 0 { _ = station.take_batch() }
  station.queue(station.meter.now, 3, slide)
  (sent_at, message) = station.next_frame()
  expect message.to == 2 and sent_at < 60100ms
  expect station.calls == Calls { aimed: 1, sweeps: 1 }
}

test "a reading that can't be kept is refused" {
  var station = Station.new(us, [them], 0s, 25, Settings { capacity: 1 })
  expect station.queue(0s, 3, depth) fails :unknown_neighbor
  station.queue(0s, them, depth)
  expect station.queue(0s, them, depth) fails :full
  expect station.waiting(them) == 1 and station.waiting(3) is none
}

test "an urgent reading has room of its own, for each neighbor" {
  var station = Station.new(us, [them, 3], 0s, 25, Settings { capacity: 1 })
  station.queue(0s, them, depth)
  station.queue(0s, them, slide)
  expect station.queue(0s, them, slide) fails :full
  station.queue(0s, 3, slide)
  expect station.waiting(them) == 2 and station.waiting(3) == 1
}

test "a long routine delivery stops for another neighbor's urgent reading" {
  var station = Station.new(us, [them, 3], 0s, 25, Settings { hold: 0s })
  for _ in 0..25 { station.queue(0s, them, depth) }
  _ = station.next_frame()
  station.answer()
  station.queue(3ms, 3, slide)
  expect station.take_batch().size == 10
  for (neighbor, size) in [(Address(3), 1), (them, 10)] {
    expect station.next_frame().1 == Message { to: neighbor, from: us, body: :call }
    station.answer(neighbor)
    expect station.take_batch().size == size
  }
}

test "a relay with an urgent reading only stays for more urgent ones" {
  var station = Station.new(us, [3], 0s, 25)
  _ = station.hear_from(2ms, them, :call)
  _ = station.next(3ms)
  last = each(depth, slide)
  _ = station.hear_from(8ms, them, delivery_of([slide, last], 1, true))
  station.queue(8ms, 3, slide)
  expect station.next(9ms).body()
    == if last.is_urgent { receipt_of(1, 2, 0) } else { receipt_of(1, 1, 1) }
  _ = station.next(11ms)
  expect (station.phase is :awaits_batch(_)) == last.is_urgent
  expect station.next_frame().1 == Message { to: 3, from: us, body: :call }
}

test "a host that oversleeps the check for quiet sweeps too" {
  var station = acquainted()
  station.queue(4500ms, them, slide)
  :sleep(until) = station.next(4500ms) else panic("it should sleep until the call")
  expect station.next(until) is :listen(_)
  expect station.next(5s).body() == :call
  expect station.calls == Calls { sweeps: 2 }
}

test "a station that hears anything before its call leaves that moment to the other" {
  var station = acquainted()
  station.queue(4500ms, them, slide)
  :sleep(until) = station.next(4500ms) else panic("it should sleep until the call")
  expect station.next(until) is :listen(_)
  _ = station.hear(until + 1ms, "")
  expect 8900ms < station.next_frame().0 < 9s
  expect station.calls == Calls { aimed: 1, sweeps: 1 }
}

test "the largest queues empty in one wake-up, near the end of the clock's range" {
  set_time_limit(120s)
  start = 8_759_999h
  var station = Station.new(us, [them], start, -128, Settings { capacity: 65_535 })
  for _ in 0..65_535 {
    station.queue(start, them, depth)
    station.queue(start, them, slide)
  }

  _ = station.next_frame()
  station.answer()
  var arrived = List<Reading>()
  while station.waiting(them) != 0 { arrived.append(station.take_batch()) }
  expect arrived == List.filled(65_535, slide) + List.filled(65_535, depth)
  expect station.calls == Calls { sweeps: 1 }
}

// Does as the station says, hearing nothing, until it gives up on an answer or a receipt.
fn Station.time_out(edit self) {
  var now = @meter.now
  loop {
    was_trying = @phase is :calls(_) | :awaits_receipt(_)
    if @next(now) is :sleep(until) | :listen(until) { now = until }
    if was_trying and @phase is :idle | :awaits_quiet(_) { return }
  }
}

// Answers the next call, and sends no receipt.
fn Station.lose_batch(edit self) {
  _ = @next_frame()
  @answer()
  @time_out()
}

test "alarms go alone from when a batch with one has no receipt, until the next receipt" {
  var station = acquainted()
  for _ in 0..2 {
    station.queue(station.meter.now, them, depth)
    station.queue(station.meter.now, them, slide)
    station.lose_batch()
    if each(false, true) { station.time_out() }
    station.queue(station.meter.now, them, slide)
    _ = station.next_frame()
    station.answer()
    expect station.take_batch() == [slide, slide]
    station.queue(station.meter.now, them, slide)
    expect station.take_batch() == [slide, depth]
  }
}

test "an unanswered call or a lost routine batch doesn't part alarms from routine readings" {
  var station = acquainted()
  station.queue(2s, them, depth)
  station.lose_batch()
  station.queue(station.meter.now, them, slide)
  station.time_out()
  _ = station.next_frame()
  station.answer()
  expect station.take_batch() == [slide, depth]
}

test "a neighbor is lost after eight failed tries, until it confirms a batch" {
  var station = Station.new(us, [them, 3], 0s, 25)
  station.queue(0s, them, slide)
  is_answered = each(false, true)
  for _ in 0..8 {
    expect station.is_lost(them) == false
    if is_answered { station.lose_batch() } else { station.time_out() }
  }

  expect station.is_lost(them) == true
  expect station.is_lost(3) == false and station.is_lost(4) is none
  station.lose_batch()
  expect station.is_lost(them) == true
  _ = station.take_call()
  expect station.is_lost(them) == false
}

test "giving way to a busy channel is no try" {
  var station = Station.new(us, [them], 0s, 25)
  station.queue(0s, them, slide)
  for _ in 0..7 { station.time_out() }
  expect station.next(1h) == :listen(1h + quiet)
  _ = station.hear(1h + 1ms, "")
  expect station.is_lost(them) == false
  station.time_out()
  expect station.is_lost(them) == true
}

test "a try that gets a receipt starts the count again, even if its next batch is lost" {
  var station = Station.new(us, [them], 0s, 25)
  for _ in 0..11 { station.queue(0s, them, slide) }
  for _ in 0..7 { station.time_out() }
  _ = station.take_call()
  station.time_out()
  for _ in 0..8 {
    expect station.is_lost(them) == false
    station.time_out()
  }

  expect station.is_lost(them) == true
}

test "an alarm for a lost neighbor goes ahead of another's routine readings, but only once" {
  settings = Settings { hold: 0s, longest_pause: 0s, longest_urgent_pause: 0s }
  var station = Station.new(us, [2, 3, 4], 0s, 25, settings)
  station.queue(0s, 2, depth)
  station.queue(0s, 3, depth)
  for _ in 0..17 { station.time_out() }

  // The next turn would be neighbor 2's.
  expect station.next_frame().1.to == 3
  station.queue(station.meter.now, 3, slide)
  for neighbor in [Address(3), 2, 3, 2, 3] {
    station.time_out()
    expect station.next_frame().1.to == neighbor
  }

  // One for a neighbor that isn't lost goes ahead every time.
  station.queue(station.meter.now, 4, slide)
  for neighbor in [Address(4), 3, 4, 3, 4] {
    station.time_out()
    expect station.next_frame().1.to == neighbor
  }
}

test "a receipt that refuses everything finds a lost neighbor, and isn't charged" {
  var station = Station.new(us, [them], 0s, 25)
  station.queue(0s, them, slide)
  for _ in 0..8 { station.time_out() }
  for _ in 0..20 {
    expect station.next_frame().1.body == :call
    station.answer()
    expect station.take_batch(urgent: 0) == [slide]
    expect station.is_lost(them) == false and station.repaid_at == -24h
  }

  expect station.is_full(them, :urgent) == true and station.is_full(them, :routine) == false
  expect station.is_full(3, :urgent) is none
}

test "routine readings follow refused alarms in the same try, however short the pause" {
  longest = each(0s, 10m)
  settings = Settings { longest_pause: longest, longest_urgent_pause: longest }
  var station = Station.new(us, [them], 0s, 25, settings)
  for _ in 0..25 {
    station.queue(0s, them, slide)
    station.queue(0s, them, depth)
  }

  _ = station.next_frame()
  station.answer()
  expect station.take_batch(urgent: 0) == [slide; 10]
  expect station.take_batch() == [depth; 10]
  expect station.take_batch(routine: 1) == [depth; 10]
  expect station.next_frame().1.body == :call and station.waiting(them) == 39
}

test "alarms that are pausing don't hold up another neighbor's routine readings" {
  var station = Station.new(us, [them, 3], 0s, 25, Settings { hold: 0s })
  station.queue(0s, them, slide)
  station.queue(0s, 3, depth)
  _ = station.next_frame()
  station.answer()
  _ = station.take_batch(urgent: 0)
  refused_at = station.meter.now
  expect station.next_frame() == (refused_at + quiet, Message { to: 3, from: us, body: :call })
}

// Neighbor 2 has refused an alarm, which is due again at once.
fn with_refused_alarm() -> Station {
  var station = Station.new(us, [2, 3, 4], 0s, 25, Settings { hold: 0s, longest_urgent_pause: 0s })
  station.queue(0s, 2, slide)
  expect station.refuse_alarms() == 2
  station
}

// Answers the next call, takes just the routine readings of its batch, and returns the neighbor.
fn Station.refuse_alarms(edit self) -> Address {
  neighbor = @next_frame().1.to
  @answer(neighbor)
  _ = @take_batch(urgent: 0)
  neighbor
}

test "refused alarms go ahead of routine readings once, and don't cut their delivery short" {
  var station = with_refused_alarm()
  for _ in 0..25 { station.queue(station.meter.now, 3, depth) }
  expect station.refuse_alarms() == 2 and station.refuse_alarms() == 3
  expect station.take_batch().size == 10 and station.take_batch().size == 5
  expect station.refuse_alarms() == 2
}

test "other alarms still go ahead of routine readings that refused ones have kept waiting" {
  var station = with_refused_alarm()
  station.queue(station.meter.now, 3, depth)
  expect station.refuse_alarms() == 2
  station.queue(station.meter.now, 4, slide)
  expect station.take_call() == 4 and station.take_call() == 3
}

test "refused alarms don't cut short a routine delivery from another station" {
  var station = with_refused_alarm()
  expect station.answers_call(1s, 5)
  for count in 0..3 {
    now = 1s + 5ms * (count + 1)
    expect station.hear_from(now, 5, delivery_of([depth], 0, true, u8(count))) == [depth]
    expect station.next(now + 1ms).body() == receipt_of(0, 0, 1)
  }
}

// A station with an alarm for neighbor 2, which has failed so many tries, and none for 3.
fn after_failures(count: Int) -> Station {
  var station = Station.new(us, [2, 3], 0s, 25)
  station.queue(0s, 2, slide)
  for _ in 0..count { station.time_out() }
  station
}

test "a move calls off a call that hasn't begun, unless what's left is due too" {
  var station = Station.new(us, [2, 3], 0s, 25, Settings { capacity: 4 })
  station.queue(0s, 2, slide)
  for _ in 0..3 { station.queue(0s, 3, slide) }
  left = each(List<Reading>(), [depth], [slide])
  for reading in left { station.queue(0s, 2, reading) }
  for _ in 0..4 { station.queue(0s, 3, depth) }

  expect station.next(0s) == :listen(quiet)
  expect station.move(1ms, 2, 3) == 1
  expect station.next_frame().1.to == if left == [slide] { 2 } else { 3 }
}

test "a call that has begun runs on after a move, and fails like any other" {
  var station = after_failures(8)
  (start, _) = station.next_frame()
  expect station.move(start + 1ms, 2, 3) == 1
  station.time_out()
  expect station.meter.now > start + 4s and station.calls.unanswered == 9
  expect station.links[0].tries.repaid_at != 0s
  expect station.take_call() == 3
}

test "an answered call that a move has left with no batch is charged, but is no failure" {
  failures = each(7, 8)
  var station = after_failures(failures)
  _ = station.next_frame()
  is_answered = each(false, true)
  if is_answered { station.answer() }
  expect station.move(station.meter.now, 2, 3) == 1
  if not is_answered { station.answer() }

  expect station.next_frame().1 == Message { to: 3, from: us, body: :call }
  expect station.is_lost(2) == (failures == 8) and (station.repaid_at > -24h) == (failures == 8)
}

test "a receipt for a reading that has moved still finds a lost neighbor" {
  var station = after_failures(8)
  _ = station.next_frame()
  station.answer()
  (now, _) = station.next_frame()
  expect station.move(now + 3ms, 2, 3) == 1
  station.queue(now + 3ms, 2, slide)
  _ = station.hear_from(now + 5ms, 2, receipt_of(1, 1, 0))
  expect station.is_lost(2) == false and station.waiting(2) == 1 and station.waiting(3) == 1
}

test "a move doesn't get refused readings a batch of their own" {
  var station = Station.new(us, [2, 3], 0s, 25, Settings { capacity: 10 })
  for _ in 0..10 {
    station.queue(0s, 2, slide)
    station.queue(0s, 2, depth)
    station.queue(0s, 3, slide)
  }

  _ = station.next_frame()
  station.answer()
  expect station.take_batch(urgent: 0) == [slide; 10]
  expect station.move(station.meter.now, 2, 3) == 10
  expect station.next_frame().1 == Message { to: 3, from: us, body: :call }
}

test "the largest queues move whole" {
  set_time_limit(120s)
  var station = Station.new(us, [2, 3], 0s, 25, Settings { capacity: 65_535 })
  for value in 0..2 * 65_535 {
    station.queue(0s, 2, Reading { ..depth, value: i32(value), is_urgent: value < 65_535 })
  }

  expect station.move(0s, 2, 3) == 2 * 65_535 and station.waiting(2) == 0
  _ = station.next_frame()
  station.answer(3)
  var arrived = List<Reading>()
  while station.waiting(3) != 0 { arrived.append(station.take_batch()) }
  expect arrived.map(reading => Int(reading.value)) == List.filled_by(2 * 65_535, value => value)
}
