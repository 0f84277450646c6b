// Which neighbor a station calls next, and what cuts a delivery short.

type Neighbor = Address where 2 <= it <= 5

// Neighbor 2 has the turn, and next listens at 60s. Neighbor 3 listens every second, and next at
// quick_moment.
fn slow_and_quick(now: Uptime, quick_moment: Duration) -> Station {
  var station = Station.new(us, [2, 3], 0s, 25, Settings { longest_period: 60s, hold: 0s })
  station.links[0].learn(1880us, Answer { period: 60s, since_wake: 0s }, 60, station.settings)
  answer = Answer { period: 1s, since_wake: 0s }
  station.links[1].learn(quick_moment - 1s + 1880us, answer, 60, station.settings)
  _ = station.next(now)
  station
}

// Neighbor 2 has refused an alarm, which is due again at once.
fn with_refused_alarm() -> Station {
  var station = Station.new(us, [2, 3, 4], 0s, 25, Settings { hold: 0s, longest_urgent_pause: 0s })
  station.queue(0s, 2, slide)
  expect station.take_call(urgent: 0) == 2
  station
}

test "neighbors take turns, but urgent readings go first" {
  var station = Station.new(us, [2, 3, 4], 0s, 25, Settings { hold: 0s })
  station.queue(0s, 2, depth)
  station.queue(0s, 3, slide)
  station.queue(0s, 4, depth)
  for neighbor in [Address(3), 2, 4] {
    expect station.next_frame().1.to == neighbor
    station.answer(neighbor)
    _ = station.take_batch()
  }
}

test "urgent readings for one neighbor don't cost another its turn" {
  var station = Station.new(us, [2, 3, 4], 0s, 25, Settings { hold: 0s })
  station.queue(0s, 4, depth)
  for _ in 0..10 {
    station.queue(station.meter.now, 2, slide)
    station.queue(station.meter.now, 3, depth)
    expect station.take_call() == 2
    _ = station.take_call()
  }

  expect station.waiting(4) == 0
}

// The calls are a day apart, so each is a sweep, and nothing but the turns decides their order.
test "no neighbor is called twice while another waits with the same kind of readings" (
  days: List<[(Neighbor, Bool); 2]>,
) {
  var station = Station.new(us, [2, 3, 4, 5], 0s, 25, Settings { hold: 0s })

  // Each pair is a neighbor that's still waiting, and one that has gone ahead of it.
  var passed = Set<(Address, Address)>()
  for day, readings in days {
    now = 24h * day
    for (neighbor, is_urgent) in readings {
      station.queue(now, neighbor, Reading { ..depth, is_urgent })
    }

    before = copy station.links
    _ = station.next(now)
    called = station.take_call()
    while station.waiting(called) != 0 { _ = station.take_batch() }
    is_urgent = before.any(link => link.outbox.has_urgent())
    for link in before {
      if link.outbox.size() == 0 or link.outbox.has_urgent() != is_urgent { continue }
      expect not passed.has((link.address, called))
      passed.add((link.address, called))
    }

    passed.retain(((waiting, _)) => waiting != called)
  }
}

test "an urgent reading whose pause ends doesn't wait for another neighbor's routine call" {
  var station = Station.new(us, [them, 3], 0s, 25, Settings { hold: 0s })
  station.queue(0s, 3, slide)
  _ = station.next(0s)
  _ = station.hear(1ms, "")
  resumes_at = station.links[1].pause.until

  // The routine neighbor next listens a whole period from now, which is after the pause.
  station.links[0].learn(2ms, Answer { period: 4s, since_wake: 0s }, 60, station.settings)
  station.queue(2ms, them, depth)
  expect 10ms < resumes_at < 3900ms
  expect station.next_frame() == (resumes_at + quiet, Message { to: 3, from: us, body: :call })
}

test "an alarm for one neighbor doesn't wait for another to wake" {
  var station = slow_and_quick(1s, 1500ms)
  reading = each(slide, depth)
  station.queue(1s, 2, reading)
  station.queue(1s, 3, reading)
  (sent_at, message) = station.next_frame()
  expect 1499ms < sent_at < 1500ms
  expect message.to == 3
}

test "a call only goes ahead if the one whose turn it is can still be aimed" {
  gap = each(0..60) * 1ms
  var station = slow_and_quick(59500ms, 60s - gap)
  station.queue(59500ms, 2, slide)
  station.queue(59500ms, 3, slide)
  is_ahead = station.next_frame().1.to == 3

  // The two aims allow about 4 ms for drift, and an exchange and the check for quiet take 27 ms.
  expect is_ahead == (gap >= 31ms)
  if not is_ahead { return }

  // Its last frame is answered, and the other call is still in time.
  while station.meter.now < 60s - gap { _ = station.next_frame() }
  station.answer(3)
  _ = station.take_batch()
  expect station.next_frame().1.to == 2 and station.calls == Calls { aimed: 2 }
}

test "a delivery that goes ahead and runs long doesn't cost the other its turn" {
  var station = slow_and_quick(59500ms, 59900ms)
  station.queue(59500ms, 2, slide)
  for _ in 0..100 { station.queue(59500ms, 3, slide) }
  expect station.take_call() == 3
  while station.waiting(3) != 0 { _ = station.take_batch() }
  station.queue(station.meter.now, 3, slide)
  (sent_at, message) = station.next_frame()
  expect message.to == 2 and sent_at < 60100ms
  expect station.calls == Calls { aimed: 1, sweeps: 1 }
}

test "a long routine delivery stops for another neighbor's urgent reading" {
  var station = Station.new(us, [them, 3], 0s, 25, Settings { hold: 0s })
  for _ in 0..25 { station.queue(0s, them, depth) }
  _ = station.next_frame()
  station.answer()
  station.queue(3ms, 3, slide)
  expect station.take_batch().size == 10
  for (neighbor, size) in [(Address(3), 1), (them, 10)] {
    expect station.next_frame().1 == Message { to: neighbor, from: us, body: :call }
    station.answer(neighbor)
    expect station.take_batch().size == size
  }
}

test "a relay with an urgent reading only stays for more urgent ones" {
  var station = Station.new(us, [3], 0s, 25)
  _ = station.hear_from(2ms, them, :call)
  _ = station.next(3ms)
  last = each(depth, slide)
  _ = station.hear_from(8ms, them, delivery_of([slide, last], 1, true))
  station.queue(8ms, 3, slide)
  expect station.next(9ms).body()
    == if last.is_urgent { receipt_of(1, 2, 0) } else { receipt_of(1, 1, 1) }
  _ = station.next(11ms)
  expect (station.phase is :awaits_batch(_)) == last.is_urgent
  expect station.next_frame().1 == Message { to: 3, from: us, body: :call }
}

test "an alarm for a lost neighbor goes ahead of another's routine readings, but only once" {
  settings = Settings { hold: 0s, longest_pause: 0s, longest_urgent_pause: 0s }
  var station = Station.new(us, [2, 3, 4], 0s, 25, settings)
  station.queue(0s, 2, depth)
  station.queue(0s, 3, depth)
  for _ in 0..17 { station.time_out() }

  // The next turn would be neighbor 2's.
  expect station.next_frame().1.to == 3
  station.queue(station.meter.now, 3, slide)
  for neighbor in [Address(3), 2, 3, 2, 3] {
    station.time_out()
    expect station.next_frame().1.to == neighbor
  }

  // One for a neighbor that isn't lost goes ahead every time.
  station.queue(station.meter.now, 4, slide)
  for neighbor in [Address(4), 3, 4, 3, 4] {
    station.time_out()
    expect station.next_frame().1.to == neighbor
  }
}

test "alarms that are pausing don't hold up another neighbor's routine readings" {
  var station = Station.new(us, [them, 3], 0s, 25, Settings { hold: 0s })
  station.queue(0s, them, slide)
  station.queue(0s, 3, depth)
  _ = station.next_frame()
  station.answer()
  _ = station.take_batch(urgent: 0)
  refused_at = station.meter.now
  expect station.next_frame() == (refused_at + quiet, Message { to: 3, from: us, body: :call })
}

test "refused alarms go ahead of routine readings once, and don't cut their delivery short" {
  var station = with_refused_alarm()
  for _ in 0..25 { station.queue(station.meter.now, 3, depth) }
  expect station.take_call(urgent: 0) == 2 and station.take_call(urgent: 0) == 3
  expect station.take_batch().size == 10 and station.take_batch().size == 5
  expect station.take_call(urgent: 0) == 2
}

test "other alarms still go ahead of routine readings that refused ones have kept waiting" {
  var station = with_refused_alarm()
  station.queue(station.meter.now, 3, depth)
  expect station.take_call(urgent: 0) == 2
  station.queue(station.meter.now, 4, slide)
  expect station.take_call() == 4 and station.take_call() == 3
}

test "refused alarms don't cut short a routine delivery from another station" {
  var station = with_refused_alarm()
  expect station.answers_call(1s, 5)
  for count in 0..3 {
    now = 1s + 5ms * (count + 1)
    expect station.hear_from(now, 5, delivery_of([depth], 0, true, u8(count))) == [depth]
    expect station.next(now + 1ms).body() == receipt_of(0, 0, 1)
  }
}
