import ./position { Position }

const defaults = Settings {}
const depth = Reading { station: 9, sensor: 0, taken_at: 600, value: 1830 }
const slide = Reading { ..depth, sensor: 1, is_urgent: true }

// The neighbor's listening moment was at 10s.
fn answered_link() -> Link {
  var link = Link.new(2, 64)
  link.learn(10s + 3880us, Answer { period: 2s, since_wake: 2ms }, 100, defaults)
  link
}

test "a rhythm takes no more misses if no pause can skip one of its moments" {
  (period, is_kept) = each((10m - 1s, true), (10m, false))
  var link = Link.new(2, 64)
  link.learn(1880us, Answer { period, since_wake: 0s }, 100, Settings { longest_period: 1h })
  expect link.queue(1s, slide)
  for _ in 0..3 { link.count_miss(1h, defaults) }
  expect (link.aim.rhythm is not none) == is_kept
}

test "a receipt drops what was sent, and not what was queued meanwhile" {
  var link = answered_link(), rng = random.new(1)
  expect link.queue(11s, depth)
  expect link.start_batch(11s).batch.readings() == [depth]
  expect link.queue(12s, slide)
  link.confirm(12s, Portion { urgent: 0, routine: 1 }, defaults, edit rng)
  expect link.start_batch(12s).batch.readings() == [slide]
}

test "pauses double up to a limit, which is lower for urgent readings" (seed: u16) {
  (reading, limit) = each((depth, 2h), (slide, 10m))
  var link = answered_link(), rng = random.new(seed), longest = 0s
  expect link.queue(11s, reading)
  for tries in 1..=40 {
    link.back_off(1h, defaults, edit rng)
    pause = (try link.due(0s)) - 1h
    expect 0s <= pause <= min(2s * (1 << tries), limit)
    longest = max(longest, pause)
  }

  expect longest > limit / 2
}

test "the first urgent reading ends a pause, but a second one doesn't" {
  var link = answered_link(), rng = random.new(1)
  expect link.queue(11s, depth)
  for _ in 0..20 { link.back_off(1h, defaults, edit rng) }
  expect link.queue(1h, slide)
  expect link.due(30m) == 0s
  link.back_off(1h, defaults, edit rng)
  expect link.queue(1h, slide)
  expect link.due(30m) is some(due) and 1h < due <= 1h + 4s
}

test "an answer shortens the pauses that an outage has built up" (seed: u16) {
  var link = answered_link(), rng = random.new(seed)
  expect link.queue(11s, depth)
  for _ in 0..20 { link.back_off(1h, defaults, edit rng) }
  link.learn(3h, Answer { period: 2s, since_wake: 2ms }, 100, defaults)
  link.back_off(3h, defaults, edit rng)
  expect link.due(0s) is some(due) and due <= 3h + 16s
}

// Makes a try of one batch, of which the neighbor takes at most so many.
fn Link.offer(edit self, now: Uptime, urgent: Size, routine: Size, edit rng: Rng) {
  @begin_try()
  sent = @start_batch(now).batch.portion()
  confirmed = Portion { urgent: min(urgent, sent.urgent), routine: min(routine, sent.routine) }
  @confirm(now, confirmed, defaults, edit rng)
}

test "pauses after refusals double up to the kind's limit, until some are taken" (seed: u16) {
  (reading, limit) = each((depth, 2h), (slide, 10m))
  var link = answered_link(), rng = random.new(seed), longest = 0s, now = 1m
  for _ in 0..2 { expect link.queue(11s, reading) }
  for tries in 1..=40 {
    link.offer(now, 0, 0, edit rng)
    length = (try link.due(0s)) - now
    expect 0s <= length <= min(2s * (1 << tries), limit) and link.tries.failures == 0
    longest = max(longest, length)
    now += length
  }

  expect longest > limit / 2
  link.offer(now, 1, 1, edit rng)
  expect link.due(0s) is some(due) and now <= due <= now + 4s
}

test "refused alarms only fill the spare places, and routine batches leave their pause alone" {
  var link = answered_link(), rng = random.new(1)
  for _ in 0..16 { expect link.queue(11s, slide) }
  link.offer(1m, 0, 0, edit rng)
  resumes_at = try link.due(0s)
  expect resumes_at > 1m

  for _ in 0..3 { expect link.queue(1m, depth) }
  expect link.due(0s) == 1m
  expect link.start_batch(1m).batch.portion() == Portion { urgent: 7, routine: 3 }
  link.offer(1m, 0, 3, edit rng)
  expect link.due(0s) == resumes_at
}

test "while alarms go alone, those that are pausing leave routine readings a batch of their own" {
  var link = answered_link(), rng = random.new(1)
  expect link.queue(11s, slide)
  link.offer(1m, 0, 0, edit rng)
  expect link.queue(1m, depth)
  link.begin_try()
  expect link.start_batch(1m).batch.readings() == [slide, depth]
  link.note_missing_receipt()
  expect link.start_batch(1m).batch.readings() == [depth]
  expect link.start_batch(2m).batch.readings() == [slide]
}

test "a batch without a kind doesn't change whether the neighbor is full for it" {
  var link = answered_link(), rng = random.new(1)
  expect link.queue(11s, depth)
  link.offer(1m, 0, 0, edit rng)
  for _ in 0..11 { expect link.queue(1m, slide) }
  expect link.due(30m) == 0s
  link.offer(1m, 10, 10, edit rng)
  expect link.refusals(:routine).is_full and not link.refusals(:urgent).is_full
  link.offer(1m, 10, 10, edit rng)
  expect not link.refusals(:routine).is_full
}

// A link that has room for just so many more readings of each kind.
fn link_with_room(room: Size) -> Link {
  var link = Link.new(3, 64)
  for _ in room..64 { expect link.queue(0s, depth) and link.queue(0s, slide) }
  link
}

test "a move only ends a refusal if it leaves none of that kind" {
  var link = answered_link(), other = link_with_room(1), rng = random.new(1)
  for reading in [slide, depth, depth] { expect link.queue(11s, reading) }
  link.offer(1m, 0, 0, edit rng)
  before = link.refusals(:routine)
  expect link.move(1m, edit other) == Portion { urgent: 1, routine: 1 }
  expect link.refusals(:urgent) == Refusals.new()
  expect link.refusals(:routine) == before and before.is_full
}

// Fails ten tries in a row at 1h, the last two of which are charged.
fn Link.lose(edit self, edit rng: Rng) {
  var repaid_at = 1h
  for _ in 0..10 {
    @take_turn(1h - 4s)
    @begin_try()
    @time_out(1h, edit repaid_at, defaults, edit rng)
  }
}

test "a first alarm that's moved ends a pause, but still waits for the allowance" {
  var link = answered_link(), lost = answered_link(), rng = random.new(1)
  expect lost.queue(11s, depth)
  lost.lose(edit rng)
  expect link.queue(1h, slide)
  _ = link.move(1h, edit lost)
  expect lost.pause.until == 0s and lost.due(30m) == 1h + 576s

  lost.lose(edit rng)
  before = lost.pause
  expect link.queue(1h, slide)
  _ = link.move(1h, edit lost)
  expect lost.pause == before and before.until > 1h
}

test "a lost neighbor that has had its try outside the allowance gets another after a receipt" {
  var lost = answered_link(), other = answered_link(), rng = random.new(1)
  for _ in 0..2 {
    expect lost.queue(11s, depth)
    lost.lose(edit rng)
    expect lost.queue(1h, slide) and lost.due(30m) == 0s
    lost.begin_try()
    _ = lost.move(1h, edit other)
    expect lost.queue(1h, slide) and lost.due(30m) == 1h + 576s
    lost.offer(2h, 10, 10, edit rng)
  }
}

test "routine readings don't get the try that was earned by an alarm that has moved" {
  var lost = answered_link(), other = link_with_room(1), rng = random.new(1)
  for _ in 0..2 { expect lost.queue(11s, depth) }
  lost.lose(edit rng)
  expect lost.queue(1h, slide) and not lost.tries.is_rationed()
  _ = lost.move(1h, edit other)
  expect lost.due(0s) == 1h + 576s
}

test "a receipt for readings that have moved drops no others in their place" {
  var link = answered_link(), other = link_with_room(2), rng = random.new(1)
  for value in 0..3 {
    expect link.queue(11s, Reading { ..depth, value: i32(value) })
  }

  start = link.start_batch(1m).start
  expect link.queue(1m, depth)
  _ = link.move(1m, edit other)
  link.confirm(1m, Portion { urgent: 0, routine: 3 }, defaults, edit rng)

  next = link.start_batch(1m)
  expect next.batch.readings() == [depth] and next.start == Position { ..start, routine: 3 }
}

test "a neighbor that refuses readings that have all moved isn't full" {
  var link = answered_link(), other = link_with_room(1), rng = random.new(1)
  reading = each(depth, slide)
  expect link.queue(11s, reading)
  _ = link.start_batch(1m)
  _ = link.move(1m, edit other)
  link.confirm(1m, nothing, defaults, edit rng)
  expect link.refusals(reading.kind()) == Refusals.new()
}
