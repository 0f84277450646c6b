const defaults = Settings {}
const depth = Reading { station: 9, sensor: 0, taken_at: 600, value: 1830 }
const slide = Reading { ..depth, sensor: 1, is_urgent: true }

// The neighbor's listening moment was at 10s.
fn answered_link() -> Link {
  var link = Link.new(2, 64)
  link.learn(10s + 3880us, Answer { period: 2s, since_wake: 2ms }, 100, defaults)
  link
}

fn Link.width(self, now: Uptime) -> Duration {
  window = @window(now, 100, defaults)
  window.until - window.from
}

test "a stranger is called for the network's longest period" {
  expect Link.new(2, 64).window(1m, 100, defaults)
    == Window { from: 1m, until: 1m + 4s + 400us, is_aimed: false }
}

test "an answer gives the neighbor's own period and listening moment" {
  expect answered_link().window(11s, 100, defaults)
    == Window { from: 12s - 403us, until: 12s + 403us, is_aimed: true }
}

test "an answer that's heard just after the start can tell of a moment before it" {
  var link = Link.new(2, 64)
  link.learn(3ms, Answer { period: 4s, since_wake: 3s }, 0, defaults)
  expect link.window(3ms, 0, defaults).from == 1s + 1120us - 202us
}

test "cold widens the aim until the next answer, even if it gets milder" {
  var link = answered_link()
  mild = link.width(1009s)
  link.widen(200)
  link.widen(60)
  expect link.width(1009s) == mild + 200ms
  link.learn(1010s + 3880us, Answer { period: 2s, since_wake: 2ms }, 100, defaults)
  expect link.width(2009s) == mild
}

test "a rhythm is forgotten after three missed calls in a row" {
  var link = answered_link()
  for _ in 0..2 { link.count_miss() }
  link.learn(20s, Answer { period: 2s, since_wake: 2ms }, 100, defaults)
  for _ in 0..2 { link.count_miss() }
  expect link.rhythm is not none
  link.count_miss()
  expect link.rhythm is none
}

test "a receipt drops what was sent, and not what was queued meanwhile" {
  var link = answered_link(), rng = random.new(1)
  expect link.queue(11s, depth)
  expect link.start_batch(11s).batch.readings() == [depth]
  expect link.queue(12s, slide)
  link.confirm(12s, Portion { urgent: 0, routine: 1 }, defaults, edit rng)
  expect link.start_batch(12s).batch.readings() == [slide]
}

test "pauses double up to a limit, which is lower for urgent readings" (seed: u16) {
  (reading, limit) = each((depth, 2h), (slide, 10m))
  var link = answered_link(), rng = random.new(seed), longest = 0s
  expect link.queue(11s, reading)
  for tries in 1..=40 {
    link.pause(1h, defaults, edit rng)
    pause = (try link.due(0s)) - 1h
    expect 0s <= pause <= min(2s * (1 << tries), limit)
    longest = max(longest, pause)
  }

  expect longest > limit / 2
}

test "the first urgent reading ends a pause, but a second one doesn't" {
  var link = answered_link(), rng = random.new(1)
  expect link.queue(11s, depth)
  for _ in 0..20 { link.pause(1h, defaults, edit rng) }
  expect link.queue(1h, slide)
  expect link.due(30m) == 0s
  link.pause(1h, defaults, edit rng)
  expect link.queue(1h, slide)
  expect link.due(30m) is some(due) and 1h < due <= 1h + 4s
}

test "an answer shortens the pauses that an outage has built up" (seed: u16) {
  var link = answered_link(), rng = random.new(seed)
  expect link.queue(11s, depth)
  for _ in 0..20 { link.pause(1h, defaults, edit rng) }
  link.learn(3h, Answer { period: 2s, since_wake: 2ms }, 100, defaults)
  link.pause(3h, defaults, edit rng)
  expect link.due(0s) is some(due) and due <= 3h + 16s
}

// Makes a try of one batch, of which the neighbor takes at most so many.
fn Link.offer(edit self, now: Uptime, urgent: Size, routine: Size, edit rng: Rng) {
  @begin_try()
  sent = @start_batch(now).batch.portion()
  confirmed = Portion { urgent: min(urgent, sent.urgent), routine: min(routine, sent.routine) }
  @confirm(now, confirmed, defaults, edit rng)
}

test "pauses after refusals double up to the kind's limit, until some are taken" (seed: u16) {
  (reading, limit) = each((depth, 2h), (slide, 10m))
  var link = answered_link(), rng = random.new(seed), longest = 0s, now = 1m
  for _ in 0..2 { expect link.queue(11s, reading) }
  for tries in 1..=40 {
    link.offer(now, 0, 0, edit rng)
    length = (try link.due(0s)) - now
    expect 0s <= length <= min(2s * (1 << tries), limit) and link.failures == 0
    longest = max(longest, length)
    now += length
  }

  expect longest > limit / 2
  link.offer(now, 1, 1, edit rng)
  expect link.due(0s) is some(due) and now <= due <= now + 4s
}

test "refused alarms only fill the spare places, and routine batches leave their pause alone" {
  var link = answered_link(), rng = random.new(1)
  for _ in 0..16 { expect link.queue(11s, slide) }
  link.offer(1m, 0, 0, edit rng)
  resumes_at = try link.due(0s)
  expect resumes_at > 1m

  for _ in 0..3 { expect link.queue(1m, depth) }
  expect link.due(0s) == 1m
  expect link.start_batch(1m).batch.portion() == Portion { urgent: 7, routine: 3 }
  link.offer(1m, 0, 3, edit rng)
  expect link.due(0s) == resumes_at
}

test "a batch without a kind doesn't change whether the neighbor is full for it" {
  var link = answered_link(), rng = random.new(1)
  expect link.queue(11s, depth)
  link.offer(1m, 0, 0, edit rng)
  for _ in 0..11 { expect link.queue(1m, slide) }
  expect link.due(30m) == 0s
  link.offer(1m, 10, 10, edit rng)
  expect link.refusals(:routine).is_full and not link.refusals(:urgent).is_full
  link.offer(1m, 10, 10, edit rng)
  expect not link.refusals(:routine).is_full
}
