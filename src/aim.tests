const defaults = Settings {}

// The neighbor's listening moment was at 10s.
fn answered() -> Aim {
  var aim = Aim.new()
  aim.learn(10s + 3880us, Answer { period: 2s, since_wake: 2ms }, 100, defaults)
  aim
}

fn Aim.width(self, now: Uptime) -> Duration {
  window = @window(now, 100, defaults)
  window.until - window.from
}

test "a stranger is called for the network's longest period" {
  expect Aim.new().window(1m, 100, defaults)
    == Window { from: 1m, until: 1m + 4s + 400us, is_aimed: false }
}

test "an answer gives the neighbor's own period and listening moment" {
  expect answered().window(11s, 100, defaults)
    == Window { from: 12s - 403us, until: 12s + 403us, is_aimed: true }
}

test "an answer that's heard just after the start can tell of a moment before it" {
  var aim = Aim.new()
  aim.learn(3ms, Answer { period: 4s, since_wake: 3s }, 0, defaults)
  expect aim.window(3ms, 0, defaults).from == 1s + 1120us - 202us
}

test "cold widens the aim until the next answer, even if it gets milder" {
  var aim = answered()
  mild = aim.width(1009s)
  aim.widen(200)
  aim.widen(60)
  expect aim.width(1009s) == mild + 200ms
  aim.learn(1010s + 3880us, Answer { period: 2s, since_wake: 2ms }, 100, defaults)
  expect aim.width(2009s) == mild
}

test "a rhythm is forgotten after three missed calls in a row" {
  var aim = answered()
  for _ in 0..2 { aim.count_miss(1m, 2h) }
  aim.learn(20s, Answer { period: 2s, since_wake: 2ms }, 100, defaults)
  for _ in 0..2 { aim.count_miss(1m, 2h) }
  expect aim.rhythm is not none
  aim.count_miss(1m, 2h)
  expect aim.rhythm is none
}

test "a long rhythm takes one more miss for each 10 seconds of its period, until it's a day old" {
  (period, now, misses) =
    each((9s, 1h, 3), (10s, 1h, 4), (5m, 24h - 1s, 33), (5m, 24h, 3), (1h, 1h, 363))

  var aim = Aim.new()
  aim.learn(1880us, Answer { period, since_wake: 0s }, 100, Settings { longest_period: 1h })
  for _ in 0..misses {
    expect aim.rhythm is not none
    aim.count_miss(now, 2h)
  }

  expect aim.rhythm is none
}
