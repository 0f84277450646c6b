const heard = Rhythm { woke_at: 10s, uncertainty: 1ms, period: 4s, ppm: 100 }

test "a call is aimed just ahead of the next listening moment" {
  expect heard.window(11s) == Window { from: 14s - 1400us, until: 14s + 1400us, is_aimed: true }
}

test "a window that has begun is passed over" {
  expect heard.window(14s - 1400us).from == 14s - 1400us
  expect heard.window(14s - 1399us).from == 18s - 1800us
}

test "the aim widens with elapsed time and with the bound on drift" {
  expect heard.window(1h + 9s).from == 1h + 10s - 361ms
  expect heard.window(1h + 9s).until == 1h + 10s + 361ms
  expect Rhythm { ..heard, ppm: 200 }.window(1h + 9s).until == 1h + 10s + 721ms
}

test "after a long silence, a call sweeps one period at once" (now: Uptime) {
  if now < 6h { return }
  expect heard.window(now) == Window { from: now, until: now + 4s + 400us, is_aimed: false }
}

type Pace = fastest | slowest | exact

// This walks through the neighbor's listening moments one by one, with no division.
test "a window holds a moment of a neighbor whose clock wanders" (paces: List<Pace>, seconds: u16) {
  window = heard.window(10s + Int(seconds) * 1s)
  var moment = heard.woke_at + each(-1ms, 0s, 1ms), count = 0
  while moment < window.from {
    moment += match if paces.is_empty() { :exact } else { paces[count % paces.size] } {
      :fastest => 4s - 400us
      :slowest => 4s + 400us
      :exact => 4s
    }

    count += 1
  }

  expect moment <= window.until
}
