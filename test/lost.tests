// How a station tries to reach neighbors that are lost, within its allowance.

import ../wakeup { Address, Allowance, Radio, Reading, Settings, Station }
import ./support/slope { Reception, Slope, Try, depth, slide }
import ./support/valley { Valley, quick }

type Minutes = Int where 1 <= it <= 60
type Position = Address where 1 <= it <= 6
type Event = queue(Position, Bool) | change(Position, Reception) | wait(u8)

// With so slow a radio, a call has few frames, so days of calls are quick to run.
fn slow_settings(period: Minutes, allowance: Allowance) -> Settings {
  radio = Radio { bits_per_second: 100 }
  Settings { period: period * 1m, longest_period: period * 1m, allowance, radio }
}

// The most that these tries take in any stretch of time, beyond its share of the allowance.
fn greatest_excess(tries: [Try], allowance: Allowance) -> Duration {
  var excess = 0s, greatest = 0s, time = 0s
  for attempt in tries {
    length = attempt.until - attempt.from
    excess =
      max(excess - share(attempt.from - time, allowance), 0s) + length - share(length, allowance)
    greatest = max(greatest, excess)
    time = attempt.until
  }

  greatest
}

fn share(stretch: Duration, allowance: Allowance) -> Duration {
  (stretch.micros().mul_div(allowance.micros(), 24h.micros(), :floor) else never) * 1us
}

test "failed tries to lost neighbors keep within the allowance, over any stretch" (
  period: Minutes,
  allowance: Allowance,
  events: List<Event>,
) {
  var slope = Slope.new(6, slow_settings(period, allowance))
  for edit neighbor in slope.neighbors { neighbor.reception = :buried }

  for event in events {
    match event {
      :queue(to, is_urgent) => slope.queue(to, Reading { ..depth, is_urgent }) catch :full {}
      :change(address, reception) => slope.neighbor(address).reception = reception
      :wait(minutes) => slope.run_for(Int(minutes) * 1m)
    }
  }

  slope.run_for(48h)
  counted = slope.tries.filter(attempt => attempt.is_counted)
  var longest = [0s; 6]
  for attempt in counted {
    longest[attempt.to - 1] = max(longest[attempt.to - 1], attempt.until - attempt.from)
  }

  expect greatest_excess(counted, allowance) <= allowance + longest.sum()
}

// Neighbors 1 and up have been buried for ten days, each with one of these readings waiting.
fn ten_days_buried(count: Int, readings: [Reading], settings: Settings = Settings {}) -> Slope {
  var slope = Slope.new(count, settings)
  for address in 1..=count { slope.queue(Address(address), slide) }
  slope.run_for(1m)
  for index, reading in readings {
    slope.neighbors[index].reception = :buried
    slope.queue(Address(index + 1), reading)
  }

  slope.run_for(240h)
  slope
}

test "four lost neighbors don't hold up an alarm for a fifth" {
  var winter = ten_days_buried(5, [slide; 4])
  for _ in 0..60 {
    winter.run_for(29s)
    var slope = copy winter
    slope.queue(5, slide)
    expect slope.delivers_within(5, 30s)

    // Its first batch is lost on the air.
    slope.neighbor(5).reception = :loses_batches
    while slope.neighbor(5).batches_lost == 0 { slope.step(winter.now + 1h) }
    expect slope.delivers_within(5, winter.now + 1m - slope.now)
  }
}

test "each of five lost neighbors is soon reached once it's dug out" {
  var slope = ten_days_buried(5, [slide, slide, slide, slide, depth])
  for _ in 0..12 {
    slope.run_for(17m)
    for address in 1..=4 { expect slope.delivers_within(Address(address), 1h) }
    expect slope.delivers_within(5, 3h)
  }
}

test "a try that costs four days' allowance is still made, and a first alarm needn't wait" {
  var slope = ten_days_buried(1, [depth], Settings { allowance: 1s })
  expect slope.delivers_within(1, 120h) and not slope.delivers_within(1, 24h)
  slope.queue(1, slide)
  expect slope.delivers_within(1, 10s)
}

// Neighbor 1 is lost, and its tenth try has just begun. That will take about a day to pay for.
fn in_tenth_try() -> Slope {
  var slope = Slope.new(1, slow_settings(1, 1m))
  slope.neighbor(1).reception = :buried
  for _ in 0..25 { slope.queue(1, depth) }
  for _ in 0..10 { slope.begin_try() }
  slope
}

test "only the first alarm gets a try outside the allowance, even if it comes during another" {
  var slope = in_tenth_try()
  slope.run_for(each(30s, 2m))
  var undisturbed = copy slope
  undisturbed.begin_try()

  slope.queue(1, slide)
  slope.run_for(1m)
  expect slope.tries.size == 11
  slope.queue(1, slide)
  slope.begin_try()
  expect slope.now == undisturbed.now
}

test "a receipt frees the rest of a delivery from the allowance, and the tries after it" {
  var slope = in_tenth_try()
  slope.run_for(2m)
  slope.neighbor(1).reception = :clear
  slope.queue(1, slide)
  slope.run_for(3m)
  expect slope.tries.size == 11 and slope.neighbor(1).arrived.size == 26

  // Once it's lost again, it still owes for its last try.
  slope.neighbor(1).reception = :buried
  slope.queue(1, slide)
  slope.run_for(12h)
  expect slope.tries.size == 11 + 8
}

test "lost neighbors only wait beyond their pauses once the allowance is used up" {
  var slope = ten_days_buried(4, [slide; 4])
  used =
    slope.tries.filter(attempt => attempt.is_counted).sum(attempt => attempt.until - attempt.from)
  expect (used - 20m * 11).abs() < 20s

  // A pause can be followed by a sweep for each of the others.
  slope = ten_days_buried(4, [slide; 4], Settings { allowance: 2h })
  tries = slope.tries.filter(attempt => attempt.to == 1)
  for index in 1..tries.size {
    expect tries[index].from - tries[index - 1].until < 10m + 13s
  }
}

// With less than this, a run takes years of the station's time, so the least has a test of its own.
type QuickAllowance = Allowance where it >= 30s

test "every lost neighbor gets its share of tries, whatever waits for the others" (
  period: Minutes,
  allowance: QuickAllowance,
  has_alarm: [Bool; 4],
) {
  expect_even_shares(period, allowance, has_alarm)
}

test "the tries are shared at both ends of the allowance's range" {
  expect_even_shares(60, each(1s, 24h), [true, true, false, true])
}

test "the tries are shared while the allowance that was saved runs out" {
  expect_even_shares(1, 412_650_877us, [true, false, false, false])
}

fn expect_even_shares(period: Minutes, allowance: Allowance, has_alarm: [Bool; 4]) {
  // With no pauses, only the allowance and the turns decide who is tried.
  settings = slow_settings(period, allowance)
  var slope =
    Slope.new(4, Settings { ..settings, hold: 0s, longest_pause: 0s, longest_urgent_pause: 0s })
  for address in 1..=4 {
    slope.neighbor(Address(address)).reception = :buried
    slope.queue(Address(address), depth)
  }

  for _ in 0..4 * 9 { slope.begin_try() }
  for index, is_urgent in has_alarm {
    slope.queue(Address(index + 1), Reading { ..depth, is_urgent })
  }

  for _ in 0..4 * 20 { slope.begin_try() }

  // An alarm has a free try, and can go ahead of routine readings in the last round.
  for address in 1..=4 {
    expect 18 <= slope.tries.last_items(4 * 20).count(attempt => attempt.to == address) <= 22
  }
}

type RelayEvent = queue(Bool, Bool) | relay(Bool) | move(Bool) | wait(u8)
type RelayEvents = List<RelayEvent> where it.size <= 12

fn neighbor(is_uplink: Bool) -> Address {
  if is_uplink { 1 } else { 3 }
}

// Relay 2's neighbors 1 and 3 never answer, and station 4 sends to it.
test "whatever is queued, moved or relayed, a lost neighbor has one try outside the allowance" (
  events: RelayEvents,
) {
  // The allowance has saved enough for five sweeps, and earns less than one more in this test.
  settings = Settings { ..quick, longest_pause: 1s, allowance: 1s }
  relay = Station.new(2, [1, 3], 0s, -10, settings, uplink: 1)
  var valley = Valley.staggered([relay, Station.new(4, [2], 0s, -10, settings)], 70ms)
  for _ in 0..30 {
    for event in events {
      match event {
        :queue(is_uplink, is_urgent) => valley.queue(2, neighbor(is_uplink), [
          Reading { ..depth, is_urgent },
        ]) catch :full {}
        :relay(is_urgent) => valley.queue(4, 2, [Reading { ..depth, is_urgent }]) catch :full {}
        :move(is_uplink) => _ = valley.move(2, neighbor(is_uplink), neighbor(not is_uplink))
        :wait(ticks) => valley.run_for(Int(ticks) * 10ms)
      }
    }

    valley.run_for(1s)
  }

  // Each neighbor has eight tries before it's lost, one that it still owes for, and one outside.
  expect valley.host(2).station.calls.unanswered <= 5 + 2 * (8 + 1 + 1)
}
