// Station 2 has alarms that relay 1 keeps refusing, and routine readings for collector 3.

import ../wakeup { Reading, Settings, Station }
import ./support/valley { Valley, alarms, depths }

// The relay's own collector is buried.
fn fork(settings: Settings, gap: Duration) -> Valley {
  stations = [
    Station.new(0, [], 0s, -10, settings),
    Station.new(1, [0], 0s, -10, settings, uplink: 0),
    Station.new(2, [1, 3], 0s, -10, settings),
    Station.new(3, [], 0s, -10, settings),
  ]

  var valley = Valley.staggered(stations, gap)
  valley.host(0).is_buried = true
  valley
}

test "alarms that a full relay refuses don't stop the readings for a healthy neighbor" {
  var valley = fork(Settings { period: 15m, longest_period: 15m, relay_room: 4 }, 7m)
  valley.queue(2, 3, depths(-1, 0))
  valley.run_for(3h)
  valley.queue(2, 1, alarms(0, 6))
  valley.run_for(24h)

  var queued = depths(-1, 0)
  for depth in depths(0, 1440) {
    reading = Reading { ..depth, taken_at: u32(valley.now.seconds()) }
    valley.queue(2, 3, [reading])
    queued.push(reading)
    valley.run_for(10m)
  }

  valley.run_for(3h)
  expect valley.host(3).arrived == queued
  expect valley.host(3).delays(:routine)[1..].all(delay => delay < 3h)
  expect valley.waiting(2, 1) == 2
}

type Millis = Int where 200 <= it <= 2_000
type Burst = Int where 1 <= it <= 60

test "routine readings wait for refused alarms once at most, whatever the rhythms and pauses" (
  millis: Millis,
  gap: Millis,
  pause: u8,
  bursts: List<(Millis, Burst)>,
) {
  expect_turns(millis, gap, pause, bursts)
}

test "routine readings get their turn when the collector wakes just after the relay" {
  expect_turns(959, 487, 141, List.filled_by(100, index => (Millis(200 + index * 17), Burst(51))))
}

fn expect_turns(millis: Millis, gap: Millis, pause: u8, bursts: [(Millis, Burst)]) {
  period = millis * 1ms
  settings = Settings {
    period,
    longest_period: 3s,
    hold: 0s,
    longest_urgent_pause: Int(pause) * 10ms,
    allowance: 1s,
    relay_room: 1,
  }

  // By the end of this, the relay owes days of its allowance, and leaves the channel clear.
  var valley = fork(settings, gap * 1ms), count = 0
  valley.queue(2, 1, alarms(0, 2))
  valley.run_for(2m)
  expect valley.host(2).station.is_full(1, :urgent) == true

  for (wait, burst) in bursts {
    valley.run_for(wait * 1ms)
    valley.queue(2, 3, depths(count, count + burst))
    count += burst

    // The alarms can fall due just before the collector wakes, and then each neighbor can take
    // another period to. The rest is for the exchanges.
    valley.run_for(period * 3 + 150ms)
    expect valley.host(3).arrived == depths(0, count)
  }
}
