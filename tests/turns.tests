// Station 2 has alarms that relay 1 keeps refusing, and routine readings for collector 3.

import ../wakeup { Reading, Settings, Station }
import ./valley { Valley, alarms, depths }

// The relay's own collector is buried.
fn fork(settings: Settings, gap: Duration) -> Valley {
  stations = [
    Station.new(0, [], 0s, -10, settings),
    Station.new(1, [0], 0s, -10, settings, uplink: 0),
    Station.new(2, [1, 3], 0s, -10, settings),
    Station.new(3, [], 0s, -10, settings),
  ]

  var valley = Valley.staggered(stations, gap)
  valley.host(0).is_buried = true
  valley
}

test "alarms that a full relay refuses don't stop the readings for a healthy neighbor" {
  var valley = fork(Settings { period: 15m, longest_period: 15m, relay_room: 4 }, 7m)
  valley.queue(2, 3, depths(-1, 0))
  valley.run_for(3h)
  valley.queue(2, 1, alarms(0, 6))
  valley.run_for(24h)

  var queued = depths(-1, 0)
  for depth in depths(0, 1440) {
    reading = Reading { ..depth, taken_at: u32(valley.now.seconds()) }
    valley.queue(2, 3, [reading])
    queued.push(reading)
    valley.run_for(10m)
  }

  valley.run_for(3h)
  expect valley.host(3).arrived == queued
  expect valley.host(3).delays(:routine)[1..].all(delay => delay < 3h)
  expect valley.host(2).station.waiting(1) == 2
}
