import ../../wakeup { Settings }

// Stations 1 and 2 each raise an alarm for collector 0, and sweep at almost the same time.
fn two_alarms(deaf: [(Address, Address)]) -> Valley {
  stations = List.filled_by(3, index => {
    Station.new(Address(index), [Address(0)].filter(to => to != index), 0s, -10)
  })

  var valley = Valley.staggered(stations, 1s)
  for (listener, sender) in deaf { valley.host(listener).deaf_to.push(sender) }
  valley.queue(1, 0, alarms(1, 2))
  valley.run_for(100ms)
  valley.queue(2, 0, alarms(2, 3))
  valley.run_for(2s)
  valley
}

test "a station only gives way to one that it hears, and only frames that it hears collide" {
  expect two_alarms([]).host(0).arrived == alarms(1, 2)
  expect two_alarms([(2, 1)]).host(0).arrived == []
  expect two_alarms([(2, 1), (0, 1)]).host(0).arrived == alarms(2, 3)
}

test "a sampler's readings arrive or are refused" {
  sender = Station.new(1, [0], 0s, -10, Settings { capacity: 4, hold: 0s })
  var valley = Valley.drawn([Station.new(0, [], 0s, -10), sender], 1)
  valley.add_sampler(1, 0)
  valley.sample_for(1h)
  delays = valley.host(0).delays(:routine)
  expect delays.size == 6 and delays.all(delay => 0s < delay < 6s)

  valley.bit_errors = 0.5
  valley.sample_for(1h)
  expect valley.samplers[0].refused == 2 and valley.host(0).arrived.size == 6
}
