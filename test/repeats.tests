import ../wakeup { Address, Settings, Station }
import ./support/valley { Valley, alarms, depths }

fn collector(settings: Settings = Settings {}) -> Station { Station.new(0, [], 0s, -10, settings) }

fn sender(address: Address) -> Station { Station.new(address, [0], 0s, -10) }

// The collector has taken station 7's first alarm, but the receipt was lost.
fn after_a_lost_receipt() -> Valley {
  var valley = Valley.new([collector(), sender(7)])
  valley.queue(7, 0, alarms(0, 1))
  valley.lose_next(message => message.body is :receipt(_))
  expect valley.host(0).arrived == alarms(0, 1) and valley.waiting(7, 0) == 1
  valley
}

test "an equal alarm from a sender that has restarted is a new one" {
  var valley = after_a_lost_receipt()
  valley.restart(sender(7))
  valley.queue(7, 0, alarms(0, 1))
  valley.lose_next(message => message.body is :batch(_))
  valley.run_for(5m)
  expect valley.host(0).arrived == alarms(0, 1) + alarms(0, 1)
  expect valley.waiting(7, 0) == 0
}

test "a collector that has restarted takes an unconfirmed alarm again" {
  var valley = after_a_lost_receipt()
  valley.restart(collector())
  valley.run_for(5m)
  expect valley.host(0).arrived == alarms(0, 1) + alarms(0, 1)
  expect valley.waiting(7, 0) == 0
}

test "equal readings that were queued separately all arrive" {
  var valley = Valley.new([collector(), sender(7)])
  for _ in 0..3 {
    valley.queue(7, 0, depths(0, 1) + depths(0, 1))
    valley.run_for(1h)
  }

  expect valley.host(0).arrived.size == 6
}

test "a reading is taken once, however much later the next try comes" {
  var valley = after_a_lost_receipt()
  valley.host(7).is_buried = true
  valley.run_for(each(0s, 72h))
  valley.host(7).is_buried = false
  valley.run_for(15m)
  expect valley.host(0).arrived == alarms(0, 1) and valley.waiting(7, 0) == 0
}

test "a repeat only comes from the sender that was forgotten" {
  others = each(1, 2)
  stations = [collector(Settings { remembered_senders: 2 }), sender(7), sender(1), sender(2)]
  var valley = Valley.new(stations)
  valley.queue(7, 0, alarms(0, 1))
  valley.lose_next(message => message.body is :receipt(_))
  valley.host(7).is_buried = true
  for other in 1..=others { valley.queue(Address(other), 0, alarms(other, other + 1)) }
  valley.run_for(5m)
  valley.host(7).is_buried = false
  valley.run_for(15m)
  expect valley.host(0).arrived.map(alarm => alarm.value).sorted()
    == if others == 1 { [0, 1] } else { [0, 0, 1, 2] }
}

test "a collector that remembers two senders still serves three" {
  stations = [collector(Settings { remembered_senders: 2 }), sender(1), sender(2), sender(3)]
  var valley = Valley { ..Valley.new(stations), loss: 0.1 }
  for value in 0..3 * 288 {
    valley.queue(Address(1 + value % 3), 0, depths(value, value + 1))
    if value % 3 == 2 { valley.run_for(10m) }
  }

  valley.run_for(5h)
  expect Set.of(valley.host(0).arrived.map(reading => reading.value)).size == 3 * 288
}
