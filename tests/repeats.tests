import ../wakeup { Address, Settings, Station }
import ./valley { Valley, alarms, depths }

fn collector(settings: Settings = Settings {}) -> Station { Station.new(0, [], 0s, -10, settings) }

fn sender(address: Address) -> Station { Station.new(address, [0], 0s, -10) }

// The collector has taken station 7's first alarm, but the receipt was lost.
fn after_a_lost_receipt() -> Valley {
  var valley = Valley.new([collector(), sender(7)])
  valley.queue(7, 0, alarms(0, 1))
  valley.lose_next(message => message.body is :receipt(_))
  expect valley.host(0).arrived == alarms(0, 1) and valley.host(7).station.waiting(0) == 1
  valley
}

test "an equal alarm from a sender that has restarted is a new one" {
  var valley = after_a_lost_receipt()
  valley.restart(sender(7))
  valley.queue(7, 0, alarms(0, 1))
  valley.lose_next(message => message.body is :batch(_))
  valley.run_for(5m)
  expect valley.host(0).arrived == alarms(0, 1) + alarms(0, 1)
  expect valley.host(7).station.waiting(0) == 0
}

test "a collector that has restarted takes an unconfirmed alarm again" {
  var valley = after_a_lost_receipt()
  valley.restart(collector())
  valley.run_for(5m)
  expect valley.host(0).arrived == alarms(0, 1) + alarms(0, 1)
  expect valley.host(7).station.waiting(0) == 0
}

test "equal readings that were queued separately all arrive" {
  var valley = Valley.new([collector(), sender(7)])
  for _ in 0..3 {
    valley.queue(7, 0, depths(0, 1) + depths(0, 1))
    valley.run_for(1h)
  }

  expect valley.host(0).arrived.size == 6
}
