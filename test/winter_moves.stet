// Runs stations whose hosts keep moving alarms away from neighbor 1, which is buried.

import ../wakeup { Address, Settings, Station }
import ./support/script { check }
import ./support/valley { Valley, alarms }

// Each of relays 2 and 3 follows README.md's sample, with the other as its second neighbor.
fn two_relays_move_an_alarm(interval: Duration, length: Duration, budget_mah: F64) {
  relays: List<(Address, Address)> = [(2, 3), (3, 2)]
  stations = relays.map(((relay, other)) => Station.new(relay, [1, other], 0s, -10, uplink: 1))
  var valley = Valley.staggered(stations, 700ms)
  valley.queue(2, 1, alarms(0, 1))
  while valley.now < length {
    valley.run_for(interval)
    for (relay, other) in relays {
      station = valley.host(relay).station
      is_stuck = station.is_lost(1) == true or station.is_full(1, :urgent) == true
      if is_stuck { _ = valley.move(relay, 1, other) }
    }
  }

  used = max(valley.mah(2), valley.mah(3))
  Console.print("Moving an alarm every {interval}, a relay used {used.to_fixed(0)} mAh.")
  check(used < budget_mah, "an alarm that comes back earns no more tries")
  check(
    relays.any(((relay, other)) => valley.waiting(relay, 1) + valley.waiting(relay, other) > 0),
    "the alarm is still waiting",
  )
}

fn each_alarm_is_moved_before_the_next() {
  sender = Station.new(2, [1, 3], 0s, -10, Settings { allowance: 1m })
  var valley = Valley.staggered([sender, Station.new(3, [], 0s, -10)], 700ms)
  valley.queue(2, 1, alarms(0, 1))
  valley.run_for(2h)
  check(valley.host(2).station.is_lost(1) == true, "the buried neighbor is lost")
  for count in 1..=1440 {
    _ = valley.move(2, 1, 3)
    valley.queue(2, 1, alarms(count, count + 1))
    valley.run_for(10m)
  }

  unanswered = valley.host(2).station.calls.unanswered
  Console.print("With a new alarm after each move, {unanswered} calls went unanswered.")
  check(unanswered < 200, "later alarms wait for the allowance")
  check(valley.host(3).arrived == alarms(0, 1440), "each alarm that's moved arrives")
}

fn main() {
  each_alarm_is_moved_before_the_next()
  two_relays_move_an_alarm(1s, 240h, 80.0)
  two_relays_move_an_alarm(1m, 24h * 180, 850.0)
}
