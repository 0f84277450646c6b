// Relay 2's neighbors 1 and 3 never answer, and station 4 sends to it.

import ../wakeup { Address, Reading, Settings, Station }
import ./support/valley { Valley, quick }

type Event = queue(Bool, Bool) | relay(Bool) | move(Bool) | wait(u8)
type Events = List<Event> where it.size <= 12

fn neighbor(is_uplink: Bool) -> Address {
  if is_uplink { 1 } else { 3 }
}

fn reading(is_urgent: Bool) -> Reading {
  Reading { station: 2, sensor: 0, taken_at: 0, value: 0, is_urgent }
}

test "whatever is queued, moved or relayed, a lost neighbor has one try outside the allowance" (
  events: Events,
) {
  // The allowance has saved enough for five sweeps, and earns less than one more in this test.
  settings = Settings { ..quick, longest_pause: 1s, allowance: 1s }
  relay = Station.new(2, [1, 3], 0s, -10, settings, uplink: 1)
  var valley = Valley.staggered([relay, Station.new(4, [2], 0s, -10, settings)], 70ms)
  for _ in 0..30 {
    for event in events {
      match event {
        :queue(is_uplink, is_urgent) => valley.queue(2, neighbor(is_uplink), [
          reading(is_urgent),
        ]) catch :full {}
        :relay(is_urgent) => valley.queue(4, 2, [reading(is_urgent)]) catch :full {}
        :move(is_uplink) => _ = valley.move(2, neighbor(is_uplink), neighbor(not is_uplink))
        :wait(ticks) => valley.run_for(Int(ticks) * 10ms)
      }
    }

    valley.run_for(1s)
  }

  // Each neighbor has eight tries before it's lost, one that it still owes for, and one outside.
  expect valley.host(2).station.calls.unanswered <= 5 + 2 * (8 + 1 + 1)
}
