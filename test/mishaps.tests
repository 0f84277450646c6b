// Stations 2 and 3 send through relay 1 to collector 0, while frames are lost and stations restart.

import ../wakeup { Capacity, Reading }
import ./support/winter { Event, Route, Winter }

const routes = [
  Route { from: 1, to: 0, collector: 0 },
  Route { from: 2, to: 1, collector: 0 },
  Route { from: 3, to: 1, collector: 0 },
]

type Room = Capacity where it <= 15

// Each kind arrives once and in order, and only what a restart found waiting may be missing.
fn Winter.expect_each_once(self, arrived: [Reading]) {
  for index, life in @lives {
    own = arrived.filter(reading => reading.taken_at == index)
    expect own.size >= life.queued.size - life.held
    for is_urgent in [false, true] {
      got = own.filter(reading => reading.is_urgent == is_urgent)
      expect got
        == life.queued.filter(reading => reading.is_urgent == is_urgent).first_items(got.size)
    }
  }
}

test "each reading arrives once, whichever frames are lost and senders restart" (
  room: Room,
  seed: u16,
  events: List<Event>,
) {
  var winter = Winter.new(routes, 100, room, seed, each(0.0, 0.2))
  for event in events { winter.apply(event) }
  winter.finish()
  winter.expect_each_once(winter.valley.host(0).arrived)
}

test "a collector that restarts takes no new reading for a repeat" (
  room: Room,
  seed: u16,
  events: List<(Event, Bool)>,
) {
  var winter = Winter.new(routes, 100, room, seed, each(0.0, 0.2))
  for (event, restarts) in events {
    winter.apply(event)
    if restarts { winter.restart(0) }
  }

  winter.finish()
  var firsts = List<Reading>()
  for reading in winter.valley.host(0).arrived { firsts.push_unique(reading) }
  winter.expect_each_once(firsts)
}
