// Station 2 sends to collector 3, and through relay 1 to collector 0. Its host moves readings
// between them at any time, while frames are lost and neighbors are buried.

import ../wakeup { Capacity }
import ./support/winter { Event, Route, Winter }

const routes = [Route { from: 2, to: 1, collector: 0 }, Route { from: 2, to: 3, collector: 3 }]

type Way = relay | direct
type Room = Capacity where it <= 25

// A restart would lose readings.
type Detour = Event where it is not :restart(_)

fn Winter.move(edit self, from: Way) {
  (source, target) = (routes[Int(from)].to, routes[1 - Int(from)].to)
  before = (@valley.waiting(2, source), @valley.waiting(2, target))
  count = @valley.move(2, source, target)
  expect (@valley.waiting(2, source) + count, @valley.waiting(2, target) - count) == before
}

// Each reading has to have reached a collector unchanged.
fn Winter.expect_all_arrived(self) {
  expect Set.of(@valley.host(0).arrived + @valley.host(3).arrived) == Set.of(@lives[2].queued)
}

test "moves one way lose nothing, and each collector gets its readings once and in order" (
  capacity: Room,
  relay_room: Room,
  seed: u16,
  events: List<(Detour, Bool)>,
) {
  from = each(Way.all)
  var winter = Winter.new(routes, capacity, relay_room, seed, each(0.0, 0.2))
  for (event, moves) in events {
    winter.apply(event)
    if moves { winter.move(from) }
  }

  winter.finish()
  winter.expect_all_arrived()
  for route in routes {
    arrived = winter.valley.host(route.collector).arrived
    for _, alike in arrived.group_by(reading => (reading.sensor, reading.is_urgent)) {
      for index in 1..alike.size { expect alike[index - 1].value < alike[index].value }
    }
  }
}

test "moves to and fro lose nothing" (
  capacity: Room,
  relay_room: Room,
  seed: u16,
  events: List<(Detour, Way?)>,
) {
  var winter = Winter.new(routes, capacity, relay_room, seed, each(0.0, 0.2))
  for (event, move_from) in events {
    winter.apply(event)
    if move_from is some(from) { winter.move(from) }
  }

  winter.finish()
  winter.expect_all_arrived()
}
