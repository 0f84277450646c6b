// Station 2 sends to collector 3, and through relay 1 to collector 0. Its host moves readings
// between them at any time, while frames are lost and neighbors are buried.

import random
import ../wakeup { Address, Capacity, Reading, Settings, Station }
import ./support/valley { Valley }

type Route = relay | direct
type Burst = Int where 1 <= it <= 25
type Room = Capacity where it <= 25
type Millis = Int where 0 <= it <= 30

type Event =
  | queue(Route, Bool, Burst)
  | lose_batch
  | lose_receipt
  | enter_exchange(Millis)
  | bury(Route, Bool)
  | wait(u8)

fn Route.neighbor(self) -> Address {
  if self is :relay { 1 } else { 3 }
}

fn Route.collector(self) -> Address {
  if self is :relay { 0 } else { 3 }
}

fn Route.other(self) -> Route {
  if self is :relay { :direct } else { :relay }
}

// Everything is much quicker than usual, so that a run is short.
fn start(address: Address, capacity: Room, relay_room: Room) -> Station {
  settings = Settings {
    period: 100ms + Int(address) * 7ms,
    longest_period: 125ms,
    hold: 1s,
    capacity,
    longest_pause: 2s,
    longest_urgent_pause: 1s,
    allowance: 24h,
    relay_room,
  }

  match address {
    1 => Station.new(1, [0], 0s, -10, settings, uplink: 0)
    2 => Station.new(2, [1, 3], 0s, -10, settings)
    else => Station.new(address, [], 0s, -10, settings)
  }
}

// A reading's value is its place in queued, and its sensor is the neighbor that it was queued for.
type Winter { valley: Valley, queued: List<Reading> = [] }

fn Winter.new(capacity: Room, relay_room: Room, seed: u16, loss: F64) -> Winter {
  valley = Valley.new(List.filled_by(4, address => start(Address(address), capacity, relay_room)))
  Winter { valley: Valley { ..valley, loss, rng: random.new(seed) } }
}

fn Winter.waiting(self, at: Address, to: Address) -> Int {
  @valley.host(at).station.waiting(to) else panic("that's its neighbor")
}

fn Winter.is_replying(self) -> Bool {
  Route.all.any(route => @valley.host(route.neighbor()).action is :send(_))
}

fn Winter.apply(edit self, event: Event) {
  match event {
    :queue(route, is_urgent, burst) => for _ in 0..burst {
      to = route.neighbor()
      value = i32(@queued.size)
      reading = Reading { station: 2, sensor: u8(to), taken_at: 0, value, is_urgent }
      @valley.queue(2, to, [reading]) catch :full { return }
      @queued.push(reading)
    }
    :lose_batch => _ = @valley.run_until_lost(2s, message => message.body is :batch(_))
    :lose_receipt => _ = @valley.run_until_lost(2s, message => message.body is :receipt(_))
    :enter_exchange(millis) => {
      end = @valley.now + 300ms
      while @valley.now < end and not @is_replying() { @valley.run_for(1ms) }
      @valley.run_for(millis * 1ms)
    }
    :bury(route, is_buried) => @valley.host(route.collector()).is_buried = is_buried
    :wait(ticks) => @valley.run_for(Int(ticks) * 5ms)
  }
}

fn Winter.move(edit self, from: Route) {
  (source, target) = (from.neighbor(), from.other().neighbor())
  before = (@waiting(2, source), @waiting(2, target))
  count = @valley.move(2, source, target)
  expect (@waiting(2, source) + count, @waiting(2, target) - count) == before
}

// Runs until nothing is waiting, by when each reading has to have reached a collector unchanged.
fn Winter.finish(edit self) {
  for edit host in @valley.hosts { host.is_buried = false }
  while @waiting(2, 1) + @waiting(2, 3) + @waiting(1, 0) > 0 {
    expect @valley.now < 1h
    @valley.run_for(1s)
  }

  expect Set.of(@valley.host(0).arrived + @valley.host(3).arrived) == Set.of(@queued)
}

test "moves one way lose nothing, and each collector gets its readings once and in order" (
  capacity: Room,
  relay_room: Room,
  seed: u16,
  events: List<(Event, Bool)>,
) {
  from = each(Route.all)
  var winter = Winter.new(capacity, relay_room, seed, each(0.0, 0.2))
  for (event, moves) in events {
    winter.apply(event)
    if moves { winter.move(from) }
  }

  winter.finish()
  for route in Route.all {
    arrived = winter.valley.host(route.collector()).arrived
    for _, alike in arrived.group_by(reading => (reading.sensor, reading.is_urgent)) {
      for index in 1..alike.size { expect alike[index - 1].value < alike[index].value }
    }
  }
}

test "moves to and fro lose nothing" (
  capacity: Room,
  relay_room: Room,
  seed: u16,
  events: List<(Event, Route?)>,
) {
  var winter = Winter.new(capacity, relay_room, seed, each(0.0, 0.2))
  for (event, move_from) in events {
    winter.apply(event)
    if move_from is some(from) { winter.move(from) }
  }

  winter.finish()
}
