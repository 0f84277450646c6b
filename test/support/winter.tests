// Four stations, to which generated events happen. Relay 1 passes on what it takes to collector 0,
// and each test says what stations 2 and 3 are.

import random
import ../../wakeup { Address, Capacity, Reading, Settings, Station }
import ./valley { Valley, quick }

// A host's readings are queued for a neighbor, and end up at a collector.
pub data Route { from: Address, to: Address, collector: Address }

// Picks a route, with even chances whether there are two or three.
pub type Pick = Int where 0 <= it < 6
pub type Sender = Address where 2 <= it <= 3
pub type Burst = Int where 1 <= it <= 25
pub type Millis = Int where 0 <= it <= 30

pub type Event =
  | queue(Pick, Bool, Burst)
  | lose_batch
  | lose_receipt
  | enter_exchange(Millis)
  | bury_collector(Pick, Bool)
  | restart(Sender)
  | wait(u8)

// What a host queued between two restarts, and how many of those its station still held at the end.
// A reading's taken_at says which life it's from, its value is its place in queued, and its sensor
// is the neighbor that it was queued for.
pub data Life { address: Address, queued: List<Reading> = [], held: Int = 0 }

pub data Winter {
  valley: Valley,
  routes: List<Route>,
  // Each station as it was when it started.
  fresh: List<Station>,
  lives: List<Life>,
}

pub fn Winter.new(
  routes: [Route],
  capacity: Capacity,
  relay_room: Capacity,
  seed: u16,
  loss: F64,
) -> Winter {
  fresh = List.filled_by(4, index => {
    address = Address(index)
    period = 100ms + index * 7ms
    settings = Settings { ..quick, period, longest_period: 125ms, capacity, relay_room }
    if address == 1 { return Station.new(1, [0], 0s, -10, settings, uplink: 0) }
    neighbors = routes.filter(route => route.from == address).map(route => route.to)
    Station.new(address, neighbors, 0s, -10, settings)
  })

  valley = Valley { ..Valley.new(fresh), loss, rng: random.new(seed) }
  lives = List.filled_by(4, index => Life { address: Address(index) })
  Winter { valley, routes, fresh, lives }
}

pub fn Winter.apply(edit self, event: Event) {
  match event {
    :queue(pick, is_urgent, burst) => for _ in 0..burst {
      @queue(@routes[pick % @routes.size], is_urgent) catch :full { return }
    }
    :lose_batch => _ = @valley.run_until_lost(2s, message => message.body is :batch(_))
    :lose_receipt => _ = @valley.run_until_lost(2s, message => message.body is :receipt(_))
    :enter_exchange(millis) => {
      end = @valley.now + 300ms
      while @valley.now < end and not @is_replying() { @valley.run_for(1ms) }
      @valley.run_for(millis * 1ms)
    }
    :bury_collector(pick, is_buried) =>
      @valley.host(@routes[pick % @routes.size].collector).is_buried = is_buried
    :restart(address) => @restart(address)
    :wait(ticks) => @valley.run_for(Int(ticks) * 5ms)
  }
}

pub fn Winter.restart(edit self, address: Address) {
  life = @life_of(address)
  @lives[life].held = @held_at(address)
  @lives.push(Life { address })
  @valley.restart(@fresh[address])
}

// Digs out the collectors, and runs until nothing is waiting.
pub fn Winter.finish(edit self) {
  for edit host in @valley.hosts { host.is_buried = false }
  while @valley.waiting(1, 0) + @held_at(2) + @held_at(3) > 0 {
    expect @valley.now < 1h
    @valley.run_for(1s)
  }
}

fn Winter.queue(edit self, route: Route, is_urgent: Bool) {
  life = @life_of(route.from)
  reading = Reading {
    station: route.from,
    sensor: u8(route.to),
    taken_at: u32(life),
    value: i32(@lives[life].queued.size),
    is_urgent,
  }

  @valley.queue(route.from, route.to, [reading])
  @lives[life].queued.push(reading)
}

fn Winter.life_of(self, address: Address) -> Size {
  @lives.find_last_where(life => life.address == address) else panic("each station has a life")
}

fn Winter.held_at(self, address: Address) -> Int {
  @routes.filter(route => route.from == address).sum(route => @valley.waiting(address, route.to))
}

fn Winter.is_replying(self) -> Bool {
  @routes.any(route => @valley.host(route.to).action is :send(_))
}
