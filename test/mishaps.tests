// Stations 2 and 3 send through relay 1 to collector 0, while frames are lost and stations restart.

import random
import ../wakeup { Address, Capacity, Reading, Settings, Station }
import ./support/valley { Valley }

type Source = Address where 1 <= it <= 3
type Sender = Address where 2 <= it <= 3
type Burst = Int where 1 <= it <= 25
type Room = Capacity where it <= 15

type Event =
  | queue(Source, Bool, Burst)
  | lose_batch
  | lose_receipt
  | bury_collector(Bool)
  | restart(Sender)
  | wait(u8)

// Everything is much quicker than usual, so that a run is short.
fn start(address: Address, relay_room: Room) -> Station {
  period = 100ms + Int(address) * 7ms
  settings = Settings {
    period,
    longest_period: 125ms,
    hold: 1s,
    capacity: 100,
    longest_pause: 2s,
    longest_urgent_pause: 1s,
    allowance: 24h,
    relay_room,
  }

  match address {
    0 => Station.new(0, [], 0s, -10, settings)
    1 => Station.new(1, [0], 0s, -10, settings, uplink: 0)
    else => Station.new(address, [1], 0s, -10, settings)
  }
}

// What a host queued between two restarts, and how many of those its station still held at the end.
// A reading's taken_at says which life it's from.
data Life { address: Address, queued: List<Reading> = [], held: Int = 0 }

type Winter { valley: Valley, room: Room, lives: List<Life> }

fn Winter.new(room: Room, seed: u16, loss: F64) -> Winter {
  valley = Valley.new(List.filled_by(4, address => start(Address(address), room)))
  lives = List.filled_by(3, index => Life { address: Address(index + 1) })
  Winter { valley: Valley { ..valley, loss, rng: random.new(seed) }, room, lives }
}

fn Winter.life_of(self, address: Source) -> Size {
  @lives.find_last_where(life => life.address == address) else panic("each source has a life")
}

fn Winter.waiting(self, address: Source) -> Int {
  @valley.host(address).station.waiting(min(address - 1, 1)) else panic("that's its neighbor")
}

fn Winter.apply(edit self, event: Event) {
  match event {
    :queue(from, is_urgent, burst) => for _ in 0..burst {
      life = @life_of(from)
      value = i32(@lives[life].queued.size)
      reading = Reading { station: from, sensor: 0, taken_at: u32(life), value, is_urgent }
      @valley.queue(from, min(from - 1, 1), [reading]) catch :full { return }
      @lives[life].queued.push(reading)
    }
    :lose_batch => _ = @valley.run_until_lost(2s, message => message.body is :batch(_))
    :lose_receipt => _ = @valley.run_until_lost(2s, message => message.body is :receipt(_))
    :bury_collector(is_buried) => @valley.host(0).is_buried = is_buried
    :restart(address) => {
      life = @life_of(address)
      @lives[life].held = @waiting(address)
      @lives.push(Life { address })
      @valley.restart(start(address, @room))
    }
    :wait(ticks) => @valley.run_for(Int(ticks) * 5ms)
  }
}

// Runs until nothing is waiting, and returns what the collector's host was given.
fn Winter.finish(edit self) -> List<Reading> {
  @valley.host(0).is_buried = false
  while @waiting(1) + @waiting(2) + @waiting(3) > 0 {
    expect @valley.now < 1h
    @valley.run_for(1s)
  }

  @valley.host(0).arrived
}

// Each kind arrives once and in order, and only what a restart found waiting may be missing.
fn Winter.expect_each_once(self, arrived: [Reading]) {
  for index, life in @lives {
    own = arrived.filter(reading => reading.taken_at == index)
    expect own.size >= life.queued.size - life.held
    for is_urgent in [false, true] {
      got = own.filter(reading => reading.is_urgent == is_urgent)
      expect got
        == life.queued.filter(reading => reading.is_urgent == is_urgent).first_items(got.size)
    }
  }
}

test "each reading arrives once, whichever frames are lost and senders restart" (
  room: Room,
  seed: u16,
  events: List<Event>,
) {
  var winter = Winter.new(room, seed, each(0.0, 0.2))
  for event in events { winter.apply(event) }
  arrived = winter.finish()
  winter.expect_each_once(arrived)
}

test "a collector that restarts takes no new reading for a repeat" (
  room: Room,
  seed: u16,
  events: List<(Event, Bool)>,
) {
  var winter = Winter.new(room, seed, each(0.0, 0.2))
  for (event, restarts) in events {
    winter.apply(event)
    if restarts { winter.valley.restart(start(0, room)) }
  }

  var firsts = List<Reading>()
  for reading in winter.finish() { firsts.push_unique(reading) }
  winter.expect_each_once(firsts)
}
