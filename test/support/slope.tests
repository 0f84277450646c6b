// One sender and its neighbors, with a record of each try that it makes.

import ../../src/frame { decode }
import ../../wakeup { Address, Frame, Reading, Settings, Station, Uptime }

pub const depth = Reading { station: 7, sensor: 0, taken_at: 600, value: 1830 }
pub const slide = Reading { ..depth, sensor: 1, is_urgent: true }

pub type Reception = clear | buried | loses_batches

pub data Neighbor {
  station: Station,
  reception: Reception = :clear,
  arrived: List<Reading> = [],
  batches_lost: Int = 0,
  alarms_queued: Int = 0,
  has_untried_alarm: Bool = false,
}

// A try as the sender's host sees it, with the radio on throughout. It counts against the allowance
// if the neighbor was lost, unless it's an alarm's first or gets a receipt.
pub data Try { to: Address, from: Duration, until: Duration, is_counted: Bool }

// Station 7 and its neighbors, which are numbered from 1. All share one clock. Unlike a Valley, it
// only runs a neighbor when there's a frame for it, so that years of tries are quick.
pub data Slope {
  sender: Station,
  neighbors: List<Neighbor>,
  now: Duration = 0s,
  tries: List<Try> = [],
}

pub fn Slope.new(count: Int, settings: Settings = Settings {}) -> Slope {
  addresses = List.filled_by(count, index => Address(index + 1))
  Slope {
    sender: Station.new(7, addresses, 0s, -10, settings),
    neighbors: addresses.map(address => Neighbor {
      station: Station.new(address, [], 0s, -10, settings),
    }),
  }
}

pub fn Slope.neighbor(self, address: Address) -> edit Neighbor { @neighbors[address - 1] }

pub fn Slope.queue(edit self, to: Address, reading: Reading) {
  @sender.queue(@now, to, reading)
  if not reading.is_urgent { return }
  edit neighbor = @neighbor(to)
  is_first = neighbor.arrived.count(arrival => arrival.is_urgent) == neighbor.alarms_queued
  if is_first { neighbor.has_untried_alarm = true }
  neighbor.alarms_queued += 1
}

pub fn Slope.run_for(edit self, length: Duration) {
  end = @now + length
  while @now < end { @step(end) }
}

// Carries out the sender's next action. Only a sleep is cut short at the end.
pub fn Slope.step(edit self, end: Duration) {
  last_action_at = @sender.meter.now
  match @sender.next(@now) {
    :sleep(until) => @now = min(until, end)
    :listen(until) => @now = until
    :send(frame) => {
      to = decode(frame.bytes())?.to else panic("it sent a bad frame")
      if @sender.calls.aimed + @sender.calls.sweeps > @tries.size {
        is_free = replace(edit @neighbor(to).has_untried_alarm, false)
        is_counted = @sender.is_lost(to) == true and not is_free
        @tries.push(Try { to, from: last_action_at, until: @now, is_counted })
      }

      waiting = @sender.waiting(to)
      @carry(frame, to)
      edit latest = @tries[@tries.size - 1]
      latest.until = @now
      if @sender.waiting(to) != waiting { latest.is_counted = false }
    }
  }
}

// Runs until the first frame of the next try has been sent.
pub fn Slope.begin_try(edit self) {
  count = @tries.size
  while @tries.size == count { @step(@now + 24h) }
}

// Whether a neighbor that's clear from now on would have all its readings within this time.
pub fn Slope.delivers_within(take self, to: Address, limit: Duration) -> Bool {
  @neighbor(to).reception = :clear
  end = @now + limit
  while @now < end and @sender.waiting(to) != 0 { @step(end) }
  @now <= end and @sender.waiting(to) == 0
}

// Takes a frame to the neighbor that it's for, and brings back any reply.
fn Slope.carry(edit self, frame: Frame, to: Address) {
  radio = @sender.settings.radio
  sent_at = @now
  heard_at = sent_at + radio.airtime(frame.size)
  :listen(deadline) = @sender.next(heard_at) else panic("it should listen for a reply")
  @now = deadline
  (replied_at, reply) = @neighbor(to).reply_to(frame, sent_at, heard_at) else return
  @now = replied_at + radio.airtime(reply.size)
  _ = @sender.hear(@now, reply.bytes())
}

fn Neighbor.reply_to(edit self, frame: Frame, from: Uptime, until: Uptime) -> (Duration, Frame)? {
  if @reception is :buried { return none }
  if @reception is :loses_batches and decode(frame.bytes())?.body is some(:batch(_)) {
    @batches_lost += 1
    return none
  }

  // One listen can follow another.
  var listens_until = from
  while listens_until < until {
    :listen(end) = @station.next(listens_until) else return none
    listens_until = end
  }

  @arrived.extend(@station.hear(until, frame.bytes()).readings())
  :listen(reply_at) = @station.next(until) else panic("it should wait to reply")
  :send(reply) = @station.next(reply_at) else panic("it should reply")
  (reply_at, reply)
}
