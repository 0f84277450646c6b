// A few stations on one clock, all in range of each other. Unlike a Scenario, it lets a test say
// what is queued and which frames are lost, and see what each host is given.

import random { Rng }
import ../src/frame { Message, decode }
import ../wakeup { Action, Address, Frame, Reading, Station }

pub data Host {
  station: Station,
  // What the radio is doing, and from when until when.
  action: Action = :sleep(0s),
  from: Duration = 0s,
  until: Duration = 0s,
  is_garbled: Bool = false,
  is_buried: Bool = false,
  // When the station's own clock read zero.
  started_at: Duration = 0s,
  arrived: List<Reading> = [],
}

pub data Valley {
  hosts: List<Host>,
  now: Duration = 0s,
  // The share of frames that a listener misses.
  loss: F64 = 0.0,
  rng: Rng = random.new(1),
}

pub fn Valley.new(stations: [Station]) -> Valley {
  Valley { hosts: stations.map(station => Host { station }) }
}

pub fn Valley.host(self, address: Address) -> edit Host {
  @hosts.first_where(host => host.station.address == address) else panic("there's no such station")
}

pub fn Valley.queue(edit self, from: Address, to: Address, readings: [Reading]) {
  now = @now
  edit host = @host(from)
  for reading in readings { host.station.queue(now - host.started_at, to, reading) }
  if host.action is :sleep(_) { host.until = now }
}

pub fn Valley.move(edit self, at: Address, from: Address, to: Address) -> Int {
  now = @now
  edit host = @host(at)
  count = host.station.move(now - host.started_at, from, to)
  if host.action is not :send(_) { host.until = now }
  count
}

// Replaces the station that has this one's address.
pub fn Valley.restart(edit self, station: Station) {
  now = @now
  edit host = @host(station.address)
  host = Host { ..host, station, action: :sleep(0s), until: now, started_at: now }
}

pub fn Valley.run_for(edit self, length: Duration) { _ = @run_until_lost(length, _ => false) }

// Runs until the next such frame has ended, which nobody hears.
pub fn Valley.lose_next(edit self, is_lost: fn(Message) -> Bool) {
  expect @run_until_lost(24h, is_lost)
}

// The same, but it returns false if there's no such frame in this time.
pub fn Valley.run_until_lost(edit self, limit: Duration, is_lost: fn(Message) -> Bool) -> Bool {
  end = @now + limit
  while @hosts.find_min_by(host => host.until) is some(index) and @hosts[index].until < end {
    @now = @hosts[index].until
    var was_lost = false
    if @hosts[index].action is :send(frame) {
      was_lost = is_lost(decode(frame.bytes()) else panic("it sent a bad frame"))
      if not was_lost and not @hosts[index].is_buried { @carry(index, frame) }
    }

    @step(index)
    if was_lost { return true }
  }

  @now = end
  false
}

fn Valley.step(edit self, index: Size) {
  edit host = @hosts[index]
  action = host.station.next(@now - host.started_at)
  if (host.action, action) is not (:listen(_), :listen(_)) { host.from = @now }
  host.action = action
  host.is_garbled = false
  host.until = match action {
    :sleep(until) | :listen(until) => host.started_at + until
    :send(frame) => @now + host.station.settings.radio.airtime(frame.size)
  }

  if action is :send(_) and @hosts.count(each => each.is_on_air()) > 1 {
    for edit each in @hosts { each.is_garbled = true }
  }
}

fn Host.is_on_air(self) -> Bool { @action is :send(_) and not @is_buried }

// Gives a frame that has just ended to each station that listened to all of it.
fn Valley.carry(edit self, sender: Size, frame: Frame) {
  sent_at = @hosts[sender].from
  bytes = frame.bytes()[..if @hosts[sender].is_garbled { 0 } else { frame.size }]
  for edit host in @hosts {
    if host.action is not :listen(_) or host.from > sent_at { continue }
    if host.is_buried or @rng.chance(@loss) { continue }
    host.arrived.extend(host.station.hear(@now - host.started_at, bytes).readings())
    host.until = @now
  }
}

// Routine readings, whose values count up to just before the end.
pub fn depths(first: Int, end: Int) -> List<Reading> {
  List.filled_by(end - first, index => Reading {
    station: 2,
    sensor: 0,
    taken_at: 0,
    value: i32(first + index),
  })
}

pub fn alarms(first: Int, end: Int) -> List<Reading> {
  depths(first, end).map(reading => Reading { ..reading, is_urgent: true })
}
