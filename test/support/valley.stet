// A few stations on one clock. Unlike a Scenario, it lets a test or a script say what is queued,
// who hears whom and which frames are lost, and see what each host is given.

import random { Rng }
import ../../src/frame { Message, decode }
import ../../wakeup { Action, Address, Frame, Kind, Reading, Settings, Station }

// Everything is much quicker than usual, so that a run is short.
pub const quick = Settings {
  period: 200ms,
  longest_period: 200ms,
  hold: 1s,
  longest_pause: 2s,
  longest_urgent_pause: 1s,
  allowance: 24h,
}

// A station, and a neighbor that it sends to.
pub type Hop = (Address, Address)

pub data Host {
  station: Station,
  // What the radio is doing, and from when until when.
  action: Action = :sleep(0s),
  from: Duration = 0s,
  until: Duration = 0s,
  // The stations that have been on the air during the frame that it's sending.
  overlapped_by: List<Address> = [],
  is_buried: Bool = false,
  // The stations whose frames don't reach it, even as noise.
  deaf_to: List<Address> = [],
  // When the station's own clock read zero.
  started_at: Duration = 0s,
  arrived: List<Reading> = [],
  arrived_at: List<Duration> = [],
}

pub data Valley {
  hosts: List<Host>,
  now: Duration = 0s,
  // The share of frames that a listener misses.
  loss: F64 = 0.0,
  // The share of bits that are wrong, each of which spoils its frame.
  bit_errors: F64 = 0.0,
  rng: Rng = random.new(1),
  samplers: List<Sampler> = [],
}

pub fn Valley.new(stations: [Station]) -> Valley {
  Valley { hosts: stations.map(station => Host { station }) }
}

// Starts the stations one after another, so that each has a rhythm of its own.
pub fn Valley.staggered(stations: [Station], gap: Duration) -> Valley {
  var valley = Valley.new(stations)
  for index, station in stations {
    if index > 0 { valley.run_for(gap) }
    valley.restart(station)
  }

  valley
}

// Starts each station at a drawn time within a period of the one before.
pub fn Valley.drawn(stations: [Station], seed: Int) -> Valley {
  var valley = Valley { ..Valley.new(stations), rng: random.new(seed) }
  for station in stations {
    valley.run_for(valley.rng.below(station.settings.period.micros()) * 1us)
    valley.restart(station)
  }

  valley
}

pub fn Valley.host(self, address: Address) -> edit Host {
  @hosts.first_where(host => host.station.address == address) else panic("there's no such station")
}

pub fn Valley.waiting(self, at: Address, to: Address) -> Int {
  @host(at).station.waiting(to) else panic("that isn't its neighbor")
}

// How many readings wait at each hop.
pub fn Valley.backlogs(self, hops: [Hop]) -> List<Int> { hops.map(((at, to)) => @waiting(at, to)) }

pub fn Valley.bury(edit self, addresses: [Address]) {
  for address in addresses { @host(address).is_buried = true }
}

pub fn Valley.queue(edit self, from: Address, to: Address, readings: [Reading]) {
  now = @now
  edit host = @host(from)
  for reading in readings { host.station.queue(now - host.started_at, to, reading) }
  if host.action is :sleep(_) { host.until = now }
}

pub fn Valley.move(edit self, at: Address, from: Address, to: Address) -> Int {
  now = @now
  edit host = @host(at)
  count = host.station.move(now - host.started_at, from, to)
  if host.action is not :send(_) { host.until = now }
  count
}

// Replaces the station that has this one's address.
pub fn Valley.restart(edit self, station: Station) {
  now = @now
  edit host = @host(station.address)
  host = Host { ..host, station, action: :sleep(0s), until: now, started_at: now }
}

pub fn Valley.run_for(edit self, length: Duration) { _ = @run_until_lost(length, _ => false) }

// Runs until the next such frame has ended, which nobody hears.
pub fn Valley.lose_next(edit self, is_lost: fn(Message) -> Bool) {
  if not @run_until_lost(24h, is_lost) { panic("no such frame was sent") }
}

// The same, but it returns false if there's no such frame in this time.
pub fn Valley.run_until_lost(edit self, limit: Duration, is_lost: fn(Message) -> Bool) -> Bool {
  end = @now + limit
  while @hosts.find_min_by(host => host.until) is some(index) and @hosts[index].until < end {
    @now = @hosts[index].until
    var was_lost = false
    if @hosts[index].action is :send(frame) {
      was_lost = is_lost(decode(frame.bytes()) else panic("it sent a bad frame"))
      if not was_lost and not @hosts[index].is_buried { @carry(index, frame) }
    }

    @step(index)
    if was_lost { return true }
  }

  @now = end
  false
}

fn Valley.step(edit self, index: Size) {
  edit host = @hosts[index]
  action = host.station.next(@now - host.started_at)
  if (host.action, action) is not (:listen(_), :listen(_)) { host.from = @now }
  host.action = action
  host.overlapped_by.clear()
  host.until = match action {
    :sleep(until) | :listen(until) => host.started_at + until
    :send(frame) => @now + host.station.settings.radio.airtime(frame.size)
  }

  if not host.is_on_air() { return }
  for other in 0..@hosts.size {
    if other == index or not @hosts[other].is_on_air() { continue }
    @hosts[other].overlapped_by.push(@hosts[index].station.address)
    @hosts[index].overlapped_by.push(@hosts[other].station.address)
  }
}

fn Host.is_on_air(self) -> Bool { @action is :send(_) and not @is_buried }

// Gives a frame that has just ended to each station that listened to all of it.
fn Valley.carry(edit self, sender: Size, frame: Frame) {
  (address, sent_at) = (@hosts[sender].station.address, @hosts[sender].from)
  overlapped_by = @hosts[sender].overlapped_by
  for edit host in @hosts {
    if host.action is not :listen(_) or host.from > sent_at { continue }
    if host.is_buried or host.deaf_to.has(address) or @rng.chance(@loss) { continue }

    bits = 8 * (frame.size + host.station.settings.radio.overhead_bytes)
    is_damaged = overlapped_by.any(other => not host.deaf_to.has(other))
      or (@bit_errors > 0.0 and not @rng.chance((1.0 - @bit_errors).pow(F64(bits))))
    bytes = frame.bytes()[..if is_damaged { 0 } else { frame.size }]
    batch = host.station.hear(@now - host.started_at, bytes)
    host.arrived.extend(batch.readings())
    host.arrived_at.grow_by(batch.size, @now)
    host.until = @now
  }
}

// A host that queues a reading for one neighbor every 10 minutes. A reading's value counts those
// before it, and its taken_at is in seconds.
pub data Sampler { from: Address, to: Address, next_at: Duration, taken: Int = 0, refused: Int = 0 }

// Each has a drawn time of its own.
pub fn Valley.add_sampler(edit self, from: Address, to: Address) {
  @samplers.push(Sampler { from, to, next_at: @now + @rng.below(10m.micros()) * 1us })
}

// Runs while the samplers queue their readings, of which 0.2% are alarms.
pub fn Valley.sample_for(edit self, length: Duration) {
  end = @now + length
  while @samplers.find_min_by(each => each.next_at) is some(index)
      and @samplers[index].next_at < end {
    sampler = copy @samplers[index]
    @run_for(sampler.next_at - @now)
    reading = Reading {
      station: sampler.from,
      sensor: 0,
      taken_at: u32(@now.seconds()),
      value: i32(sampler.taken),
      is_urgent: @rng.chance(0.002),
    }

    @queue(sampler.from, sampler.to, [reading]) catch :full { @samplers[index].refused += 1 }
    @samplers[index].taken += 1
    @samplers[index].next_at += 10m
  }

  @run_for(end - @now)
}

// How long each reading of a kind took to reach this host, if its taken_at is in seconds.
pub fn Host.delays(self, kind: Kind) -> List<Duration> {
  var delays = List<Duration>()
  for index, reading in @arrived {
    if reading.kind() == kind { delays.push(@arrived_at[index] - Int(reading.taken_at) * 1s) }
  }

  delays
}

pub fn Valley.mah(self, address: Address) -> F64 { @host(address).station.meter.milliamp_hours() }

// Routine readings, whose values count up to just before the end.
pub fn depths(first: Int, end: Int) -> List<Reading> {
  List.filled_by(end - first, index => Reading {
    station: 2,
    sensor: 0,
    taken_at: 0,
    value: i32(first + index),
  })
}

pub fn alarms(first: Int, end: Int) -> List<Reading> {
  depths(first, end).map(reading => Reading { ..reading, is_urgent: true })
}
