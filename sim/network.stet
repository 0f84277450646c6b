// Runs real Stations against simulated clocks and radios, passing the bytes of each frame.
// A true time is an Int of microseconds, and a Duration is by some station's own clock.

import random { Rng }
import ../wakeup { Action, Address, Calls, Frame, Reading, SetupError, Station }
import ./crystal { StationClock }
import ./scenario { Report, Scenario, Site, SiteReport, Tally }

// A radio that's turning is between two actions, and hears nothing.
type Activity = sleeping | turning | listening(Stretch) | sending(Transmission)

data Stretch { from: Int, until: Int }

// A buried station's frame reaches nobody, so it can't garble another either.
data Transmission { frame: Frame, from: Int, is_buried: Bool, is_garbled: Bool }

type Node {
  site: Site,
  neighbors: List<Address>,
  // The position of the neighbor that gets the next reading.
  turn: Size = 0,
  station: Station,
  clock: StationClock,
  activity: Activity = :sleeping,
  // When the host reads its clock for the next step. The radio follows at the node's timer.
  looks_at: Int = 0,
  samples_at: Int,
  restarts_at: Int,
  before_restart: SiteReport? = none,
}

const never_due = Int.max_value()

fn Node.waiting(self) -> Int {
  @neighbors.sum(
    neighbor => @station.waiting(neighbor) else panic("each station is made with its neighbors")
  )
}

fn Node.report(self) -> SiteReport {
  meter = @station.meter
  calls = @station.calls
  report = SiteReport { address: @site.address, meter, calls, waiting: @waiting() }
  before = @before_restart else return report
  SiteReport {
    ..report,
    meter: before.meter.followed_by(meter),
    calls: Calls {
      aimed: before.calls.aimed + calls.aimed,
      sweeps: before.calls.sweeps + calls.sweeps,
      unanswered: before.calls.unanswered + calls.unanswered,
    },
    lost: before.waiting,
  }
}

data Taken { time: Int, is_collected: Bool = false }

type Network {
  scenario: Scenario,
  nodes: List<Node>,
  // When each node has something to do. They're kept apart from the nodes for a quick search.
  timers: List<Int>,
  rng: Rng,
  // A reading's taken_at is its position here.
  taken: List<Taken> = [],
  routine: Tally = Tally {},
  urgent: Tally = Tally {},
}

pub fn run(scenario: Scenario) -> Report fails SetupError {
  var network = Network.new(scenario)
  while network.timers.find_min_by(time => time) is some(index) {
    time = network.timers[index]
    if time >= scenario.length.micros() { break }
    if network.nodes[index].activity is :sending(sent) {
      network.end_frame(index, time, sent)
    } else {
      network.step(index, time)
    }
  }

  sites = network.nodes.map(node => node.report())
  Report { sites, routine: network.routine, urgent: network.urgent }
}

fn Network.new(scenario: Scenario) -> Network {
  var rng = random.new(scenario.seed), nodes = List<Node>()
  for site in scenario.sites {
    if nodes.any(node => node.site.address == site.address) {
      fail SetupError.repeated_address(site.address)
    }

    // Each was switched on at some point in the last period, so that their rhythms differ.
    var clock = StationClock.new(site.crystal, -rng.below(site.settings.period.micros()))
    celsius = temperature(scenario, site, 0)
    clock.set_temperature(0, celsius)
    neighbors = [site.sends_to].filter_map(neighbor => neighbor) + site.also_sends_to
    station = start_station(site, neighbors, celsius)
    samples_at = site.first_sample.micros()
    restarts_at = site.restart.map(restart => restart.at.micros()) else never_due
    nodes.push(Node { site, neighbors, station, clock, samples_at, restarts_at })
  }

  Network { scenario, timers: List.filled(nodes.size, 0), nodes, rng }
}

// Asks a station what to do next, and starts its radio on that.
fn Network.step(edit self, index: Size, time: Int) {
  if @nodes[index].looks_at >= @nodes[index].restarts_at { @restart(index) }
  while @nodes[index].looks_at >= @nodes[index].samples_at { @sample(index) }
  edit node = @nodes[index]
  match node.station.next(node.clock.reading(node.looks_at)) {
    :sleep(until) => {
      node.activity = :sleeping
      @follow(index, min(node.clock.time_of(until), min(node.samples_at, node.restarts_at)), time)
    }
    :listen(until) => {
      stretch = Stretch { from: time, until: node.clock.time_of(until) }
      node.activity = :listening(stretch)
      @follow(index, stretch.until, time)
    }
    :send(frame) => @start_frame(index, time, frame)
  }
}

// Gives a node a new station, and a clock that reads zero.
fn Network.restart(edit self, index: Size) {
  edit node = @nodes[index]
  node.restarts_at = never_due

  // Hearing nothing brings the meter up to date.
  _ = node.station.hear(node.clock.reading(node.looks_at), [])
  node.before_restart = node.report()
  if node.site.restart?.period is some(period) { node.site.settings.period = period }

  celsius = temperature(@scenario, node.site, node.looks_at)
  node.clock = StationClock.new(node.site.crystal, node.looks_at)
  node.clock.set_temperature(node.looks_at, celsius)
  node.station = start_station(node.site, node.neighbors, celsius)
}

fn start_station(site: Site, neighbors: [Address], celsius: F64) -> Station {
  uplink = if neighbors.size == 1 { neighbors[0] } else { none }
  Station.new(site.address, neighbors, 0s, thermometer(celsius), site.settings, uplink)
}

// Schedules a node's reaction to an event. Its radio is late by any amount up to its latency, and
// the clock is read either at the event or at the last moment.
fn Network.follow(edit self, index: Size, event: Int, time: Int) {
  edit node = @nodes[index]
  acts_at = max(event + @rng.below(node.site.settings.radio.latency.micros() + 1), time)
  node.looks_at = if acts_at % 2 == 0 { event } else { acts_at }
  @timers[index] = acts_at
}

fn Network.start_frame(edit self, index: Size, time: Int, frame: Frame) {
  ends_at = time + @nodes[index].site.settings.radio.airtime(frame.size).micros()
  is_buried = @nodes[index].site.is_buried(ends_at)
  var is_garbled = false
  for edit other in @nodes {
    if edit other.activity is :sending(sent) and not sent.is_buried and not is_buried {
      sent.is_garbled = true
      is_garbled = true
    }
  }

  @nodes[index].activity = :sending(Transmission { frame, from: time, is_buried, is_garbled })
  @timers[index] = ends_at
}

// A frame is only heard by a radio that was listening from its first bit to its last.
fn Network.end_frame(edit self, sender: Size, time: Int, sent: Transmission) {
  @nodes[sender].activity = :turning
  @follow(sender, time, time)
  if sent.is_buried { return }
  bytes = sent.frame.bytes()[..if sent.is_garbled { 0 } else { sent.frame.size }]
  for index in 0..@nodes.size {
    :listening(stretch) = @nodes[index].activity else continue
    if sent.from < stretch.from or stretch.until < time { continue }
    if @nodes[index].site.is_buried(time) or @rng.chance(@scenario.loss) { continue }

    @follow(index, time, time)
    edit node = @nodes[index]
    node.activity = :turning
    batch = node.station.hear(node.clock.reading(node.looks_at), bytes)
    for reading in batch.readings() { @pass_on(index, time, reading) }
  }
}

fn Network.sample(edit self, index: Size) {
  edit node = @nodes[index]
  time = node.looks_at
  node.samples_at += @scenario.sample_every.micros()
  celsius = temperature(@scenario, node.site, time)
  node.clock.set_temperature(time, celsius)
  node.station.set_temperature(thermometer(celsius))
  if node.neighbors.is_empty() { return }

  reading = Reading {
    station: node.site.address,
    sensor: 0,
    taken_at: u32(@taken.size),
    value: thermometer(celsius),
    is_urgent: @rng.chance(@scenario.urgent_share),
  }

  @taken.push(Taken { time })
  @tally(reading).taken += 1
  @pass_on(index, time, reading)
}

fn Network.pass_on(edit self, index: Size, time: Int, reading: Reading) {
  edit node = @nodes[index]
  if node.neighbors.is_empty() { return @collect(time, reading) }
  neighbor = node.neighbors[node.turn]
  node.turn = (node.turn + 1) % node.neighbors.size
  node.station.queue(node.clock.reading(node.looks_at), neighbor, reading) catch problem {
    match problem {
      :full => @tally(reading).refused += 1
      :unknown_neighbor => panic("each station is made with its neighbors")
    }
  }
}

fn Network.collect(edit self, time: Int, reading: Reading) {
  delay = (time - @taken[reading.taken_at].time) * 1us
  is_repeat = replace(edit @taken[reading.taken_at].is_collected, true)
  edit tally = @tally(reading)
  if is_repeat {
    tally.repeats += 1
  } else {
    tally.collected += 1
    tally.total_delay += delay
    tally.longest_delay = max(tally.longest_delay, delay)
  }
}

fn Network.tally(self, reading: Reading) -> edit Tally {
  if reading.is_urgent { @urgent } else { @routine }
}

fn temperature(scenario: Scenario, site: Site, time: Int) -> F64 {
  scenario.weather.celsius(time * 1us) + F64(site.warmer_by)
}

// Like a real one, it reads whole degrees and stops at the ends of its scale.
fn thermometer(celsius: F64) -> i8 { i8(celsius.round().to_int_clamped(-128, 127)) }
