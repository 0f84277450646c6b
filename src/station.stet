// One station's link layer. It has no clock or radio of its own: the host tells it the time and
// what was heard, and it says what the radio should do next.
//
//   caller   (listens)  call  call  call          batch           batch
//   callee                    (wakes)     answer         receipt         receipt

part calling, receiving, rules, turns

import random { Rng }
import ./aim { measure }
import ./allowance { charge }
import ./answers { Answers }
import ./doubt { Doubt }
import ./drift { Celsius, Ppm }
import ./frame { Answer, Body, Delivery, Frame, Message, Receipt, decode, encode }
import ./link { Link }
import ./meter { Meter, Mode }
import ./position { Intake, Position }
import ./queue { Entry }
import ./radio { Waits }
import ./reading { Address, Batch, Kind, Portion, Reading, nothing }
import ./refusals { Refusals }
import ./rhythm { Rhythm, Uptime, Window }
import ./senders { Senders }
import ./settings { Settings }

// What the radio should do. A time is when to stop, by the station's clock.
pub type Action = sleep(Duration) | listen(Duration) | send(Frame)

pub fn Action.mode(self) -> Mode {
  match self {
    :sleep(_) => :sleeping
    :listen(_) => :listening
    :send(_) => :sending
  }
}

// Ends a sleep or a listen no later than this.
fn Action.ending_by(self, time: Duration) -> Action {
  match self {
    :sleep(until) => :sleep(min(until, time))
    :listen(until) => :listen(min(until, time))
    :send(_) => self
  }
}

pub type SetupError =
  | period_too_short
  | period_too_long
  | repeated_address(Address)
  | unknown_uplink(Address)

SetupError is Shown {
  fn text(self) -> Text {
    match self {
      :period_too_short => "the period leaves this radio no time to sleep"
      :period_too_long => "the period is longer than the setting longest_period"
      :repeated_address(address) => "two stations have the address {address}"
      :unknown_uplink(address) => "the uplink {address} isn't one of the station's neighbors"
    }
  }
}

pub type QueueError = unknown_neighbor | full

QueueError is Shown {
  fn text(self) -> Text {
    match self {
      :unknown_neighbor => "that address isn't one of the station's neighbors"
      :full => "as many readings are waiting for that neighbor as the setting capacity allows"
    }
  }
}

pub type MoveError = unknown_neighbor | same_neighbor

MoveError is Shown {
  fn text(self) -> Text {
    match self {
      :unknown_neighbor => "one of those addresses isn't one of the station's neighbors"
      :same_neighbor => "readings can only be moved to another neighbor"
    }
  }
}

type Phase =
  | idle
  | owes_answer(Address)
  | awaits_batch(Expected)
  | owes_receipt(Received)
  | awaits_quiet(Check)
  | calls(Call)
  | owes_batch
  | awaits_receipt(Sent)

fn Phase.owes_reply(self) -> Bool { self is :owes_answer(_) | :owes_receipt(_) | :owes_batch }

data Expected { caller: Address, until: Duration }
data Received { caller: Address, receipt: Receipt, has_more: Bool, is_all_urgent: Bool }
data Check { window: Window, until: Duration }
data Call { window: Window, repeated_at: Uptime }
data Sent { has_more: Bool, until: Duration }

// The calls that a station has made. Each counts once, however often its frame was repeated.
pub data Calls { aimed: Int = 0, sweeps: Int = 0, unanswered: Int = 0 }

pub type Station {
  pub readonly address: Address,
  pub readonly settings: Settings,
  pub readonly meter: Meter,
  pub readonly calls: Calls = Calls {},
  waits: Waits,
  phase: Phase = :idle,
  // When the reply that's owed may be sent. Any sooner, and the other radio may not be listening.
  reply_at: Duration = 0s,
  // The bound on drift at the temperature that was reported last.
  ppm: Ppm,
  links: List<Link>,
  // The link that a relay passes readings on to.
  uplink: Size?,
  senders: Senders,
  answers: Answers = Answers.new(),
  // The link that's being called, or was called last.
  callee: Size = 0,
  // The last moment to begin the aimed call to the neighbor whose turn it is.
  begin_by: Duration? = none,
  // How long routine readings are held until the next delivery.
  hold: Duration,
  // When the allowance will have paid for all the tries so far. It starts with a day's saved.
  repaid_at: Duration = -24h,
  rng: Rng,
}
  // No call begins with nothing to send, though a move can leave it with nothing later.
  claim if @phase is :awaits_quiet(_) {
    @callee < @links.size and @links[@callee].outbox.size() > 0
  }
  claim if @phase is :calls(_) | :owes_batch | :awaits_receipt(_) { @callee < @links.size }

  claim every pub method except [move] {
    if (old self).has_readings_for_call() { @has_readings_for_call() }
  }

  // No batch is sent until an answer has settled its epoch.
  claim if @phase is :owes_batch | :awaits_receipt(_) {
    @callee < @links.size and @links[@callee].numbering.has_answered
  }

  claim are_waits_for(@waits, @settings)
  claim @waits.for_radio + @waits.for_call < @settings.period
  claim @settings.hold - @settings.hold / 16 <= @hold <= @settings.hold
  claim @senders.capacity() == @settings.remembered_senders
  claim if @uplink is some(index) { index < @links.size }
  claim every i, link in @links {
    link.outbox.has_limits(@settings.capacity, if @uplink == i { @settings.relay_room } else { 0 })
  }
  claim every i in 0..@links.size {
    every j in 0..i { @links[i].address != @links[j].address }
  }

  // No call changes who the station is, or who its neighbors are.
  claim every pub method {
    @address == old @address
      and @settings == old @settings
      and @uplink == old @uplink
      and @links.size == old @links.size
      and every i, link in @links { link.address == (old @links)[i].address }
  }

  // A rhythm's bound covers the present temperature, and only an answer can lower it. So it covers
  // every temperature that has been reported since the answer.
  claim every link in @links {
    if link.aim.rhythm is some(rhythm) { rhythm.ppm >= @ppm }
  }
  claim every pub method except [set_temperature] { @ppm == old @ppm }
  claim every pub method except [hear, set_temperature] {
    every i, link in @links {
      link.aim.rhythm is none or link.aim.rhythm == (old @links)[i].aim.rhythm
    }
  }

  // Sweeps, pauses and the wait for an aim all go by a rhythm's period. So whatever is heard,
  // that's no longer than the one that a stranger is taken to have.
  claim every link in @links {
    if link.aim.rhythm is some(rhythm) { rhythm.period <= @settings.longest_period }
  }

  // A call's window allows for the bound as it is now, and not just as it was when the call began.
  claim if @phase.window() is some(window) {
    @callee < @links.size and @links[@callee].aim.is_spanned_by(window, @ppm, @settings)
  }

  // A try that the allowance may have to pay for only begins once the neighbor's last is repaid.
  claim if @links.get(@callee) is some(link) {
    is_charged = match @phase {
      :awaits_quiet(_) => link.tries.is_rationed()
      :calls(_) | :owes_batch | :awaits_receipt(_) => link.tries.latest == :charged
      else => false
    }

    if is_charged { link.tries.repaid_at <= link.turn_at }
  }

  // Only next charges the allowance, and only next and hear can change how a try has gone.
  claim every pub method except [next] {
    @repaid_at == old @repaid_at
      and every i, link in @links { link.tries.repaid_at == (old @links)[i].tries.repaid_at }
  }

  claim every pub method except [next, hear] {
    every i, link in old @links {
      @links[i].tries.failures == link.tries.failures
        and @links[i].tries.latest == link.tries.latest
        and @links[i].sends_alarms_alone == link.sends_alarms_alone
    }
  }

  // For as long as a neighbor stays lost, nothing gives back its extra try.
  claim every pub method {
    every i, link in old @links {
      if link.tries.extra is :used and @links[i].tries.is_lost() { @links[i].tries.extra is :used }
    }
  }

  // An urgent reading earns that try if it's the first, and nothing else does. Only next uses it.
  claim every pub method except [next, move] {
    every i, link in old @links {
      is_first = link.outbox.urgent.size == 0 and @links[i].outbox.urgent.size > 0
      @links[i].tries.extra == match link.tries.extra {
        :unearned => if is_first { :earned } else { :unearned }
        :earned => :earned
        :used => if @links[i].tries.is_lost() { :used } else { :unearned }
      }
    }
  }

  // Only next and hear can start a pause or lengthen one.
  claim every pub method except [next, hear] {
    every i, link in @links { link.pause.until <= max((old @links)[i].pause.until, 0s) }
  }

  // Only hear changes what's known of senders, and only hear and move change how readings are
  // numbered or what was refused.
  claim every pub method except [hear] { identical(@senders, old @senders) }
  claim every pub method except [hear, move] {
    every i, link in @links { link.has_standing_of((old @links)[i]) }
  }

  // No answer is owed unless hear has counted it.
  claim every pub method except [hear] {
    @answers == old @answers and if @phase is :owes_answer(_) { @phase == old @phase }
  }

  // Only next begins a call or sends a batch, and only hear can make a receipt due.
  claim every pub method except [next] {
    @callee == old @callee and if @phase is :calls(_) { old @phase is :calls(_) }
  }

  claim every pub method except [next] {
    every i, link in @links { link.turn_at == (old @links)[i].turn_at }
  }

  claim every pub method except [next, hear, move] { @has_batches_of(old self) }
  claim every pub method except [next, hear] { @meter == old @meter }
  claim every pub method except [hear] {
    if @phase is :owes_receipt(_) { @phase == old @phase }
  }

// The neighbors are those that this station may send to. It answers anyone. With an uplink it's a
// relay, and queues all that it takes for that neighbor. Its first listening moment is now, and
// this is the only call that allocates.
pub fn Station.new(
  address: Address,
  neighbors: [Address],
  now: Uptime,
  celsius: Celsius,
  settings: Settings = Settings {},
  uplink: Address? = none,
) -> Station fails SetupError {
  // It's only refused for a period that can't work, an address that's used twice or an uplink that
  // isn't a neighbor.
  spec needed = settings.radio.waits(settings.drift.worst())
  claim succeeds
    == (needed.for_radio + needed.for_call < settings.period <= settings.longest_period
      and (if uplink is some(to) { neighbors.has(to) })
      and every i, neighbor in neighbors {
        neighbor != address and not neighbors[..i].has(neighbor)
      })

  claim if succeeds {
    result.phase is :idle
      and (result.address, result.settings, result.meter.started_at) == (address, settings, now)
      and result.ppm == settings.drift.at(celsius)
      and result.links.size == neighbors.size
      and result.links.all(link => link.aim.rhythm is none and link.tries.failures == 0)
      and result.links.all(link => link.tries.repaid_at == 0s and link.tries.extra is :unearned)
      and result.repaid_at == -24h
      and every i, link in result.links { link.address == neighbors[i] and link.outbox.size() == 0 }
  }

  claim if succeeds {
    result.uplink.map(index => result.links[index].address) == uplink
  }

  claim if succeeds {
    result.links.all(link => not link.numbering.has_answered)
      and result.links.all(link => link.numbering.doubt == Doubt.new())
      and result.links.all(link => not link.refusals(:urgent).is_full)
      and result.links.all(link => not link.refusals(:routine).is_full)
      and every sender: Address { result.senders.reached(sender) is none }
  }

  waits = settings.radio.waits(settings.drift.worst())
  if waits.for_radio + waits.for_call >= settings.period { fail :period_too_short }
  if settings.period > settings.longest_period { fail :period_too_long }
  for index, neighbor in neighbors {
    if neighbor == address or neighbors[..index].has(neighbor) { fail :repeated_address(neighbor) }
  }

  if uplink is some(to) and not neighbors.has(to) { fail :unknown_uplink(to) }

  var rng = random.new(address)
  Station {
    address,
    settings,
    meter: Meter.new(now),
    waits,
    ppm: settings.drift.at(celsius),
    links: neighbors.map(neighbor => {
      Link.new(
        neighbor,
        settings.capacity,
        if uplink == neighbor { settings.relay_room } else { 0 },
      )
    }),
    uplink: neighbors.find_where(neighbor => uplink == neighbor),
    senders: Senders.new(settings.remembered_senders),
    hold: draw_hold(settings.hold, edit rng),
    rng,
  }
}

// Keeps a reading until the neighbor has confirmed it. One that's refused is still the caller's.
pub fn Station.queue(edit self, now: Uptime, to: Address, reading: Reading) fails QueueError {
  // It's only refused for a stranger, or if the host's own readings of its kind fill the capacity.
  claim (fails :unknown_neighbor) == not @links.any(link => link.address == to)
  claim (fails :full) == any link in old @links {
    lane = link.outbox.lane(reading.kind())
    link.address == to and lane.size - lane.relayed == @settings.capacity
  }

  claim if fails { identical(self, old self) }
  claim every i, link in old @links {
    if succeeds and link.address == to {
      @links[i].outbox.adds(link.outbox, Entry { reading, queued_at: now })
    } else {
      identical(@links[i], link)
    }
  }

  // A pause that routine readings brought about never holds up an urgent one.
  claim every i, link in old @links {
    if link.outbox.urgent.size == 0 and @links[i].outbox.urgent.size > 0 {
      @links[i].is_due_for_first_alarm(now, @hold)
    }
  }

  claim @phase == old @phase
  claim never allocates

  index = @links.find_where(link => link.address == to) else fail :unknown_neighbor
  if not @links[index].queue(now, reading) { fail :full }
}

// Sends what's waiting for one neighbor by another, and returns how many readings moved. Those are
// the oldest of each kind, as many as fit in the capacity, and they're queued as the host's are.
pub fn Station.move(edit self, now: Uptime, from: Address, to: Address) -> Int fails MoveError {
  spec are_neighbors =
    (old @links).any(link => link.address == from) and (old @links).any(link => link.address == to)
  claim (fails :unknown_neighbor) == not are_neighbors
  claim (fails :same_neighbor) == (are_neighbors and from == to)
  claim if fails { identical(self, old self) }

  // What one neighbor gives up is just what the other is given, unchanged and in order.
  claim if succeeds {
    every i, giver in old @links {
      every j, taker in old @links {
        if giver.address == from and taker.address == to {
          portion = @movable(giver, taker)
          result == portion.urgent + portion.routine
            and @links[i].has_given(giver, portion)
            and @links[j].has_been_given(taker, giver, portion, now)
        }
      }
    }
  }

  claim every i, link in old @links {
    link.address == from or link.address == to or identical(@links[i], link)
  }

  // Rhythms stay, and so does any exchange that has begun.
  claim every i, link in old @links {
    (@links[i].aim.rhythm, @links[i].numbering.has_answered)
        == (link.aim.rhythm, link.numbering.has_answered)
      and (@links[i].numbering.sequence, @links[i].numbering.unconfirmed)
        == (link.numbering.sequence, link.numbering.unconfirmed)
  }

  claim @phase == old @phase or (old @phase is :awaits_quiet(_) and @phase is :idle)
  claim never allocates
  claim terminates

  source = @links.find_where(link => link.address == from) else fail :unknown_neighbor
  target = @links.find_where(link => link.address == to) else fail :unknown_neighbor
  if source == target { fail :same_neighbor }

  moved = @links.edit_two(source, target, (giver, taker) => giver.move(now, edit taker))

  // A call that has begun runs on, so that it's counted and charged like any other.
  if @phase is :awaits_quiet(_) and source == @callee and not @links[source].deserves_turn(@hold) {
    @phase = :idle
  }

  moved.urgent + moved.routine
}

// How many readings a neighbor has yet to confirm, or none if it isn't one.
pub fn Station.waiting(self, neighbor: Address) -> Int? {
  claim (result is none) == not @links.any(link => link.address == neighbor)
  claim every link in @links { link.address != neighbor or result == link.outbox.size() }

  (try @links.first_where(link => link.address == neighbor)).outbox.size()
}

// Whether a neighbor has confirmed nothing in its last eight tries, or none if it isn't one.
pub fn Station.is_lost(self, neighbor: Address) -> Bool? {
  claim (result is none) == not @links.any(link => link.address == neighbor)
  claim every link in @links {
    link.address != neighbor or result == (link.tries.failures >= 8)
  }

  (try @links.first_where(link => link.address == neighbor)).tries.is_lost()
}

// Whether a neighbor refused any of a kind, in its latest receipt for a batch that had that kind.
// It's none if it isn't a neighbor.
pub fn Station.is_full(self, neighbor: Address, kind: Kind) -> Bool? {
  claim (result is none) == not @links.any(link => link.address == neighbor)
  claim every link in @links {
    link.address != neighbor or result == link.refusals(kind).is_full
  }

  (try @links.first_where(link => link.address == neighbor)).refusals(kind).is_full
}

// Call this with each new measurement, so that calls allow for the drift that cold causes.
pub fn Station.set_temperature(edit self, celsius: Celsius) {
  claim @has_outboxes_of(old self) and @ppm == @settings.drift.at(celsius)
  claim every i, link in old @links {
    @links[i].aim.rhythm
      == link.aim.rhythm.map(rhythm => Rhythm { ..rhythm, ppm: max(rhythm.ppm, @ppm) })
  }

  // A call that's under way is never cut short, and its aim is kept if that's still wide enough.
  claim @phase.continues(old @phase)
  claim if (old @phase).window() is some(window) and window.is_aimed {
    @links[@callee].aim.rhythm != (old @links)[@callee].aim.rhythm or @phase == old @phase
  }

  claim never allocates

  @ppm = @settings.drift.at(celsius)

  // This comes first, since it compares the new bound with the one that the call was aimed by.
  match edit @phase {
    :awaits_quiet(check) =>
      check.window = @links[@callee].aim.stretch(check.window, @ppm, @settings)
    :calls(call) => call.window = @links[@callee].aim.stretch(call.window, @ppm, @settings)
    else => {}
  }

  for edit link in @links { link.widen(@ppm) }
}

// Says what the radio should do now. Call it when the last action ends, and after any other call.
// It's harmless to call it early, except while a frame is being sent.
pub fn Station.next(edit self, now: Uptime) -> Action {
  require now >= @meter.now

  claim @meter.continues(old @meter, now) and @meter.mode == result.mode()
  claim @has_outboxes_of(old self)

  // The station sleeps through none of its listening times, and between exchanges it's only
  // awake for those.
  claim if result is :sleep(_) or (@phase is :idle and result is :listen(_)) {
    @schedule().allows(now, result)
  }

  // Unless it's in an exchange, the station is either calling for readings or will wake in time to.
  claim if old @phase is :idle {
    @phase is :idle | :awaits_quiet(_) and result is not :send(_)
  }

  claim if result is not :send(_)
      and @phase is :idle | :awaits_quiet(_)
      and old @phase is not :awaits_quiet(_) {
    @attends_to_readings(now, result)
  }

  claim if result is :sleep(_) { @phase is :idle }

  // A neighbor uses up its turn when the station begins a call to it, and at no other time.
  claim every i, link in old @links {
    is_called = i == @callee and @phase is :awaits_quiet(_) and old @phase is not :awaits_quiet(_)
    @links[i].turn_at == if is_called { now } else { link.turn_at }
  }

  // Listening for quiet leads to a call.
  claim if old @phase is :awaits_quiet(check) {
    @callee == old @callee
      and if now < check.until {
        @phase == old @phase and result == :listen(check.until)
      } else {
        @phase is :calls(_)
      }
  }

  // That call starts no earlier than a host that's late twice would need.
  claim if @phase is :awaits_quiet(check) and old @phase is not :awaits_quiet(_) {
    check.until == now + @waits.for_quiet
      and check.window.from <= check.until + @waits.for_radio * 2
  }

  // A call's first frame is sent no later than its window's start.
  claim if @phase is :calls(call) and old @phase is not :calls(_) {
    @is_call(result) and call.repeated_at == now and now <= call.window.from
  }

  // A call goes on, frame after frame, until one has been sent at its window's end or later, and
  // then stops. The station listens for an answer to each.
  claim if old @phase is :calls(call) {
    if now < call.repeated_at + @waits.for_answer {
      @phase == old @phase and result == :listen(call.repeated_at + @waits.for_answer)
    } else if call.repeated_at < call.window.until {
      @phase == :calls(Call { ..call, repeated_at: now }) and @is_call(result)
    } else {
      @phase is :idle | :awaits_quiet(_) and result is not :send(_)
    }
  }

  // All the frames of a call go to the neighbor that its window was worked out for.
  claim if @phase is not :idle | :awaits_quiet(_) { @callee == old @callee }

  // A pause only follows a try that has timed out, and not if a lost neighbor's alarm is owed one.
  claim every i, link in old @links {
    @links[i].pause.until == link.pause.until
      or (i == old @callee
        and old @phase is :calls(_) | :awaits_receipt(_)
        and not (@links[i].tries.is_lost() and link.tries.extra is :earned)
        and @links[i].pause.until <= now + @pause_limit(link))
  }

  // A try to a lost neighbor is one to be charged, unless it's the extra one, which it uses up.
  claim every i, link in old @links {
    (tries, was) = (@links[i].tries, link.tries)
    if i == @callee and @phase is :calls(_) and old @phase is not :calls(_) {
      is_lost = was.failures >= 8
      tries.latest == (if is_lost and was.extra is not :earned { :charged } else { :uncharged })
        and tries.extra == (if is_lost and was.extra is not :unearned { :used } else { :unearned })
    } else {
      (tries.latest, tries.extra) == (was.latest, was.extra)
    }
  }

  // A try fails if it times out with no receipt. Only then is it charged, from the start of its
  // turn, or if a move has left it with no batch.
  spec times_out = (old self).times_out(now)
  spec gives_up = times_out or (old self).runs_dry(now)
  claim every i, link in old @links {
    has_failed = times_out and i == old @callee and link.tries.latest != :confirmed
    @links[i].tries.failures
      == if has_failed { min(link.tries.failures + 1, 8) } else { link.tries.failures }
  }

  claim every i, link in old @links {
    is_charged = gives_up and i == old @callee and link.tries.latest == :charged
    @links[i].tries.repaid_at == if is_charged { @repaid_at } else { link.tries.repaid_at }
  }

  claim if gives_up
      and (old @links).get(old @callee) is some(link)
      and link.tries.latest == :charged {
    @repaid_at == charge(old @repaid_at, link.turn_at, now, @settings.allowance)
  } else {
    @repaid_at == old @repaid_at
  }

  // Alarms go alone once the wait is over for the receipt of a batch that had one.
  claim every i, link in old @links {
    is_unconfirmed = times_out and i == old @callee and old @phase is :awaits_receipt(_)
    @links[i].sends_alarms_alone
      == (link.sends_alarms_alone or (is_unconfirmed and link.numbering.unconfirmed.urgent > 0))
  }

  // A reply that's owed is kept until it can be sent.
  claim if (old @phase).owes_reply() and now < old @reply_at {
    @phase == old @phase and @reply_at == old @reply_at and result == :listen(@reply_at)
  }

  // An answer is sent when it's owed, and tells of the same listening times.
  claim if old @phase is :owes_answer(caller) and now >= old @reply_at {
    @is_answer(now, caller, result)
      and @phase is :awaits_batch(expected)
      and expected.caller == caller
  } else {
    result.sent()?.body is not some(:answer(_))
  }

  // An answer is followed by a batch, unless a move has left none.
  claim if old @phase is :owes_batch and now >= old @reply_at {
    if (old self).runs_dry(now) and not (old self).has_readings_for_call() {
      @phase is :idle | :awaits_quiet(_) and result is not :send(_)
    } else {
      result.sent()?.body is some(:batch(_)) and @phase is :awaits_receipt(_)
    }
  }

  // The station listens for a batch or a receipt until its wait is over, and no longer.
  claim if (old @phase).deadline() is some(until) {
    if now < until {
      @phase == old @phase and result == :listen(until)
    } else {
      @phase is :idle | :awaits_quiet(_)
    }
  }

  claim if @phase != old @phase {
    match @phase {
      :awaits_batch(expected) => expected.until == now + @waits.for_batch
      :awaits_receipt(sent) => sent.until == now + @waits.for_receipt
      else => true
    }
  }

  // What a receipt can drop is settled by the frame that it's for, and by nothing else.
  claim if result.sent() is some(message) and message.body is :batch(_) {
    @is_batch(now, message)
      and @links[@callee].numbering.sequence != (old @links)[@callee].numbering.sequence
  } else {
    @has_batches_of(old self)
  }

  // From then on, the neighbor may have those readings.
  claim if result.sent()?.body is some(:batch(_)) {
    every i, link in old @links {
      @links[i].numbering.doubt
        == if i == @callee {
          link.numbering.doubt.after_batch(link.portion(now))
        } else {
          link.numbering.doubt
        }
    }
  }

  // A receipt is sent when it's owed, and at no other time.
  claim if old @phase is :owes_receipt(received) and now >= old @reply_at {
    result.sent() == @receipt_for(received)
  } else {
    result.sent()?.body is not some(:receipt(_))
  }

  claim never allocates
  claim terminates

  action = @continue_exchange(now) else @plan(now)
  @meter.switch(now, action.mode())
  action
}

// Takes a frame that has just ended, and returns the new readings in it that are for this station.
// A relay queues them itself, and returns none. Pass a damaged frame as no bytes, since it still
// shows that the channel is busy.
pub fn Station.hear(edit self, now: Uptime, bytes: [u8]) -> Batch {
  require now >= @meter.now

  claim @meter.continues(old @meter, now) and @meter.mode == old @meter.mode

  // A call is answered, unless the station has sent one of its own or already owes a reply, or too
  // many answers at this listening moment have brought no batch. Only its sender's batch takes an
  // answer off that count.
  spec moment = (old self).moment_number(now)
  claim if old @phase is :idle | :awaits_batch(_) | :awaits_quiet(_)
      and decode(bytes) is some(Message { to, from, body: :call })
      and to == @address
      and (old @answers).allows(moment, from) {
    @phase == :owes_answer(from)
      and @reply_at == now + @waits.for_radio
      and @answers.adds(old @answers, moment, from)
  } else if (old self).awaited_batch(bytes) is some((from, _)) {
    @answers.clears(old @answers, from)
  } else {
    @answers == old @answers and if @phase is :owes_answer(_) { @phase == old @phase }
  }

  // A call that goes unanswered keeps the station awake no longer.
  claim if @phase is :awaits_batch(_) { @phase == old @phase }

  claim if (old @phase).owes_reply() { @phase == old @phase and @reply_at == old @reply_at }

  // Only the callee's answer ends a call early, and only that changes a rhythm, if its period is
  // one that a station may have.
  spec awaited = (old self).awaited_answer(bytes)
  claim if old @phase is :calls(_) {
    @phase == if awaited is none { old @phase } else { :owes_batch }
  }

  claim every i, link in old @links {
    @links[i].aim.rhythm
      == if awaited is some(answer) and i == @callee and answer.period <= @settings.longest_period {
        measure(now, answer, @ppm, @settings.radio)
      } else {
        link.aim.rhythm
      }
  }

  // A pause only follows a busy channel, and lasts at most the neighbor's period. A first urgent
  // reading ends one, just as if the host had queued it.
  claim every i, link in old @links {
    if link.outbox.urgent.size == 0 and @links[i].outbox.urgent.size > 0 {
      @links[i].is_due_for_first_alarm(now, @hold)
    } else {
      @links[i].pause.until == link.pause.until
        or (i == @callee
          and old @phase is :awaits_quiet(_)
          and @links[i].pause.until
            <= now + (link.aim.rhythm?.period else @settings.longest_period))
    }
  }

  // Readings only leave on the receipt for the batch that they were in, and it drops exactly those
  // that it confirms and that haven't moved.
  spec arrival = (old self).awaited_batch(bytes)
  spec confirms = (old self).confirmed_by(bytes)
  claim @links.size == old @links.size
  claim every i, link in old @links {
    if i == @callee and confirms is some(confirmed) {
      @links[i].outbox.leaves(link.outbox, link.numbering.doubt.drops(confirmed))
    } else {
      identical(@links[i].outbox, link.outbox) or (@uplink == i and arrival is not none)
    }
  }

  // The numbers move on by what's dropped, and the first answer settles the epoch, until a move
  // calls for a new one.
  claim every i, link in old @links {
    @links[i].numbering.has_answered
        == (link.numbering.has_answered or (i == @callee and awaited is not none))
      and (@links[i].numbering.position, @links[i].numbering.doubt)
        == if i == @callee and confirms is some(confirmed) {
          (
            link.numbering.position.after(link.numbering.doubt.drops(confirmed)),
            link.numbering.doubt.after_receipt(link.numbering.unconfirmed, confirmed),
          )
        } else if i == @callee
            and (not link.numbering.has_answered or link.numbering.doubt.calls_for_new_epoch())
            and awaited is some(answer) {
              (Position { ..link.numbering.position, epoch: not answer.last_epoch }, Doubt.new())
            } else {
              (link.numbering.position, link.numbering.doubt)
            }
  }

  // Whether a kind is full or paused goes by what that receipt says of that kind alone, unless none
  // of it is left.
  claim every i, link in old @links {
    every kind: Kind {
      if i == @callee and confirms is not none and @links[i].outbox.lane(kind).size == 0 {
        @links[i].refusals(kind) == Refusals.new()
      } else if i == @callee and confirms is some(confirmed) {
        @links[i].refusals(kind).follows(
          link.refusals(kind),
          now,
          link.numbering.unconfirmed.count(kind),
          confirmed.count(kind),
          link.aim.rhythm?.period else @settings.longest_period,
          if kind is :urgent { @settings.longest_urgent_pause } else { @settings.longest_pause },
        )
      } else {
        @links[i].refusals(kind) == link.refusals(kind)
      }
    }
  }

  claim every i, link in old @links {
    @links[i].numbering.sequence == link.numbering.sequence
      and (@links[i].numbering.unconfirmed == link.numbering.unconfirmed
        or @links[i].numbering.unconfirmed == nothing)
  }

  // That receipt ends a run of failures, even if it confirms nothing. Nothing else that's heard
  // ends one or adds to it.
  claim every i, link in old @links {
    if i == @callee and confirms is not none {
      @links[i].tries.failures == 0 and @links[i].tries.latest == :confirmed
    } else {
      @links[i].tries.failures == link.tries.failures
        and @links[i].tries.latest == link.tries.latest
    }
  }

  // It also lets routine readings go along with alarms again.
  claim every i, link in old @links {
    @links[i].sends_alarms_alone
      == (link.sends_alarms_alone and not (i == @callee and confirms is not none))
  }

  // The rest of a delivery follows its receipt, unless it was refused, or it's routine and urgent
  // readings are due for another neighbor that isn't full for them.
  claim if old @phase is :awaits_receipt(sent) and confirms is not none {
    link = @links[@callee]
    goes_on = link.offers(:urgent, now)
      or (link.offers(:routine, now) and not @is_unrefused_alarm_ready(now, link.address))
    @phase == if sent.has_more and goes_on { :owes_batch } else { :idle }
  }

  // The batch that was asked for is taken. No other is, and no other is owed a receipt.
  claim if arrival is some((from, delivery)) {
    @has_taken(old self, now, from, delivery, result)
  } else {
    result.size == 0
      and identical(@senders, old @senders)
      and if @phase is :owes_receipt(_) { @phase == old @phase }
  }

  claim never allocates
  claim terminates

  @meter.switch(now, @meter.mode)
  if @phase is :awaits_quiet(_) {
    @links[@callee].give_way(now, @settings, edit @rng)
    @phase = :idle
  }

  message = decode(bytes) else return Batch.new()
  if message.to != @address or @phase.owes_reply() { return Batch.new() }
  @reply_at = now + @waits.for_radio
  match (@phase, message.body) {
    // A caller that missed the answer calls again.
    (:idle | :awaits_batch(_), :call) => @hear_call(now, message.from)
    (:awaits_batch(expected), :batch(delivery)) if message.from == expected.caller =>
      return @receive(now, message.from, delivery)
    (:calls(_), :answer(answer)) if message.from == @links[@callee].address =>
      @hear_answer(now, answer)
    (:awaits_receipt(sent), :receipt(receipt)) if @is_awaited(message.from, receipt) =>
      @hear_receipt(now, sent, receipt)
    else => {}
  }

  Batch.new()
}

// Returns none if there's no exchange, or it has just ended.
fn Station.continue_exchange(edit self, now: Uptime) -> Action? {
  proved require now >= @meter.now

  if @phase.owes_reply() and now < @reply_at { return :listen(@reply_at) }
  match @phase {
    :idle => return none
    :owes_answer(caller) => return @send_answer(now, caller)
    :awaits_batch(expected) => if now < expected.until { return :listen(expected.until) }
    :owes_receipt(received) => return @send_receipt(now, received)
    :awaits_quiet(check) => return @start_call(now, check)
    :calls(call) => return @continue_call(now, call)
    :owes_batch => {
      if @links[@callee].has_batch(now) { return @send_batch(now) }

      // The neighbor has answered, so this is no failure, but the allowance still has to pay.
      @links[@callee].charge_try(now, edit @repaid_at, @settings)
    }
    :awaits_receipt(sent) => {
      if now < sent.until { return :listen(sent.until) }
      @links[@callee].note_missing_receipt()
      @links[@callee].time_out(now, edit @repaid_at, @settings, edit @rng)
    }
  }

  @phase = :idle
  none
}

fn Station.send(self, to: Address, body: Body) -> Action {
  claim result.sent() == Message { to, from: @address, body }

  :send(encode(Message { to, from: @address, body }))
}
