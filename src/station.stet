// One station's link layer. It has no clock or radio of its own: the host tells it the time and
// what was heard, and it says what the radio should do next.
//
//   caller   (listens)  call  call  call          batch           batch
//   callee                    (wakes)     answer         receipt         receipt

part calling, receiving, turns, rules
part rules/listening, rules/aiming, rules/turns, rules/allowance, rules/pauses
part rules/batches, rules/answering, rules/replies

import random { Rng }
import ./aim { measure }
import ./allowance { charge }
import ./answers { Answers }
import ./doubt { Doubt }
import ./drift { Celsius, Ppm }
import ./frame { Answer, Body, Delivery, Frame, Message, Receipt, decode, encode }
import ./link { Link }
import ./meter { Meter, Mode }
import ./position { Intake, Position }
import ./queue { Entry }
import ./radio { Waits }
import ./reading { Address, Batch, Kind, Portion, Reading, nothing }
import ./rhythm { Rhythm, Uptime, Window }
import ./senders { Senders }
import ./settings { Settings }

// What the radio should do. A time is when to stop, by the station's clock.
pub type Action = sleep(Duration) | listen(Duration) | send(Frame)

pub fn Action.mode(self) -> Mode {
  match self {
    :sleep(_) => :sleeping
    :listen(_) => :listening
    :send(_) => :sending
  }
}

// Ends a sleep or a listen no later than this.
fn Action.ending_by(self, time: Duration) -> Action {
  match self {
    :sleep(until) => :sleep(min(until, time))
    :listen(until) => :listen(min(until, time))
    :send(_) => self
  }
}

pub type SetupError =
  | period_too_short
  | period_too_long
  | repeated_address(Address)
  | unknown_uplink(Address)

SetupError is Shown {
  fn text(self) -> Text {
    match self {
      :period_too_short => "the period leaves this radio no time to sleep"
      :period_too_long => "the period is longer than the setting longest_period"
      :repeated_address(address) => "two stations have the address {address}"
      :unknown_uplink(address) => "the uplink {address} isn't one of the station's neighbors"
    }
  }
}

pub type QueueError = unknown_neighbor | full

QueueError is Shown {
  fn text(self) -> Text {
    match self {
      :unknown_neighbor => "that address isn't one of the station's neighbors"
      :full => "as many readings are waiting for that neighbor as the setting capacity allows"
    }
  }
}

pub type MoveError = unknown_neighbor | same_neighbor

MoveError is Shown {
  fn text(self) -> Text {
    match self {
      :unknown_neighbor => "one of those addresses isn't one of the station's neighbors"
      :same_neighbor => "readings can only be moved to another neighbor"
    }
  }
}

type Phase =
  | idle
  | owes_answer(Address)
  | awaits_batch(Expected)
  | owes_receipt(Received)
  | awaits_quiet(Check)
  | calls(Call)
  | owes_batch
  | awaits_receipt(Sent)

fn Phase.owes_reply(self) -> Bool { self is :owes_answer(_) | :owes_receipt(_) | :owes_batch }

data Expected { caller: Address, until: Duration }
data Received { caller: Address, receipt: Receipt, has_more: Bool, is_all_urgent: Bool }
data Check { window: Window, until: Duration }
data Call { window: Window, repeated_at: Uptime }
data Sent { has_more: Bool, until: Duration }

// The calls that a station has made. Each counts once, however often its frame was repeated.
pub data Calls { aimed: Int = 0, sweeps: Int = 0, unanswered: Int = 0 }

pub type Station {
  pub readonly address: Address,
  pub readonly settings: Settings,
  pub readonly meter: Meter,
  pub readonly calls: Calls = Calls {},
  waits: Waits,
  phase: Phase = :idle,
  // When the reply that's owed may be sent. Any sooner, and the other radio may not be listening.
  reply_at: Duration = 0s,
  // The bound on drift at the temperature that was reported last.
  ppm: Ppm,
  links: List<Link>,
  // The link that a relay passes readings on to.
  uplink: Size?,
  senders: Senders,
  answers: Answers = Answers.new(),
  // The link that's being called, or was called last.
  callee: Size = 0,
  // The last moment to begin the aimed call to the neighbor whose turn it is.
  begin_by: Duration? = none,
  // How long routine readings are held until the next delivery.
  hold: Duration,
  // When the allowance will have paid for all the tries so far. It starts with a day's saved.
  repaid_at: Duration = -24h,
  rng: Rng,
}
  // What Station.new sets up stays that way.
  claim are_waits_for(@waits, @settings)
  claim @waits.for_radio + @waits.for_call < @settings.period
  claim @settings.hold - @settings.hold / 16 <= @hold <= @settings.hold
  claim @senders.capacity() == @settings.remembered_senders
  claim if @uplink is some(index) { index < @links.size }
  claim every i, link in @links {
    link.outbox.has_limits(@settings.capacity, if @uplink == i { @settings.relay_room } else { 0 })
  }
  claim every i in 0..@links.size {
    every j in 0..i { @links[i].address != @links[j].address }
  }

  // No call changes who the station is, or who its neighbors are.
  claim every pub method {
    @address == old @address
      and @settings == old @settings
      and @uplink == old @uplink
      and @links.size == old @links.size
      and every i, link in @links { link.address == (old @links)[i].address }
  }

  // rules/listening.stet
  claim every pub method except [next, hear] { @since(old self).leaves_the_meter() }

  // rules/aiming.stet
  claim @has_sound_rhythms()
  claim @has_sound_window()
  claim every pub method except [set_temperature] { @since(old self).leaves_the_bound() }
  claim every pub method except [hear, set_temperature] { @since(old self).alters_no_rhythm() }

  // rules/turns.stet
  claim every pub method except [next] { @since(old self).begins_no_call() }

  // rules/allowance.stet
  claim @has_paid_before_trying()
  claim every pub method except [next] { @since(old self).charges_nothing() }
  claim every pub method except [next, hear] { @since(old self).leaves_the_failures() }
  claim every pub method except [next, move] { @since(old self).earns_extra_tries() }

  // rules/pauses.stet
  claim every pub method except [next, hear] { @since(old self).lengthens_no_pause() }
  claim every pub method except [hear, move] { @since(old self).leaves_the_refusals() }

  // rules/batches.stet
  claim @is_ready_to_send()
  claim every pub method except [move] { @since(old self).keeps_readings_for_the_call() }
  claim every pub method except [next, hear, move] { @since(old self).leaves_the_batches() }
  claim every pub method except [hear, move] { @since(old self).leaves_the_numbers() }
  claim every pub method except [next, hear] { @since(old self).leaves_the_kinds() }

  // rules/answering.stet
  claim every pub method except [hear] { @since(old self).grants_no_answer() }
  claim every pub method except [hear] { @since(old self).takes_no_batch() }

// The neighbors are those that this station may send to. It answers anyone. With an uplink it's a
// relay, and queues all that it takes for that neighbor. Its first listening moment is now, and
// this is the only call that allocates.
pub fn Station.new(
  address: Address,
  neighbors: [Address],
  now: Uptime,
  celsius: Celsius,
  settings: Settings = Settings {},
  uplink: Address? = none,
) -> Station fails SetupError {
  // It's only refused for a period that can't work, an address that's used twice or an uplink that
  // isn't a neighbor.
  spec needed = settings.radio.waits(settings.drift.worst())
  claim succeeds
    == (needed.for_radio + needed.for_call < settings.period <= settings.longest_period
      and (if uplink is some(to) { neighbors.has(to) })
      and every i, neighbor in neighbors {
        neighbor != address and not neighbors[..i].has(neighbor)
      })

  claim if succeeds {
    result.phase is :idle
      and (result.address, result.settings, result.meter.started_at) == (address, settings, now)
      and result.ppm == settings.drift.at(celsius)
      and result.links.size == neighbors.size
      and result.links.all(link => link.aim.rhythm is none and link.tries.failures == 0)
      and result.links.all(link => link.tries.repaid_at == 0s and link.tries.extra is :unearned)
      and result.repaid_at == -24h
      and every i, link in result.links { link.address == neighbors[i] and link.outbox.size() == 0 }
  }

  claim if succeeds {
    result.uplink.map(index => result.links[index].address) == uplink
  }

  claim if succeeds {
    result.links.all(link => not link.numbering.has_answered)
      and result.links.all(link => link.numbering.doubt == Doubt.new())
      and result.links.all(link => not link.refusals(:urgent).is_full)
      and result.links.all(link => not link.refusals(:routine).is_full)
      and every sender: Address { result.senders.reached(sender) is none }
  }

  waits = settings.radio.waits(settings.drift.worst())
  if waits.for_radio + waits.for_call >= settings.period { fail :period_too_short }
  if settings.period > settings.longest_period { fail :period_too_long }
  for index, neighbor in neighbors {
    if neighbor == address or neighbors[..index].has(neighbor) { fail :repeated_address(neighbor) }
  }

  if uplink is some(to) and not neighbors.has(to) { fail :unknown_uplink(to) }

  var rng = random.new(address)
  Station {
    address,
    settings,
    meter: Meter.new(now),
    waits,
    ppm: settings.drift.at(celsius),
    links: neighbors.map(neighbor => {
      Link.new(
        neighbor,
        settings.capacity,
        if uplink == neighbor { settings.relay_room } else { 0 },
      )
    }),
    uplink: neighbors.find_where(neighbor => uplink == neighbor),
    senders: Senders.new(settings.remembered_senders),
    hold: draw_hold(settings.hold, edit rng),
    rng,
  }
}

// Keeps a reading until the neighbor has confirmed it. One that's refused is still the caller's.
pub fn Station.queue(edit self, now: Uptime, to: Address, reading: Reading) fails QueueError {
  // It's only refused for a stranger, or if the host's own readings of its kind fill the capacity.
  claim (fails :unknown_neighbor) == not @links.any(link => link.address == to)
  claim (fails :full) == any link in old @links {
    lane = link.outbox.lane(reading.kind())
    link.address == to and lane.size - lane.relayed == @settings.capacity
  }

  claim if fails { identical(self, old self) }
  claim every i, link in old @links {
    if succeeds and link.address == to {
      @links[i].outbox.adds(link.outbox, Entry { reading, queued_at: now })
    } else {
      identical(@links[i], link)
    }
  }

  // A pause that routine readings brought about never holds up an urgent one.
  claim every i, link in old @links {
    if has_first_alarm(link, @links[i]) { @links[i].is_due_for_first_alarm(now, @hold) }
  }

  claim @phase == old @phase
  claim never allocates

  index = @links.find_where(link => link.address == to) else fail :unknown_neighbor
  if not @links[index].queue(now, reading) { fail :full }
}

// Sends what's waiting for one neighbor by another, and returns how many readings moved. Those are
// the oldest of each kind, as many as fit in the capacity, and they're queued as the host's are.
pub fn Station.move(edit self, now: Uptime, from: Address, to: Address) -> Int fails MoveError {
  spec are_neighbors =
    (old @links).any(link => link.address == from) and (old @links).any(link => link.address == to)
  claim (fails :unknown_neighbor) == not are_neighbors
  claim (fails :same_neighbor) == (are_neighbors and from == to)
  claim if fails { identical(self, old self) }

  // What one neighbor gives up is just what the other is given, unchanged and in order.
  claim if succeeds {
    every i, giver in old @links {
      every j, taker in old @links {
        if giver.address == from and taker.address == to {
          portion = @movable(giver, taker)
          result == portion.urgent + portion.routine
            and @links[i].has_given(giver, portion)
            and @links[j].has_been_given(taker, giver, portion, now)
        }
      }
    }
  }

  claim every i, link in old @links {
    link.address == from or link.address == to or identical(@links[i], link)
  }

  // Rhythms stay, and so does any exchange that has begun.
  claim every i, link in old @links {
    (@links[i].aim.rhythm, @links[i].numbering.has_answered)
        == (link.aim.rhythm, link.numbering.has_answered)
      and (@links[i].numbering.sequence, @links[i].numbering.unconfirmed)
        == (link.numbering.sequence, link.numbering.unconfirmed)
  }

  claim @phase == old @phase or (old @phase is :awaits_quiet(_) and @phase is :idle)
  claim never allocates
  claim terminates

  source = @links.find_where(link => link.address == from) else fail :unknown_neighbor
  target = @links.find_where(link => link.address == to) else fail :unknown_neighbor
  if source == target { fail :same_neighbor }

  moved = @links.edit_two(source, target, (giver, taker) => giver.move(now, edit taker))

  // A call that has begun runs on, so that it's counted and charged like any other.
  if @phase is :awaits_quiet(_) and source == @callee and not @links[source].deserves_turn(@hold) {
    @phase = :idle
  }

  moved.urgent + moved.routine
}

// How many readings a neighbor has yet to confirm, or none if it isn't one.
pub fn Station.waiting(self, neighbor: Address) -> Int? {
  claim (result is none) == not @links.any(link => link.address == neighbor)
  claim every link in @links { link.address != neighbor or result == link.outbox.size() }

  (try @links.first_where(link => link.address == neighbor)).outbox.size()
}

// Whether a neighbor has confirmed nothing in its last eight tries, or none if it isn't one.
pub fn Station.is_lost(self, neighbor: Address) -> Bool? {
  claim (result is none) == not @links.any(link => link.address == neighbor)
  claim every link in @links {
    link.address != neighbor or result == (link.tries.failures >= 8)
  }

  (try @links.first_where(link => link.address == neighbor)).tries.is_lost()
}

// Whether a neighbor refused any of a kind, in its latest receipt for a batch that had that kind.
// It's none if it isn't a neighbor.
pub fn Station.is_full(self, neighbor: Address, kind: Kind) -> Bool? {
  claim (result is none) == not @links.any(link => link.address == neighbor)
  claim every link in @links {
    link.address != neighbor or result == link.refusals(kind).is_full
  }

  (try @links.first_where(link => link.address == neighbor)).refusals(kind).is_full
}

// Call this with each new measurement, so that calls allow for the drift that cold causes.
pub fn Station.set_temperature(edit self, celsius: Celsius) {
  claim @has_outboxes_of(old self) and @ppm == @settings.drift.at(celsius)
  claim every i, link in old @links {
    @links[i].aim.rhythm
      == link.aim.rhythm.map(rhythm => Rhythm { ..rhythm, ppm: max(rhythm.ppm, @ppm) })
  }

  // A call that's under way is never cut short, and its aim is kept if that's still wide enough.
  claim @phase.continues(old @phase)
  claim if (old @phase).window() is some(window) and window.is_aimed {
    @links[@callee].aim.rhythm != (old @links)[@callee].aim.rhythm or @phase == old @phase
  }

  claim never allocates

  @ppm = @settings.drift.at(celsius)

  // This comes first, since it compares the new bound with the one that the call was aimed by.
  match edit @phase {
    :awaits_quiet(check) =>
      check.window = @links[@callee].aim.stretch(check.window, @ppm, @settings)
    :calls(call) => call.window = @links[@callee].aim.stretch(call.window, @ppm, @settings)
    else => {}
  }

  for edit link in @links { link.widen(@ppm) }
}

// Says what the radio should do now. Call it when the last action ends, and after any other call.
// It's harmless to call it early, except while a frame is being sent.
pub fn Station.next(edit self, now: Uptime) -> Action {
  require now >= @meter.now

  // rules/listening.stet
  claim @after_next(old self, now, result).keeps_listening_times()
  claim @after_next(old self, now, result).meters_the_time()

  // rules/aiming.stet
  claim @after_next(old self, now, result).listens_just_ahead()
  claim @after_next(old self, now, result).calls_after_the_quiet()
  claim @after_next(old self, now, result).calls_in_time()
  claim @after_next(old self, now, result).repeats_the_call()
  claim @after_next(old self, now, result).keeps_the_callee()

  // rules/turns.stet
  claim @after_next(old self, now, result).listens_first()
  claim @after_next(old self, now, result).attends_to_readings()
  claim @after_next(old self, now, result).counts_the_turn()

  // rules/allowance.stet
  claim @after_next(old self, now, result).rations_the_try()
  claim @after_next(old self, now, result).counts_a_failure()
  claim @after_next(old self, now, result).charges_a_failure()

  // rules/pauses.stet
  claim @after_next(old self, now, result).pauses_after_a_failure()

  // rules/batches.stet
  claim @after_next(old self, now, result).sends_the_batch()
  claim @after_next(old self, now, result).notes_the_batch()
  claim @after_next(old self, now, result).keeps_the_readings()
  claim @after_next(old self, now, result).parts_the_kinds()

  // rules/answering.stet
  claim @after_next(old self, now, result).sends_the_answer()
  claim @after_next(old self, now, result).sends_the_receipt()

  // rules/replies.stet
  claim @after_next(old self, now, result).holds_the_reply()
  claim @after_next(old self, now, result).sets_the_deadline()
  claim @after_next(old self, now, result).keeps_the_deadline()

  claim never allocates
  claim terminates

  action = @continue_exchange(now) else @plan(now)
  @meter.switch(now, action.mode())
  action
}

// Takes a frame that has just ended, and returns the new readings in it that are for this station.
// A relay queues them itself, and returns none. Pass a damaged frame as no bytes, since it still
// shows that the channel is busy.
pub fn Station.hear(edit self, now: Uptime, bytes: [u8]) -> Batch {
  require now >= @meter.now

  // rules/listening.stet
  claim @after_hear(old self, now, bytes, result).meters_the_time()

  // rules/aiming.stet
  claim @after_hear(old self, now, bytes, result).learns_the_rhythm()
  claim @after_hear(old self, now, bytes, result).ends_a_call_on_its_answer()

  // rules/turns.stet
  claim @after_hear(old self, now, bytes, result).goes_on_with_the_delivery()

  // rules/allowance.stet
  claim @after_hear(old self, now, bytes, result).ends_the_failures()

  // rules/pauses.stet
  claim @after_hear(old self, now, bytes, result).pauses_for_a_busy_channel()
  claim @after_hear(old self, now, bytes, result).notes_refusals()

  // rules/batches.stet
  claim @after_hear(old self, now, bytes, result).drops_what_is_confirmed()
  claim @after_hear(old self, now, bytes, result).moves_the_numbers_on()
  claim @after_hear(old self, now, bytes, result).joins_the_kinds()

  // rules/answering.stet
  claim @after_hear(old self, now, bytes, result).grants_an_answer()
  claim @after_hear(old self, now, bytes, result).lengthens_no_wait()
  claim @after_hear(old self, now, bytes, result).takes_the_batch()

  // rules/replies.stet
  claim @after_hear(old self, now, bytes, result).holds_the_reply()

  claim never allocates
  claim terminates

  @meter.switch(now, @meter.mode)
  if @phase is :awaits_quiet(_) {
    @links[@callee].give_way(now, @settings, edit @rng)
    @phase = :idle
  }

  message = decode(bytes) else return Batch.new()
  if message.to != @address or @phase.owes_reply() { return Batch.new() }
  @reply_at = now + @waits.for_radio
  match (@phase, message.body) {
    // A caller that missed the answer calls again.
    (:idle | :awaits_batch(_), :call) => @hear_call(now, message.from)
    (:awaits_batch(expected), :batch(delivery)) if message.from == expected.caller =>
      return @receive(now, message.from, delivery)
    (:calls(_), :answer(answer)) if message.from == @links[@callee].address => {
      @links[@callee].learn(now, answer, @ppm, @settings)
      @phase = :owes_batch
    }
    (:awaits_receipt(sent), :receipt(receipt)) if @is_awaited(message.from, receipt) => {
      @phase = :idle
      @links[@callee].confirm(now, receipt.confirmed, @settings, edit @rng)
      @hold = draw_hold(@settings.hold, edit @rng)
      if sent.has_more and @has_more_to_offer(now) { @phase = :owes_batch }
    }
    else => {}
  }

  Batch.new()
}

// Returns none if there's no exchange, or it has just ended.
fn Station.continue_exchange(edit self, now: Uptime) -> Action? {
  proved require now >= @meter.now

  claim if result is none { @phase is :idle } else { old @phase is not :idle }
  claim result is not some(:sleep(_))
  claim if result is some(:listen(_)) { @phase == old @phase }

  // These promises of next's are kept here, and are too slow to prove together with plan. For them,
  // the end of an exchange is as good as a sleep.
  spec action = result else Action.sleep(now)
  claim if (old self).has_readings_for_call(@meter.now) { @has_readings_for_call(now) }
  claim @since(old self).alters_no_rhythm()
  claim @since(old self).leaves_the_refusals()
  claim @since(old self).leaves_the_numbers()
  claim @after_next(old self, now, action).keeps_the_readings()
  claim @after_next(old self, now, action).rations_the_try()
  claim @after_next(old self, now, action).counts_a_failure()
  claim @after_next(old self, now, action).charges_a_failure()
  claim @after_next(old self, now, action).pauses_after_a_failure()
  claim @after_next(old self, now, action).sends_the_batch()
  claim @after_next(old self, now, action).notes_the_batch()
  claim @after_next(old self, now, action).parts_the_kinds()
  claim @after_next(old self, now, action).sends_the_answer()
  claim @after_next(old self, now, action).sends_the_receipt()
  claim @after_next(old self, now, action).sets_the_deadline()
  claim @after_next(old self, now, action).keeps_the_deadline()

  if @phase.owes_reply() and now < @reply_at { return :listen(@reply_at) }
  match @phase {
    :idle => return none
    :owes_answer(caller) => return @send_answer(now, caller)
    :awaits_batch(expected) => if now < expected.until { return :listen(expected.until) }
    :owes_receipt(received) => return @send_receipt(now, received)
    :awaits_quiet(check) => return @start_call(now, check)
    :calls(call) => return @continue_call(now, call)
    :owes_batch => {
      if @links[@callee].has_batch(now) { return @send_batch(now) }

      // The neighbor has answered, so this is no failure, but the allowance still has to pay.
      @links[@callee].charge_try(now, edit @repaid_at, @settings)
    }
    :awaits_receipt(sent) => {
      if now < sent.until { return :listen(sent.until) }
      @links[@callee].note_missing_receipt()
      @links[@callee].time_out(now, edit @repaid_at, @settings, edit @rng)
    }
  }

  @phase = :idle
  none
}

fn Station.send(self, to: Address, body: Body) -> Action {
  claim result.sent() == Message { to, from: @address, body }

  :send(encode(Message { to, from: @address, body }))
}
