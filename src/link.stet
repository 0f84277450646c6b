// All that a station keeps about one neighbor: its rhythm, what's waiting for it, and when to call.

import random { Rng }
import ./aim { Aim }
import ./drift { Ppm }
import ./frame { Answer, Delivery }
import ./numbering { Numbering }
import ./outbox { Outbox }
import ./pause { Pause }
import ./queue { Capacity }
import ./reading { Address, Batch, Kind, Portion, Reading, nothing }
import ./refusals { Refusals }
import ./rhythm { Uptime }
import ./settings { Settings }
import ./tries { Tries }

pub type Link {
  pub readonly address: Address,
  pub readonly outbox: Outbox,
  pub readonly aim: Aim = Aim.new(),
  // When it last had a turn. Until then, this is earlier than any reading of the clock.
  pub readonly turn_at: Duration = -1us,
  pub readonly tries: Tries = Tries.new(),
  // The pause after a failed try or a busy channel, which holds back both kinds.
  pub readonly pause: Pause = Pause.new(),
  refusals_by_kind: [Refusals; 2] = [Refusals.new(); 2],
  pub readonly numbering: Numbering = Numbering.new(),
  // Whether a batch with an alarm has gone unconfirmed since the last receipt.
  pub readonly sends_alarms_alone: Bool = false,
}
  // What's in doubt is still waiting.
  claim @numbering.doubt.sent.is_within(@outbox.sizes())

  // What was refused is still waiting, so a first urgent reading never finds its kind paused.
  claim if @refusals(:urgent).is_full { @outbox.urgent.size > 0 }

pub fn Link.new(address: Address, capacity: Capacity, relay_room: u16 = 0) -> Link {
  Link { address, outbox: Outbox.new(capacity, relay_room) }
}

// Returns false if there's no room.
pub fn Link.queue(edit self, now: Uptime, reading: Reading, is_relayed: Bool = false) -> Bool {
  claim @outbox.keeps(old @outbox, nothing) and @numbering.unconfirmed == old @numbering.unconfirmed
  claim @outbox.size() == (old @outbox).size() + Int(result)
  claim if result and reading.is_urgent { @outbox.has_urgent() }
  claim if result and reading.is_urgent and not (old @outbox).has_urgent() { @pause.until == 0s }

  is_first_urgent = reading.is_urgent and not @outbox.has_urgent()
  if not @outbox.push(now, reading, is_relayed) { return false }

  // Later ones leave the pause alone, or a stream of them would jam a busy neighbor for good.
  if is_first_urgent {
    @pause = Pause.new()
    @tries.earn_extra()
  }

  true
}

// Moves as many readings as fit to another link, and returns how many.
pub fn Link.move(edit self, now: Uptime, edit to: Link) -> Portion {
  claim @has_given(old self, result) and to.has_been_given(old to, old self, result, now)

  had_urgent = to.outbox.has_urgent()
  moved = @outbox.move(now, edit to.outbox)
  @numbering.note_move(moved)
  for kind in Kind.all {
    @refusals_by_kind[Int(kind)].note_waiting(@outbox.lane(kind).size)
  }

  // The try that an alarm has earned is no use to routine readings, and doesn't move with it.
  if not @outbox.has_urgent() { @tries.give_up_extra() }
  if moved.urgent > 0 and not had_urgent { to.pause = Pause.new() }
  moved
}

// Queues readings that were taken from another station.
pub fn Link.relay(edit self, now: Uptime, batch: Batch) {
  proved require batch.portion().is_within(@outbox.relay_room())

  claim @outbox.relays(old @outbox, batch.readings(), now)
  claim @heeds_first_alarm(old self)

  for index, reading in batch.readings() {
    invariant @outbox.relays(old @outbox, batch.readings()[..index], now)

    _ = @queue(now, reading, is_relayed: true)
  }
}

// When the pause is over, and any wait for the allowance.
pub fn Link.ready_at(self) -> Duration {
  // The allowance only holds back a lost neighbor, and not one that's owed its extra try.
  claim if @tries.failures < 8 or @tries.extra is :earned { result == @pause.until }
  claim @pause.until <= result <= max(@pause.until, @tries.repaid_at)

  if @tries.is_rationed() { max(@pause.until, @tries.repaid_at) } else { @pause.until }
}

pub fn Link.refusals(self, kind: Kind) -> Refusals { @refusals_by_kind[Int(kind)] }

// When readings of one kind are worth a call, or none if there are none to send.
pub fn Link.kind_due(self, kind: Kind, hold: Duration) -> Duration? {
  max(try @outbox.due(kind, hold), @refusals(kind).pause.until)
}

// When the neighbor should be called, or none if there's nothing to send.
pub fn Link.due(self, hold: Duration) -> Duration? {
  claim (result is none) == (@outbox.size() == 0)
  claim if @outbox.has_urgent() and not @refusals(:urgent).is_full {
    result == max(@ready_at(), 0s)
  }

  routine = @kind_due(:routine, hold)
  either = try (@kind_due(:urgent, hold) else routine)
  max(min(either, routine else either), @ready_at())
}

pub fn Link.is_due(self, now: Uptime, hold: Duration) -> Bool {
  // Each kind waits for the pause after its own refusal, and not for the other's.
  claim result
    == (@ready_at() <= now and any kind: Kind {
      @outbox.due(kind, hold) is some(due) and due <= now and @refusals(kind).pause.until <= now
    })

  @due(hold) is some(due) and due <= now
}

// Whether readings of a kind are waiting, and aren't pausing after a refusal.
pub fn Link.has_unpaused(self, kind: Kind, now: Uptime) -> Bool {
  @outbox.lane(kind).size > 0 and @refusals(kind).pause.until <= now
}

// Whether an alarm is waiting that no pause or allowance holds back, even one that was refused.
pub fn Link.has_any_alarm_due(self, now: Uptime) -> Bool {
  claim result
    == (@outbox.urgent.size > 0 and max(@refusals(:urgent).pause.until, @ready_at()) <= now)

  @has_unpaused(:urgent, now) and @ready_at() <= now
}

// Whether readings of a kind are worth a batch, in the try that's under way.
pub fn Link.offers(self, kind: Kind, now: Uptime) -> Bool {
  @has_unpaused(kind, now) and not @refusals(kind).is_in_this_try
}

pub fn Link.take_turn(edit self, now: Uptime) { @turn_at = now }

// Whether what's waiting now was due when the last turn began.
pub fn Link.deserves_turn(self, hold: Duration) -> Bool {
  @due(hold) is some(due) and due <= @turn_at
}

// A turn becomes a try with its first frame, since the station may give way until then.
pub fn Link.begin_try(edit self) {
  claim every kind: Kind { not @refusals(kind).is_in_this_try }

  @tries.begin()
  for edit refusals in @refusals_by_kind { refusals.begin_try() }
}

pub fn Link.learn(edit self, now: Uptime, answer: Answer, ppm: Ppm, settings: Settings) {
  claim @numbering.follows_answer(old @numbering, answer.last_epoch)

  @numbering.note_answer(answer.last_epoch)
  @aim.learn(now, answer, ppm, settings)

  // The neighbor is back, so a batch that's lost now is worth trying again soon.
  @pause.lower_limit(@aim.period(settings) * 4)
}

pub fn Link.widen(edit self, ppm: Ppm) { @aim.widen(ppm) }

// The kind that has first call on the next frame's places.
pub fn Link.first_kind(self, now: Uptime) -> Kind {
  if @offers(:urgent, now) { :urgent } else { :routine }
}

// The most of each kind that the next frame may carry. A weak link loses long frames most, so once
// an alarm has been lost in one, the two kinds don't share a frame.
pub fn Link.batch_limit(self, now: Uptime) -> Portion {
  free = @numbering.doubt.free_numbers()
  first = @first_kind(now)
  if not @sends_alarms_alone or @outbox.portion(first, free).count(first) == 0 { return free }
  if first is :urgent { Portion { ..free, routine: 0 } } else { Portion { ..free, urgent: 0 } }
}

// What the next frame would carry.
pub fn Link.portion(self, now: Uptime) -> Portion {
  // The kinds either go apart, or fill the frame between them.
  spec ready = @outbox.sizes().limited_to(@numbering.doubt.free_numbers())
  claim if @sends_alarms_alone {
    result.urgent == 0 or result.routine == 0
  } else {
    result.urgent + result.routine == min(ready.urgent + ready.routine, 10)
  }

  @outbox.portion(@first_kind(now), @batch_limit(now))
}

// Whether there's a batch to send in the try that's under way. A move may have left none.
pub fn Link.has_batch(self, now: Uptime) -> Bool {
  // Numbers only run out when they call for a new epoch, so a new call always has a batch.
  claim if not @numbering.doubt.calls_for_new_epoch() {
    result == (@offers(:urgent, now) or @offers(:routine, now))
  }

  (@offers(:urgent, now) or @offers(:routine, now)) and @portion(now) != nothing
}

// Fills the next frame. Its readings stay in the outbox until confirm is called.
pub fn Link.start_batch(edit self, now: Uptime) -> Delivery {
  require @portion(now) != nothing

  claim result.batch == @outbox.batch(@first_kind(now), @batch_limit(now))
    and @numbering.unconfirmed == @portion(now)
  claim result.sequence == @numbering.sequence and @numbering.sequence != old @numbering.sequence

  // Alarms have first call on the places. If they're held by a refusal, routine readings have.
  claim if @refusals(:urgent).pause.until <= now and not @refusals(:urgent).is_in_this_try {
    @numbering.unconfirmed.urgent
      == min(@outbox.urgent.size, min(10, 245 - @numbering.doubt.skipped.urgent))
  } else {
    @numbering.unconfirmed.routine
      == min(@outbox.routine.size, min(10, 245 - @numbering.doubt.skipped.routine))
  }

  @numbering.note_batch(@portion(now))
  Delivery {
    sequence: @numbering.sequence,
    has_more: @has_more(),
    start: @numbering.position,
    batch: @outbox.batch(@first_kind(now), @batch_limit(now)),
  }
}

// Whether any readings would be left once the last batch is confirmed.
pub fn Link.has_more(self) -> Bool {
  @outbox.size() > @numbering.unconfirmed.urgent + @numbering.unconfirmed.routine
}

// Takes the receipt for the last batch.
pub fn Link.confirm(edit self, now: Uptime, confirmed: Portion, settings: Settings, edit rng: Rng) {
  require confirmed.is_within(@numbering.unconfirmed)

  claim @outbox.leaves(old @outbox, (old @numbering.doubt).drops(confirmed))
  claim @numbering.follows_receipt(old @numbering, confirmed)
  claim @has_noted_refusals(old self, now, confirmed, settings)
  claim @pause.until == old @pause.until and not @sends_alarms_alone
  claim @tries.failures == 0 and @tries.latest == :confirmed
  claim @tries.extra == if old @tries.extra is :used { :unearned } else { old @tries.extra }

  period = @aim.period(settings)
  sent = @numbering.unconfirmed
  @outbox.drop(@numbering.note_receipt(confirmed))
  for kind in Kind.all {
    edit refusals = @refusals_by_kind[Int(kind)]
    longest = settings.longest_pause_for(kind)
    refusals.note(now, sent.count(kind), confirmed.count(kind), period, longest, edit rng)

    // What was refused may have been moved away.
    refusals.note_waiting(@outbox.lane(kind).size)
  }

  @pause.lower_limit(0s)
  @sends_alarms_alone = false
  @tries.note_receipt()
}

pub fn Link.count_miss(edit self, now: Uptime, settings: Settings) {
  @aim.count_miss(now, @longest_pause(settings))
}

pub fn Link.note_missing_receipt(edit self) {
  if @numbering.unconfirmed.urgent > 0 { @sends_alarms_alone = true }
}

// Ends a try whose call went unanswered, or whose last batch went unconfirmed. all_repaid_at is
// when the allowance will have paid for the tries to every neighbor.
pub fn Link.time_out(
  edit self,
  now: Uptime,
  edit all_repaid_at: Duration,
  settings: Settings,
  edit rng: Rng,
) {
  @tries.note_timeout()
  @charge_try(now, edit all_repaid_at, settings)

  // An alarm that came during this try may have had little of it, so it gets its own at once.
  if @tries.is_owed_extra() { return }
  @back_off(now, settings, edit rng)
}

// Charges a try that has just ended, if it was to a lost neighbor and had no receipt.
pub fn Link.charge_try(edit self, now: Uptime, edit all_repaid_at: Duration, settings: Settings) {
  // The radio has been on since the turn began.
  @tries.settle(@turn_at, now, edit all_repaid_at, settings.allowance)
}

// Pauses after a failed try.
fn Link.back_off(edit self, now: Uptime, settings: Settings, edit rng: Rng) {
  @pause.back_off(now, @aim.period(settings), @longest_pause(settings), edit rng)
}

fn Link.longest_pause(self, settings: Settings) -> Uptime {
  settings.longest_pause_for(if @outbox.has_urgent() { :urgent } else { :routine })
}

pub fn Link.give_way(edit self, now: Uptime, settings: Settings, edit rng: Rng) {
  @pause.give_way(now, @aim.period(settings), edit rng)
}

pub spec fn Link.has_only_turn_changed(self, before: Link, turn_at: Duration) -> Bool {
  identical(self, Link { ..before, turn_at })
}

// Whether this link numbers its readings as an earlier one did.
pub spec fn Link.has_numbers_of(self, before: Link) -> Bool {
  @numbering.position == before.numbering.position
    and @numbering.has_answered == before.numbering.has_answered
}

pub spec fn Link.has_refusals_of(self, before: Link) -> Bool {
  every kind: Kind { @refusals(kind).has_pause_of(before.refusals(kind)) }
}

// Whether each kind is full or paused just as a receipt says of that kind alone, unless none of it
// is left.
pub spec fn Link.has_noted_refusals(
  self,
  before: Link,
  now: Uptime,
  confirmed: Portion,
  settings: Settings,
) -> Bool {
  every kind: Kind {
    if @outbox.lane(kind).size == 0 {
      @refusals(kind) == Refusals.new()
    } else {
      @refusals(kind).follows(
        before.refusals(kind),
        now,
        before.numbering.unconfirmed.count(kind),
        confirmed.count(kind),
        before.aim.rhythm?.period else settings.longest_period,
        if kind is :urgent { settings.longest_urgent_pause } else { settings.longest_pause },
      )
    }
  }
}

// Whether a first urgent reading has ended the pause and earned any try that's left to earn, and
// nothing else has.
spec fn Link.heeds_first_alarm(self, before: Link) -> Bool {
  is_first = before.outbox.urgent.size == 0 and @outbox.urgent.size > 0
  extra = before.tries.extra
  @tries.extra == (if is_first and extra is :unearned { :earned } else { extra })
    and @pause.until == if is_first { 0s } else { before.pause.until }
}

// Whether no pause holds it back, and only the allowance can, once it has had its extra try.
pub spec fn Link.is_due_for_first_alarm(self, now: Uptime, hold: Duration) -> Bool {
  @pause.until == 0s
    and @is_due(now, hold) == (@tries.extra is not :used or @tries.repaid_at <= now)
}

// Whether this is an earlier link, after just these readings have moved away.
pub spec fn Link.has_given(self, before: Link, moved: Portion) -> Bool {
  loses_extra = before.tries.extra is :earned and @outbox.urgent.size == 0
  @outbox.leaves(before.outbox, moved)
    and @numbering.position == before.numbering.position.after(before.numbering.doubt.skips(moved))
    and @numbering.doubt == before.numbering.doubt.after_move(moved)
    and @tries.extra == (if loses_extra { :unearned } else { before.tries.extra })
    and @pause == before.pause
    and every kind: Kind {
      @refusals(kind)
        == if @outbox.lane(kind).size == 0 { Refusals.new() } else { before.refusals(kind) }
    }
}

// Whether this is an earlier link, after just these readings have moved to it. A first urgent one
// ends the pause, but earns no try.
pub spec fn Link.has_been_given(
  self,
  before: Link,
  from: Link,
  moved: Portion,
  now: Uptime,
) -> Bool {
  is_first = before.outbox.urgent.size == 0 and moved.urgent > 0
  @outbox.takes_over(before.outbox, from.outbox, moved, now)
    and @has_numbers_of(before)
    and @has_refusals_of(before)
    and (@numbering.doubt, @tries) == (before.numbering.doubt, before.tries)
    and @pause == if is_first { Pause.new() } else { before.pause }
}
