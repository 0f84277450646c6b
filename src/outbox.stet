// The readings that wait for one neighbor, and the rule for when they're worth a wake-up.

import ./queue { Capacity, Entry, Queue }
import ./reading { Batch, Kind, Portion, Reading, any_batch, max_batch, nothing, of_kind }
import ./rhythm { Uptime }

// Urgent readings have a queue of their own, so that a backlog can neither delay nor exclude them.
pub type Outbox { pub readonly urgent: Queue, pub readonly routine: Queue }

pub fn Outbox.new(capacity: Capacity, relay_room: u16 = 0) -> Outbox {
  Outbox { urgent: Queue.new(capacity, relay_room), routine: Queue.new(capacity, relay_room) }
}

pub fn Outbox.size(self) -> Int { @urgent.size + @routine.size }

pub fn Outbox.sizes(self) -> Portion { Portion { urgent: @urgent.size, routine: @routine.size } }

pub fn Outbox.lane(self, kind: Kind) -> read Queue {
  if kind is :urgent { @urgent } else { @routine }
}

pub fn Outbox.has_urgent(self) -> Bool { @urgent.size > 0 }

// How many more readings from others fit.
pub fn Outbox.relay_room(self) -> Portion {
  Portion { urgent: @urgent.room_for_relayed(), routine: @routine.room_for_relayed() }
}

// Returns false if there's no room.
pub fn Outbox.push(edit self, now: Uptime, reading: Reading, is_relayed: Bool = false) -> Bool {
  spec entry = Entry { reading, queued_at: now, is_relayed }
  claim result == (old self).lane(reading.kind()).has_room_for(entry)
  claim if result { @adds(old self, entry) }
  claim @size() == (old self).size() + Int(result)
  claim @keeps(old self, nothing)

  edit lane = if reading.is_urgent { @urgent } else { @routine }
  lane.push(Entry { reading, queued_at: now, is_relayed })
}

// When to stop waiting for more of a kind, or none if there are none to send. A queue that's half
// full goes at once, which leaves the other half for what's queued before the neighbor wakes.
pub fn Outbox.due(self, kind: Kind, hold: Duration) -> Duration? {
  claim (result is none) == (@lane(kind).size == 0)
  claim if kind is :urgent and @urgent.size > 0 { result == 0s }
  claim if kind is :routine and @routine.size > 0 {
    is_half_full = @routine.room_for_own() <= @routine.size - @routine.relayed
      or (@routine.relay_room > 0 and @routine.room_for_relayed() <= @routine.relayed)
    result == if is_half_full { 0s } else { @routine.at(0).queued_at + hold }
  }

  if @lane(kind).size == 0 { return none }
  if kind is :urgent or @routine.is_half_full() { return 0s }
  @routine.at(0).queued_at + hold
}

// What the next frame carries: as many as fit of one kind, and the other in the room that's left.
pub fn Outbox.portion(self, first: Kind, limit: Portion = any_batch) -> Portion {
  claim result.urgent <= @urgent.size and result.routine <= @routine.size
  claim result.is_within(limit)
  claim result.urgent + result.routine
    == min(min(@urgent.size, limit.urgent) + min(@routine.size, limit.routine), max_batch)
  claim result.count(first) == min(min(@lane(first).size, limit.count(first)), max_batch)

  ready = @sizes().limited_to(limit)
  reserved = if first is :routine { min(ready.routine, max_batch) } else { 0 }
  urgent = min(ready.urgent, max_batch - reserved)
  Portion { urgent, routine: min(ready.routine, max_batch - urgent) }
}

pub fn Outbox.batch(self, first: Kind, limit: Portion = any_batch) -> Batch {
  spec counts = @portion(first, limit)
  claim result.size == counts.urgent + counts.routine
  claim every i in 0..counts.urgent { result.readings()[i] == @urgent.at(i).reading }
  claim every i in 0..counts.routine {
    result.readings()[counts.urgent + i] == @routine.at(i).reading
  }

  portion = @portion(first, limit)
  var batch = Batch.new()
  for index in 0..portion.urgent { batch.push(@urgent.at(index).reading) }
  for index in 0..portion.routine { batch.push(@routine.at(index).reading) }
  batch
}

// Forgets readings that have arrived.
pub fn Outbox.drop(edit self, portion: Portion) {
  require portion.urgent <= @urgent.size, portion.routine <= @routine.size

  claim @keeps(old self, portion)
    and @size() == (old self).size() - portion.urgent - portion.routine

  @urgent.drop_oldest(portion.urgent)
  @routine.drop_oldest(portion.routine)
}

// Moves the oldest of each kind, as many as fit in the other's capacity, and returns how many.
pub fn Outbox.move(edit self, now: Uptime, edit to: Outbox) -> Portion {
  claim @leaves(old self, result) and to.takes_over(old to, old self, result, now)

  room = Portion { urgent: to.urgent.room_for_own(), routine: to.routine.room_for_own() }
  moved = @sizes().limited_to(room)
  @urgent.move_oldest(now, moved.urgent, edit to.urgent)
  @routine.move_oldest(now, moved.routine, edit to.routine)
  moved
}

pub spec fn Outbox.has_limits(self, capacity: Capacity, relay_room: u16) -> Bool {
  (@urgent.capacity, @urgent.relay_room) == (capacity, relay_room)
    and (@routine.capacity, @routine.relay_room) == (capacity, relay_room)
}

// Whether this outbox is an earlier one with just one more entry, the newest of its kind.
pub spec fn Outbox.adds(self, before: Outbox, entry: Entry) -> Bool {
  lane = @lane(entry.reading.kind())
  @keeps(before, nothing)
    and @size() == before.size() + 1
    and lane.size == before.lane(entry.reading.kind()).size + 1
    and lane.at(lane.size - 1) == entry
}

// Whether this is an earlier outbox with just these readings from others added, in order.
pub spec fn Outbox.relays(self, before: Outbox, readings: [Reading], now: Uptime) -> Bool {
  @urgent.relays(before.urgent, of_kind(readings, :urgent), now)
    and @routine.relays(before.routine, of_kind(readings, :routine), now)
}

// Whether this is an earlier outbox with just a portion of another added, in order, as the host's.
pub spec fn Outbox.takes_over(
  self,
  before: Outbox,
  from: Outbox,
  moved: Portion,
  now: Uptime,
) -> Bool {
  @urgent.takes_over(before.urgent, from.urgent, moved.urgent, now)
    and @routine.takes_over(before.routine, from.routine, moved.routine, now)
}

// Whether this outbox holds just what an earlier one did, in order, apart from a portion.
pub spec fn Outbox.leaves(self, before: Outbox, gone: Portion) -> Bool {
  @keeps(before, gone)
    and @urgent.size == before.urgent.size - gone.urgent
    and @routine.size == before.routine.size - gone.routine
}

// Whether this outbox starts with all that an earlier one held, in order, apart from a portion.
pub spec fn Outbox.keeps(self, before: Outbox, gone: Portion) -> Bool {
  continues(@urgent, before.urgent, gone.urgent)
    and continues(@routine, before.routine, gone.routine)
}

spec fn continues(after: Queue, before: Queue, gone: Size) -> Bool {
  after.size >= before.size - gone
    and every index in 0..before.size - gone { after.at(index) == before.at(index + gone) }
}
