// What stations send each other.

// A station's address on the air.
pub type Address = u16

// The link layer only looks at is_urgent, and an "alarm" is a reading that has it set. The other
// fields mean whatever the network agrees on.
pub data Reading {
  // Where it was measured, which needn't be the station that passes it on.
  station: Address,
  sensor: u8,
  taken_at: u32,
  value: i32,
  is_urgent: Bool = false,
}

pub type Kind = urgent | routine

pub fn Reading.kind(self) -> Kind {
  if @is_urgent { :urgent } else { :routine }
}

// As many readings as fit in one frame.
pub const max_batch = 10

// A number of readings of each kind, counted from the oldest. Those that are queued while a batch
// is on the air go behind it, so this still says what to drop when the receipt comes.
pub data Portion { urgent: Size, routine: Size }

pub const nothing = Portion { urgent: 0, routine: 0 }

// As many of each kind as a batch could have.
pub const any_batch = Portion { urgent: max_batch, routine: max_batch }

pub fn Portion.count(self, kind: Kind) -> Size {
  if kind is :urgent { @urgent } else { @routine }
}

pub fn Portion.is_within(self, other: Portion) -> Bool {
  @urgent <= other.urgent and @routine <= other.routine
}

pub fn Portion.plus(self, other: Portion) -> Portion {
  proved require Size.of(max(@urgent + other.urgent, @routine + other.routine)) is not none

  Portion { urgent: @urgent + other.urgent, routine: @routine + other.routine }
}

// As many of each kind as are in this one and not in the other.
pub fn Portion.less(self, other: Portion) -> Portion {
  Portion { urgent: max(@urgent - other.urgent, 0), routine: max(@routine - other.routine, 0) }
}

// As many of each kind as are in both.
pub fn Portion.limited_to(self, other: Portion) -> Portion {
  Portion { urgent: min(@urgent, other.urgent), routine: min(@routine, other.routine) }
}

// Fills the unused places of an array.
pub const blank = Reading { station: 0, sensor: 0, taken_at: 0, value: 0 }

// The readings of one frame. They're held inline, so that no frame needs the heap.
pub type Batch { places: [Reading; max_batch] = [blank; max_batch], pub readonly size: Size = 0 }
  where size <= max_batch
  // So two batches are equal if their readings are.
  claim every index in @size..max_batch { @places[index] == blank }

pub fn Batch.new() -> Batch { Batch {} }

pub fn Batch.readings(self) -> [Reading] { @places[..@size] }

internal fn Batch.push(edit self, reading: Reading) {
  require @size < max_batch

  claim @readings() == (old self).readings() + [reading]

  @places[@size] = reading
  @size += 1
}

internal spec fn of_kind(readings: [Reading], kind: Kind) -> [Reading] {
  readings.filter(reading => reading.is_urgent == (kind is :urgent))
}

internal fn Batch.portion(self) -> Portion {
  claim result.urgent == of_kind(@readings(), :urgent).size
  claim result.routine == of_kind(@readings(), :routine).size

  Portion {
    urgent: @readings().count(reading => reading.is_urgent),
    routine: @readings().count(reading => not reading.is_urgent),
  }
}

// The readings that are in the second portion and not in the first.
internal fn Batch.between(self, from: Portion, until: Portion) -> Batch {
  claim is_part(result.readings(), @readings(), :urgent, from, until)
  claim is_part(result.readings(), @readings(), :routine, from, until)

  var part = Batch.new(), urgent = 0, routine = 0
  for index, reading in @readings() {
    invariant urgent == of_kind(@readings()[..index], :urgent).size
    invariant routine == of_kind(@readings()[..index], :routine).size

    // Of the readings so far, part has just those that it should.
    invariant is_part(part.readings(), @readings()[..index], :urgent, from, until)
      and is_part(part.readings(), @readings()[..index], :routine, from, until)

    if reading.is_urgent {
      if from.urgent <= urgent < until.urgent { part.push(reading) }
      urgent += 1
    } else {
      if from.routine <= routine < until.routine { part.push(reading) }
      routine += 1
    }
  }

  part
}

spec fn is_part(
  part: [Reading],
  whole: [Reading],
  kind: Kind,
  from: Portion,
  until: Portion,
) -> Bool {
  all = of_kind(whole, kind)
  end = min(until.count(kind), all.size)
  of_kind(part, kind) == all[min(from.count(kind), end)..end]
}
