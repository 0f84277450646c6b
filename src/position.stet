// Numbers the readings that one station sends another, so that a repeat can be told from a new one.
//
// Each kind is numbered apart, since a batch may hold any mix of them. A sender sends its oldest
// readings until it has a receipt, so its neighbor is never more than a batch ahead, and the
// numbers can wrap. The neighbor is only behind if the sender has skipped some, as doubt.stet
// explains.
//
// A station that restarts counts from zero again, and has nothing of its own to tell it from its
// earlier self. So each answer gives the epoch of the caller's last batch, and a station that has
// just started takes the other one. So does one whose moves have skipped numbers, once no reading
// that's waiting has to keep its own.

import ./reading { Kind, Portion, max_batch, nothing }

// A neighbor that was any further behind would seem to be ahead.
pub const most_skipped = 255 - max_batch

// The number of the next reading of each kind.
pub data Position { epoch: Bool, urgent: u8 = 0, routine: u8 = 0 }

pub fn Position.after(self, portion: Portion) -> Position {
  Position {
    epoch: @epoch,
    urgent: u8.wrap(@urgent + portion.urgent),
    routine: u8.wrap(@routine + portion.routine),
  }
}

// How many of the readings from here on were already taken, given the position that the receiver
// remembers for their sender.
pub fn Position.repeats(self, reached: Position?) -> Portion {
  end = reached else return nothing
  if end.epoch != @epoch { return nothing }
  Portion { urgent: lead(end.urgent, @urgent), routine: lead(end.routine, @routine) }
}

// How far one number is ahead of another, or 0 if it's behind.
fn lead(end: u8, start: u8) -> Size {
  if end -% start <= max_batch { end -% start } else { 0 }
}

// What a station makes of a batch. It takes the readings that it confirms, apart from the repeats.
pub data Intake { repeats: Portion, confirmed: Portion, reached: Position }

// Decides on a batch that starts here. A repeat needs no room.
pub fn Position.intake(self, offered: Portion, reached: Position?, room: Portion) -> Intake {
  // Each kind goes by its own room alone, and is only refused once that's used up.
  claim every kind: Kind {
    result.confirmed.count(kind)
      == min(offered.count(kind), @repeats(reached).count(kind) + room.count(kind))
  }

  repeats = @repeats(reached)

  // An earlier batch may have had more of a kind than this one has, and none of those are
  // forgotten.
  urgent = max(repeats.urgent, min(offered.urgent, repeats.urgent + room.urgent))
  routine = max(repeats.routine, min(offered.routine, repeats.routine + room.routine))
  Intake {
    repeats,
    confirmed: Portion {
      urgent: min(urgent, offered.urgent),
      routine: min(routine, offered.routine),
    },
    reached: @after(Portion { urgent, routine }),
  }
}
