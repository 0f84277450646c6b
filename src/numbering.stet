// How a sender numbers its readings and batches for one neighbor, and what a receipt can drop.

import ./doubt { Doubt }
import ./position { Position }
import ./reading { Portion, any_batch, nothing }

pub type Numbering {
  // The numbers of the oldest readings that are waiting.
  pub readonly position: Position = Position { epoch: false },
  pub readonly has_answered: Bool = false,
  pub readonly doubt: Doubt = Doubt.new(),
  // The batch that was sent last, until its receipt comes.
  pub readonly unconfirmed: Portion = nothing,
  pub readonly sequence: u8 = 0,
}
  // What's left of the last batch is in doubt.
  claim @doubt.drops(@unconfirmed).is_within(@doubt.sent)

pub fn Numbering.new() -> Numbering { Numbering {} }

// The first answer settles the epoch, and so does one that finds that the doubt calls for a new
// one.
pub fn Numbering.note_answer(edit self, last_epoch: Bool) {
  if not @has_answered or @doubt.calls_for_new_epoch() {
    @position.epoch = not last_epoch
    @doubt = Doubt.new()
    @unconfirmed = nothing
  }

  @has_answered = true
}

pub fn Numbering.note_batch(edit self, batch: Portion) {
  proved require batch.is_within(any_batch) and batch.is_within(@doubt.free_numbers())

  @doubt = @doubt.after_batch(batch)
  @unconfirmed = batch
  @sequence = @sequence +% 1
}

// Returns how many of the waiting readings the receipt drops.
pub fn Numbering.note_receipt(edit self, confirmed: Portion) -> Portion {
  proved require confirmed.is_within(@unconfirmed)

  dropped = @doubt.drops(confirmed)
  @position = @position.after(dropped)
  @doubt = @doubt.after_receipt(@unconfirmed, confirmed)
  @unconfirmed = nothing
  dropped
}

pub fn Numbering.note_move(edit self, moved: Portion) {
  @position = @position.after(@doubt.skips(moved))
  @doubt = @doubt.after_move(moved)
}

// Whether this is an earlier numbering, after an answer. The first settles the epoch, until a move
// calls for a new one.
pub spec fn Numbering.follows_answer(self, before: Numbering, last_epoch: Bool) -> Bool {
  if before.has_answered and not before.doubt.calls_for_new_epoch() { return self == before }
  self == Numbering {
    position: Position { ..before.position, epoch: not last_epoch },
    has_answered: true,
    sequence: before.sequence,
  }
}

// Whether this is an earlier numbering, moved on by what a receipt drops.
pub spec fn Numbering.follows_receipt(self, before: Numbering, confirmed: Portion) -> Bool {
  @position == before.position.after(before.doubt.drops(confirmed))
    and @doubt == before.doubt.after_receipt(before.unconfirmed, confirmed)
    and (@has_answered, @unconfirmed, @sequence) == (before.has_answered, nothing, before.sequence)
}
