// How far a sender's numbers may be from its neighbor's, until a receipt says.
//
// A neighbor may or may not have taken a batch that went unconfirmed. If readings from it are moved
// away, their numbers have to be skipped, or the next ones could be taken for repeats. Those that
// stay have to keep theirs, or they could be taken twice.

import ./position { most_skipped }
import ./reading { Kind, Portion, any_batch, max_batch, nothing }

pub type Doubt {
  // How many of the oldest waiting readings the neighbor may have taken.
  pub readonly sent: Portion = nothing,
  // How far it may be behind, because numbers were skipped.
  pub readonly skipped: Portion = nothing,
  // How many of those were skipped since the last batch, whose receipt still counts them.
  pub readonly withdrawn: Portion = nothing,
}
  claim every kind: Kind {
    @sent.count(kind) + @withdrawn.count(kind) <= max_batch
      and @sent.count(kind) + @skipped.count(kind) <= most_skipped
  }

pub fn Doubt.new() -> Doubt { Doubt {} }

// How many readings a batch has numbers for. With more, a later move could skip too many.
pub fn Doubt.free_numbers(self) -> Portion {
  Portion { urgent: most_skipped, routine: most_skipped }.less(@skipped)
}

// Once no waiting reading has to keep its number, the sender can start afresh, as after a restart.
pub fn Doubt.calls_for_new_epoch(self) -> Bool { @sent == nothing and @skipped != nothing }

pub fn Doubt.after_batch(self, batch: Portion) -> Doubt {
  proved require batch.is_within(any_batch) and batch.is_within(@free_numbers())

  Doubt { sent: @sent.plus(batch.less(@sent)), skipped: @skipped }
}

// The numbers that a move skips. Readings that were never sent have used none.
pub fn Doubt.skips(self, moved: Portion) -> Portion { moved.limited_to(@sent) }

pub fn Doubt.after_move(self, moved: Portion) -> Doubt {
  skips = @skips(moved)
  Doubt {
    sent: @sent.less(skips),
    skipped: @skipped.plus(skips),
    withdrawn: @withdrawn.plus(skips),
  }
}

// The waiting readings among those that a receipt confirms.
pub fn Doubt.drops(self, confirmed: Portion) -> Portion { confirmed.less(@withdrawn) }

pub fn Doubt.after_receipt(self, batch: Portion, confirmed: Portion) -> Doubt {
  // An earlier batch may have had more of a kind, but none were taken after one that's refused.
  rest = @sent.less(@drops(confirmed))
  sent = Portion {
    urgent: if confirmed.urgent < batch.urgent { 0 } else { rest.urgent },
    routine: if confirmed.routine < batch.routine { 0 } else { rest.routine },
  }

  Doubt { sent, skipped: @withdrawn.less(confirmed) }
}
