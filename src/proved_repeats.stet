// The law that each reading is taken once. This file is only here for its proofs.

import ./doubt { Doubt }
import ./position { Position }
import ./reading { Kind, Portion, max_batch }

pub type Outcome = batch_is_lost | receipt_is_lost | confirmed

// A batch, the room that it would find, and what's moved away while its receipt is awaited.
pub data Exchange { offered: Portion, room: Portion, moved: Portion, outcome: Outcome }
  where offered.urgent <= max_batch and offered.routine <= max_batch

// What can happen between a sender and one neighbor. A lost call or answer changes nothing, and a
// neighbor that restarts forgets. A reading that's moved to this neighbor is one that's queued.
pub type Event = answer | batch(Exchange) | move(Portion) | sender_restarts | neighbor_forgets

// One of the readings that a sender has queued since it started, counted from 0 within its kind.
pub data Watched { kind: Kind, number: Size }

// What the two stations keep, and some counts since the sender started.
spec data Pair {
  position: Position = Position { epoch: false },
  has_answered: Bool = false,
  doubt: Doubt = Doubt.new(),
  reached: Position? = none,
  // How many of the watched reading's kind the sender has dropped or moved away.
  gone: Int = 0,
  is_dropped: Bool = false,
  times_taken: Int = 0,
  times_forgotten: Int = 0,
}

// Each event does what Station's next, hear and move claim to do with it.
spec fn Pair.after(self, event: Event, watched: Watched) -> Pair {
  match event {
    :answer if not @has_answered or @doubt.calls_for_new_epoch() => Pair {
      ..self,
      position: Position { ..@position, epoch: not (@reached?.epoch else false) },
      has_answered: true,
      doubt: Doubt.new(),
    }
    :batch(exchange) if @has_answered => @after_batch(exchange, watched)
    :move(moved) => @after_move(moved, watched)
    :sender_restarts => Pair { reached: @reached }
    :neighbor_forgets => Pair { ..self, reached: none, times_forgotten: @times_forgotten + 1 }
    else => self
  }
}

spec fn Pair.after_batch(self, exchange: Exchange, watched: Watched) -> Pair {
  if not exchange.offered.is_within(@doubt.free_numbers()) { return self }
  sent = Pair { ..self, doubt: @doubt.after_batch(exchange.offered) }
  if exchange.outcome is :batch_is_lost { return sent.after_move(exchange.moved, watched) }

  intake = @position.intake(exchange.offered, @reached, exchange.room)
  confirmed = intake.confirmed.count(watched.kind)
  is_taken = intake.repeats.count(watched.kind) <= watched.number - @gone < confirmed
  heard = Pair { ..sent, reached: intake.reached, times_taken: @times_taken + Int(is_taken) }
  awaiting = heard.after_move(exchange.moved, watched)
  if exchange.outcome is :receipt_is_lost { return awaiting }
  awaiting.after_receipt(exchange.offered, intake.confirmed, watched)
}

spec fn Pair.after_move(self, moved: Portion, watched: Watched) -> Pair {
  Pair {
    ..self,
    position: @position.after(@doubt.skips(moved)),
    doubt: @doubt.after_move(moved),
    gone: @gone + moved.count(watched.kind),
  }
}

spec fn Pair.after_receipt(self, batch: Portion, confirmed: Portion, watched: Watched) -> Pair {
  dropped = @doubt.drops(confirmed)
  Pair {
    ..self,
    position: @position.after(dropped),
    doubt: @doubt.after_receipt(batch, confirmed),
    gone: @gone + dropped.count(watched.kind),
    is_dropped: @is_dropped or 0 <= watched.number - @gone < dropped.count(watched.kind),
  }
}

spec fn pair_after(events: [Event], watched: Watched) -> Pair {
  last = events.last() else return Pair {}
  pair_after(events[..events.size - 1], watched).after(last, watched)
}

// A reading that was dropped has been taken, and it's only taken again by a neighbor that forgot.
pub proof fn each_reading_is_taken_once(events: [Event], watched: Watched) {
  spec pair = pair_after(events, watched)
  claim if pair.is_dropped { pair.times_taken >= 1 }
  claim pair.times_taken <= 1 + pair.times_forgotten

  the_two_stay_in_step(events, watched)
}

// Whether the neighbor is no further ahead or behind than the sender allows for, and has really
// taken what it would call repeats.
spec fn Pair.is_in_step(self, watched: Watched) -> Bool {
  if not @has_answered {
    return @doubt == Doubt.new() and not @is_dropped and @times_taken == 0 and @times_forgotten >= 0
  }

  if @reached is some(end) and end.epoch == @position.epoch {
    gap = if watched.kind is :urgent {
      end.urgent -% @position.urgent
    } else {
      end.routine -% @position.routine
    }

    if @doubt.sent.count(watched.kind) < gap < 256 - @doubt.skipped.count(watched.kind) {
      return false
    }
  }

  if watched.number < @gone {
    return @times_forgotten >= 0 and Int(@is_dropped) <= @times_taken <= 1 + @times_forgotten
  }

  known = Int(watched.number < @gone + @position.repeats(@reached).count(watched.kind))
  not @is_dropped and known <= @times_taken <= known + @times_forgotten
}

proof fn the_two_stay_in_step(events: [Event], watched: Watched) {
  claim pair_after(events, watched).is_in_step(watched)

  if events.last() is some(last) {
    the_two_stay_in_step(events[..events.size - 1], watched)
    an_event_keeps_them_in_step(pair_after(events[..events.size - 1], watched), last, watched)
  }
}

proof fn an_event_keeps_them_in_step(pair: Pair, event: Event, watched: Watched) {
  require pair.is_in_step(watched)

  claim pair.after(event, watched).is_in_step(watched)
}
