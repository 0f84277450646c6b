// The law that each reading is taken once. This file is only here for its proofs.

import ./position { Position }
import ./reading { Kind, Portion, max_batch }

// A batch that was heard, the room that it found, and whether its receipt was heard too.
pub data Exchange { offered: Portion, room: Portion, has_receipt: Bool }
  where offered.urgent <= max_batch and offered.routine <= max_batch

// What can happen between a sender and one neighbor. A lost call, answer or batch changes nothing,
// and a neighbor that restarts forgets.
pub type Event = answer | batch(Exchange) | sender_restarts | neighbor_forgets

// One of the readings that a sender has queued since it started, counted from 0 within its kind.
pub data Watched { kind: Kind, number: Size }

// What the two stations keep, and some counts since the sender started.
spec data Pair {
  position: Position = Position { epoch: false },
  has_answered: Bool = false,
  reached: Position? = none,
  // How many of the watched reading's kind the sender has dropped.
  dropped: Int = 0,
  times_taken: Int = 0,
  times_forgotten: Int = 0,
}

// Each event does what Station.hear claims to do with it.
spec fn Pair.after(self, event: Event, watched: Watched) -> Pair {
  match event {
    :answer if not @has_answered => Pair {
      ..self,
      position: Position { ..@position, epoch: not (@reached?.epoch else false) },
      has_answered: true,
    }
    :batch(exchange) if @has_answered => @after_batch(exchange, watched)
    :sender_restarts => Pair { reached: @reached }
    :neighbor_forgets => Pair { ..self, reached: none, times_forgotten: @times_forgotten + 1 }
    else => self
  }
}

spec fn Pair.after_batch(self, exchange: Exchange, watched: Watched) -> Pair {
  intake = @position.intake(exchange.offered, @reached, exchange.room)
  confirmed = intake.confirmed.count(watched.kind)
  is_taken = intake.repeats.count(watched.kind) <= watched.number - @dropped < confirmed
  heard = Pair { ..self, reached: intake.reached, times_taken: @times_taken + Int(is_taken) }
  if not exchange.has_receipt { return heard }
  Pair { ..heard, position: @position.after(intake.confirmed), dropped: @dropped + confirmed }
}

spec fn pair_after(events: [Event], watched: Watched) -> Pair {
  last = events.last() else return Pair {}
  pair_after(events[..events.size - 1], watched).after(last, watched)
}

// A reading that was dropped has been taken, and it's only taken again by a neighbor that forgot.
pub proof fn each_reading_is_taken_once(events: [Event], watched: Watched) {
  spec pair = pair_after(events, watched)
  claim if watched.number < pair.dropped { pair.times_taken >= 1 }
  claim pair.times_taken <= 1 + pair.times_forgotten

  the_two_stay_in_step(events, watched)
}

// Whether the neighbor is at most a batch ahead, and has really taken what it would call repeats.
spec fn Pair.is_in_step(self, watched: Watched) -> Bool {
  if not @has_answered {
    return @dropped == 0 and @times_taken == 0 and @times_forgotten >= 0
  }

  ahead = @position.repeats(@reached).count(watched.kind)
  known = Int(watched.number < @dropped + ahead)
  ahead <= max_batch and known <= @times_taken <= known + @times_forgotten
}

proof fn the_two_stay_in_step(events: [Event], watched: Watched) {
  claim pair_after(events, watched).is_in_step(watched)

  if events.last() is some(last) {
    the_two_stay_in_step(events[..events.size - 1], watched)
    an_event_keeps_them_in_step(pair_after(events[..events.size - 1], watched), last, watched)
  }
}

proof fn an_event_keeps_them_in_step(pair: Pair, event: Event, watched: Watched) {
  require pair.is_in_step(watched)

  claim pair.after(event, watched).is_in_step(watched)
}
