// How far a station has got with each of the senders that it heard from last.

import ./position { Position }
import ./reading { Address }
import ./rhythm { Uptime }

pub type SenderCount = Int where 1 <= it <= 1_000

// An unused place has no address, and is older than any reading of the clock.
data Place {
  address: Address? = none,
  heard_at: Duration = -1us,
  reached: Position = Position { epoch: false },
}

pub type Senders { places: List<Place> } where places.size > 0
  claim every place in @places { (place.address is none) == (place.heard_at < 0s) }
  claim every i in 0..@places.size {
    every j in 0..i {
      @places[i].address is none or @places[i].address != @places[j].address
    }
  }

pub fn Senders.new(count: SenderCount) -> Senders {
  claim result.places.size == count and every sender: Address { result.reached(sender) is none }

  Senders { places: List.filled(count, Place {}) }
}

pub spec fn Senders.capacity(self) -> Int { @places.size }

// The position after the last readings that were taken from a sender, if it's remembered.
pub fn Senders.reached(self, sender: Address) -> Position? {
  @places.first_where(place => place.address == sender)?.reached
}

// What to tell a caller. Either epoch will do for one that isn't remembered.
pub fn Senders.last_epoch(self, sender: Address) -> Bool {
  claim if @reached(sender) is some(reached) { result == reached.epoch }

  @reached(sender)?.epoch else false
}

// Notes a batch. A new sender takes the place of the one whose last batch was longest ago.
pub fn Senders.remember(edit self, now: Uptime, sender: Address, reached: Position) {
  claim @notes(old self, sender, reached)
  claim @places.size == old @places.size
    and @places.has(Place { address: sender, heard_at: now, reached })

  index = @places.find_where(place => place.address == sender)
    else @places.find_min_by(place => place.heard_at)
    else never
  @places[index] = Place { address: sender, heard_at: now, reached }
}

// Whether these are some earlier senders, after a batch from one. Another is only forgotten to make
// room for a new one, if no place is unused and none was used longer ago.
pub spec fn Senders.notes(self, before: Senders, sender: Address, reached: Position) -> Bool {
  opaque
  @reached(sender) == reached and every other: Address {
    other == sender
      or @reached(other) == before.reached(other)
      or (@reached(other) is none and before.reached(sender) is none and before.is_stalest(other))
  }
}

spec fn Senders.is_stalest(self, sender: Address) -> Bool {
  any place in @places {
    place.address == sender and every other in @places {
      other.address is not none and place.heard_at <= other.heard_at
    }
  }
}
