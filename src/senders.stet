// How far a station has got with each of the senders that it heard from last.

import ./position { Position }
import ./reading { Address }
import ./rhythm { Uptime }

pub type SenderCount = Int where 1 <= it <= 1_000

// An unused place has no address, and is older than any reading of the clock.
data Place {
  address: Address? = none,
  heard_at: Duration = -1us,
  reached: Position = Position { epoch: false },
}

pub type Senders { places: List<Place> } where places.size > 0

pub fn Senders.new(count: SenderCount) -> Senders {
  Senders { places: List.filled(count, Place {}) }
}

// The position after the last readings that were taken from a sender, if it's remembered.
pub fn Senders.reached(self, sender: Address) -> Position? {
  @places.first_where(place => place.address == sender)?.reached
}

// What to tell a caller. Either epoch will do for one that isn't remembered.
pub fn Senders.last_epoch(self, sender: Address) -> Bool { @reached(sender)?.epoch else false }

// Notes a batch. A new sender takes the place of the one whose last batch was longest ago.
pub fn Senders.remember(edit self, now: Uptime, sender: Address, reached: Position) {
  index = @places.find_where(place => place.address == sender)
    else @places.find_min_by(place => place.heard_at)
    else never
  @places[index] = Place { address: sender, heard_at: now, reached }
}
