// A first-in, first-out ring of readings, which only allocates when it's made. The host's readings
// and those from others wait in one line, but each have room of their own.

import ./reading { Reading, blank }
import ./rhythm { Uptime }

pub type Capacity = u16 where it > 0

pub data Entry { reading: Reading, queued_at: Uptime, is_relayed: Bool = false }

pub type Queue {
  pub readonly capacity: Capacity,
  pub readonly relay_room: u16,
  places: List<Entry>,
  head: Size = 0,
  pub readonly size: Size = 0,
  // How many of the entries are from others.
  pub readonly relayed: Size = 0,
} where head < places.size and size <= places.size
  claim @places.size == @capacity + @relay_room
  claim @relayed == count_relayed(@places, @head, @size)
  claim @relayed <= @relay_room and @size - @relayed <= @capacity

pub fn Queue.new(capacity: Capacity, relay_room: u16) -> Queue {
  claim result.size == 0 and result.capacity == capacity and result.relay_room == relay_room

  places = List.filled(Int(capacity) + relay_room, Entry { reading: blank, queued_at: 0s })
  Queue { capacity, relay_room, places }
}

// How many more of the host's entries fit.
pub fn Queue.room_for_own(self) -> Size { @capacity - (@size - @relayed) }

pub fn Queue.room_for_relayed(self) -> Size { @relay_room - @relayed }

pub fn Queue.has_room_for(self, entry: Entry) -> Bool {
  if entry.is_relayed { @room_for_relayed() > 0 } else { @room_for_own() > 0 }
}

pub fn Queue.is_half_full(self) -> Bool {
  (@size - @relayed) * 2 >= @capacity or (@relayed > 0 and @relayed * 2 >= @relay_room)
}

// The oldest entry is at 0.
pub fn Queue.at(self, index: Size) -> Entry {
  require index < @size

  @places[@place(index)]
}

// Returns false if there's no room.
pub fn Queue.push(edit self, entry: Entry) -> Bool {
  claim result == (old self).has_room_for(entry)
  claim @capacity == old @capacity and @relay_room == old @relay_room
  claim if result { @size == old @size + 1 and @at(old @size) == entry } else { @size == old @size }
  claim every index in 0..old @size { @at(index) == (old self).at(index) }

  if not @has_room_for(entry) { return false }
  @places[@place(@size)] = entry
  @size += 1
  @relayed += Int(entry.is_relayed)
  true
}

pub fn Queue.drop_oldest(edit self, count: Size) {
  require count <= @size

  claim @size == old @size - count and @capacity == old @capacity and @relay_room == old @relay_room
  claim every index in 0..@size { @at(index) == (old self).at(index + count) }

  var relayed = 0
  for index in 0..count {
    invariant relayed == count_relayed(@places, @head, index)

    relayed += Int(@at(index).is_relayed)
  }

  @head = @place(count)
  @size -= count
  @relayed -= relayed
}

// Makes the oldest entries the newest of another queue, as if its host had queued them now.
pub fn Queue.move_oldest(edit self, now: Uptime, count: Size, edit to: Queue) {
  proved require count <= @size and count <= to.room_for_own()

  claim to.takes_over(old to, old self, count, now)
  claim @size == old @size - count
  claim every index in 0..@size { @at(index) == (old self).at(index + count) }

  for index in 0..count {
    // The entries so far have been copied, and none is dropped until all are.
    invariant to.takes_over(old to, self, index, now)

    _ = to.push(Entry { reading: @at(index).reading, queued_at: now })
  }

  @drop_oldest(count)
}

fn Queue.place(self, index: Size) -> Size {
  require index <= @places.size

  if index < @places.size - @head { @head + index } else { index - (@places.size - @head) }
}

// How many of a ring's oldest entries are from others.
spec fn count_relayed(places: [Entry], head: Int, count: Int) -> Int {
  claim 0 <= result <= max(count, 0)

  if count <= 0 { return 0 }
  last = head + count - 1
  entry = places.get(if last < places.size { last } else { last - places.size })
  count_relayed(places, head, count - 1) + Int(entry?.is_relayed == true)
}

// Whether this is an earlier queue with just these readings from others added, in order.
pub spec fn Queue.relays(self, before: Queue, readings: [Reading], now: Uptime) -> Bool {
  @size == before.size + readings.size
    and @relayed == before.relayed + readings.size
    and (every index in 0..before.size { @at(index) == before.at(index) })
    and every index, reading in readings {
      @at(before.size + index) == Entry { reading, queued_at: now, is_relayed: true }
    }
}

// Whether this is an earlier queue with just the oldest of another added, in order, as the host's.
pub spec fn Queue.takes_over(self, before: Queue, from: Queue, count: Size, now: Uptime) -> Bool {
  count <= from.size
    and @size == before.size + count
    and (@relayed, @capacity, @relay_room) == (before.relayed, before.capacity, before.relay_room)
    and (every index in 0..before.size { @at(index) == before.at(index) })
    and every index in 0..count {
      @at(before.size + index) == Entry { reading: from.at(index).reading, queued_at: now }
    }
}
