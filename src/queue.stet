// A first-in, first-out ring of readings, which only allocates when it's made.

import ./reading { Reading, blank }
import ./rhythm { Uptime }

pub type Capacity = u16 where it > 0

pub data Entry { reading: Reading, queued_at: Uptime }

pub type Queue { places: List<Entry>, head: Size, pub readonly size: Size }
  where head < places.size and size <= places.size

pub fn Queue.new(capacity: Capacity) -> Queue {
  claim result.size == 0 and result.capacity() == capacity

  Queue { places: List.filled(capacity, Entry { reading: blank, queued_at: 0s }), head: 0, size: 0 }
}

pub fn Queue.capacity(self) -> Size { @places.size }

// The oldest entry is at 0.
pub fn Queue.at(self, index: Size) -> Entry {
  require index < @size

  @places[@place(index)]
}

// Returns false if there's no room.
pub fn Queue.push(edit self, entry: Entry) -> Bool {
  claim result == (old @size < @capacity()) and @capacity() == (old self).capacity()
  claim if result { @size == old @size + 1 and @at(old @size) == entry } else { @size == old @size }
  claim every index in 0..old @size { @at(index) == (old self).at(index) }

  if @size == @places.size { return false }
  @places[@place(@size)] = entry
  @size += 1
  true
}

pub fn Queue.drop_oldest(edit self, count: Size) {
  require count <= @size

  claim @size == old @size - count and @capacity() == (old self).capacity()
  claim every index in 0..@size { @at(index) == (old self).at(index + count) }

  @head = @place(count)
  @size -= count
}

fn Queue.place(self, index: Size) -> Size {
  require index <= @places.size

  if index < @places.size - @head { @head + index } else { index - (@places.size - @head) }
}
