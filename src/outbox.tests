fn numbered(value: Int, is_urgent: Bool = false) -> Reading {
  Reading { station: 1, sensor: 0, taken_at: 0, value: i32(value), is_urgent }
}

test "routine readings wait for the oldest one's hold, and an urgent one ends the wait" {
  var outbox = Outbox.new(8)
  expect outbox.due(each(Kind.all), 30m) is none
  expect outbox.push(5m, numbered(1)) and outbox.push(15m, numbered(2))
  expect outbox.due(:routine, 30m) == 35m
  expect outbox.push(16m, numbered(3, true))
  expect outbox.due(:urgent, 30m) == 0s
  expect outbox.batch(:urgent).readings().map(reading => reading.value) == [3, 1, 2]
}

test "a queue that's half full is due at once" {
  var outbox = Outbox.new(8)
  for value in 0..3 { expect outbox.push(5m, numbered(value)) }
  expect outbox.due(:routine, 30m) == 35m
  expect outbox.push(5m, numbered(3))
  expect outbox.due(:routine, 30m) == 0s
}

test "a full backlog refuses routine readings, but not urgent ones" {
  var outbox = Outbox.new(1)
  expect outbox.push(0s, numbered(1)) and not outbox.push(0s, numbered(2))
  expect outbox.push(0s, numbered(3, true))
}

test "readings are due once they fill half of their own room, whatever is in the other" {
  var outbox = Outbox.new(8, 5)
  for value in 0..5 {
    expect outbox.push(5m, numbered(value), is_relayed: value < 2)
  }

  expect outbox.due(:routine, 30m) == 35m
  expect outbox.push(5m, numbered(5), is_relayed: each(false, true))
  expect outbox.due(:routine, 30m) == 0s
}

type Step = push(Bool, Bool, Burst) | deliver
type Burst = Int where 1 <= it <= 15

test "an outbox agrees with a plain list" (steps: List<Step>) {
  capacity = each(1, 3, 13)
  relay_room = each(0, 2, 13)
  var outbox = Outbox.new(Capacity(capacity), u16(relay_room)), model = List<Reading>(), count = 0
  for step in steps {
    match step {
      :push(is_urgent, is_relayed, burst) => for _ in 0..burst {
        count += 1
        next = Reading { ..numbered(count, is_urgent), station: if is_relayed { 2 } else { 1 } }
        alike = model.count(other => other.is_urgent == is_urgent and other.station == next.station)
        has_room = alike < if is_relayed { relay_room } else { capacity }
        expect outbox.push(0s, next, is_relayed) == has_room
        if has_room { model.push(next) }
      }
      :deliver => {
        model.sort_by(reading => not reading.is_urgent)
        expect outbox.batch(:urgent).readings() == model.first_items(10)
        outbox.drop(outbox.portion(:urgent))
        model.remove_range(0, min(model.size, 10))
      }
    }

    expect outbox.size() == model.size
  }
}

fn Queue.values(self) -> List<Int> {
  List.filled_by(@size, index => Int(@at(index).reading.value))
}

test "the oldest of each kind move, behind those that were there, as far as the capacity" {
  var from = Outbox.new(4), to = Outbox.new(4, 8)
  for value in 1..=4 { expect from.push(0s, numbered(value)) }
  expect from.push(0s, numbered(5, true))
  for value in 6..=8 { expect to.push(0s, numbered(value), is_relayed: value == 8) }

  expect from.move(1h, edit to) == Portion { urgent: 1, routine: 2 }
  expect from.routine.values() == [3, 4] and from.urgent.values() == []
  expect to.routine.values() == [6, 7, 8, 1, 2] and to.urgent.values() == [5]
  expect from.move(1h, edit to) == nothing
}

test "a moved reading frees its relay room, becomes the host's and is held afresh" {
  var from = Outbox.new(8, 1), to = Outbox.new(8, 1)
  expect from.push(0s, numbered(1), is_relayed: true)
  _ = from.move(1h, edit to)
  expect from.relay_room().routine == 1 and to.relay_room().routine == 1
  expect to.routine.room_for_own() == 7 and to.due(:routine, 30m) == 90m
}
