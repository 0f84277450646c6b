fn numbered(value: Int, is_urgent: Bool = false) -> Reading {
  Reading { station: 1, sensor: 0, taken_at: 0, value: i32(value), is_urgent }
}

test "routine readings wait for the oldest one's hold, and an urgent one ends the wait" {
  var outbox = Outbox.new(8)
  expect outbox.due(each(Kind.all), 30m) is none
  expect outbox.push(5m, numbered(1)) and outbox.push(15m, numbered(2))
  expect outbox.due(:routine, 30m) == 35m
  expect outbox.push(16m, numbered(3, true))
  expect outbox.due(:urgent, 30m) == 0s
  expect outbox.batch(:urgent).readings().map(reading => reading.value) == [3, 1, 2]
}

test "a queue that's half full is due at once" {
  var outbox = Outbox.new(8)
  for value in 0..3 { expect outbox.push(5m, numbered(value)) }
  expect outbox.due(:routine, 30m) == 35m
  expect outbox.push(5m, numbered(3))
  expect outbox.due(:routine, 30m) == 0s
}

test "a full backlog refuses routine readings, but not urgent ones" {
  var outbox = Outbox.new(1)
  expect outbox.push(0s, numbered(1)) and not outbox.push(0s, numbered(2))
  expect outbox.push(0s, numbered(3, true))
}

test "readings are due once they fill half of their own room, whatever is in the other" {
  var outbox = Outbox.new(8, 5)
  for value in 0..5 {
    expect outbox.push(5m, numbered(value), is_relayed: value < 2)
  }

  expect outbox.due(:routine, 30m) == 35m
  expect outbox.push(5m, numbered(5), is_relayed: each(false, true))
  expect outbox.due(:routine, 30m) == 0s
}

type Step = push(Bool, Bool, Burst) | deliver
type Burst = Int where 1 <= it <= 15

test "an outbox agrees with a plain list" (steps: List<Step>) {
  capacity = each(1, 3, 13)
  relay_room = each(0, 2, 13)
  var outbox = Outbox.new(Capacity(capacity), u16(relay_room)), model = List<Reading>(), count = 0
  for step in steps {
    match step {
      :push(is_urgent, is_relayed, burst) => for _ in 0..burst {
        count += 1
        next = Reading { ..numbered(count, is_urgent), station: if is_relayed { 2 } else { 1 } }
        alike = model.count(other => other.is_urgent == is_urgent and other.station == next.station)
        has_room = alike < if is_relayed { relay_room } else { capacity }
        expect outbox.push(0s, next, is_relayed) == has_room
        if has_room { model.push(next) }
      }
      :deliver => {
        model.sort_by(reading => not reading.is_urgent)
        expect outbox.batch(:urgent).readings() == model.first_items(10)
        outbox.drop(outbox.portion(:urgent))
        model.remove_range(0, min(model.size, 10))
      }
    }

    expect outbox.size() == model.size
  }
}
