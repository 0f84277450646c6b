fn numbered(value: Int, is_urgent: Bool = false) -> Reading {
  Reading { station: 1, sensor: 0, taken_at: 0, value: i32(value), is_urgent }
}

test "routine readings wait for the oldest one's hold, and an urgent one ends the wait" {
  var outbox = Outbox.new(8)
  expect outbox.due(each(Kind.all), 30m) is none
  expect outbox.push(5m, numbered(1)) and outbox.push(15m, numbered(2))
  expect outbox.due(:routine, 30m) == 35m
  expect outbox.push(16m, numbered(3, true))
  expect outbox.due(:urgent, 30m) == 0s
  expect outbox.batch(:urgent).readings().map(reading => reading.value) == [3, 1, 2]
}

test "a queue that's half full is due at once" {
  var outbox = Outbox.new(8)
  for value in 0..3 { expect outbox.push(5m, numbered(value)) }
  expect outbox.due(:routine, 30m) == 35m
  expect outbox.push(5m, numbered(3))
  expect outbox.due(:routine, 30m) == 0s
}

test "a full backlog refuses routine readings, but not urgent ones" {
  var outbox = Outbox.new(1)
  expect outbox.push(0s, numbered(1)) and not outbox.push(0s, numbered(2))
  expect outbox.push(0s, numbered(3, true))
}

type Step = push(Bool, Burst) | deliver
type Burst = Int where 1 <= it <= 15

test "an outbox agrees with a plain list" (steps: List<Step>) {
  capacity = each(1, 3, 13)
  var outbox = Outbox.new(Capacity(capacity)), model = List<Reading>(), count = 0
  for step in steps {
    match step {
      :push(is_urgent, burst) => for _ in 0..burst {
        count += 1
        has_room = model.count(other => other.is_urgent == is_urgent) < capacity
        expect outbox.push(0s, numbered(count, is_urgent)) == has_room
        if has_room { model.push(numbered(count, is_urgent)) }
      }
      :deliver => {
        model.sort_by(reading => not reading.is_urgent)
        expect outbox.batch(:urgent).readings() == model.first_items(10)
        outbox.drop(outbox.portion(:urgent))
        model.remove_range(0, min(model.size, 10))
      }
    }

    expect outbox.size() == model.size
  }
}
