import random
import ../wakeup { Capacity, Kind, Reading, Settings, Station }
import ./support/valley { Hop, Valley, alarms, depths }

const hops: List<Hop> = [(2, 1), (1, 0)]

// Station 2 sends to relay 1, whose uplink is collector 0. Each has a rhythm of its own.
fn chain(relay_room: Capacity = 256) -> Valley {
  collector = Station.new(0, [], 0s, -10)
  relay = Station.new(1, [0], 0s, -10, Settings { relay_room }, uplink: 0)
  sender = Station.new(2, [1], 0s, -10)
  Valley.staggered([collector, relay, sender], 1300ms)
}

fn buried_chain(relay_room: Capacity = 256) -> Valley {
  var valley = chain(relay_room)
  valley.host(0).is_buried = true
  valley
}

fn full_kinds(valley: Valley) -> List<Kind> {
  Kind.all.filter(kind => valley.host(2).station.is_full(1, kind) == true)
}

fn queue_every_ten_minutes(edit valley: Valley, readings: [Reading]) {
  for reading in readings {
    valley.queue(2, 1, [reading])
    valley.run_for(10m)
  }
}

fn after_three_days_buried() -> Valley {
  var valley = buried_chain()
  queue_every_ten_minutes(edit valley, depths(0, 432))
  valley
}

test "what a relay has no room for stays with its sender, and arrives once there's room" {
  var valley = after_three_days_buried()
  expect valley.backlogs(hops) == [176, 256] and full_kinds(valley) == [:routine]
  expect valley.host(2).station.is_lost(1) == false

  valley.host(0).is_buried = false
  valley.run_for(5h)
  expect valley.host(0).arrived == depths(0, 432)
  expect valley.host(1).arrived == [] and full_kinds(valley) == []
}

test "an alarm goes past a backlog at both stations" {
  var winter = after_three_days_buried()
  for _ in 0..100 {
    var valley = copy winter
    valley.host(0).is_buried = false
    valley.queue(2, 1, alarms(0, 1))
    valley.run_for(30s)
    expect valley.host(0).arrived.filter(reading => reading.is_urgent) == alarms(0, 1)
    winter.run_for(197_300ms)
  }
}

test "a relay takes the oldest of each kind that fit, and its host keeps the whole capacity" {
  var valley = buried_chain(4)
  valley.queue(2, 1, depths(0, 6) + alarms(0, 2))
  valley.run_for(5m)
  expect valley.backlogs(hops) == [2, 6] and full_kinds(valley) == [:routine]
  valley.queue(2, 1, alarms(2, 5))
  valley.run_for(5m)
  expect valley.backlogs(hops) == [3, 8] and full_kinds(valley) == [:urgent, :routine]

  for own in [depths(100, 356), alarms(100, 356)] {
    valley.queue(1, 0, own)
    expect valley.queue(1, 0, own[..1]) fails :full
  }

  valley.host(0).is_buried = false
  valley.run_for(5h)
  expect valley.host(0).arrived.sorted_by(reading => reading.is_urgent)
    == depths(0, 4)
      + depths(100, 356)
      + depths(4, 6)
      + alarms(0, 4)
      + alarms(100, 356)
      + alarms(4, 5)
}

test "refused alarms don't keep routine readings from a relay" {
  var valley = buried_chain(4)
  valley.queue(2, 1, alarms(0, 20))
  valley.run_for(1h)
  expect valley.backlogs(hops) == [16, 4]
  valley.queue(2, 1, depths(0, 3))
  valley.run_for(1h)
  expect valley.backlogs(hops) == [16, 7] and full_kinds(valley) == [:urgent]
}

fn lose_receipt_for_ten(edit valley: Valley) {
  valley.queue(2, 1, depths(0, 10))
  valley.lose_next(message => message.body is :receipt(_))
  expect valley.backlogs(hops) == [10, 10]
}

test "a batch that's made up differently after a lost receipt repeats nothing" {
  var valley = chain()
  lose_receipt_for_ten(edit valley)
  valley.queue(2, 1, alarms(0, 1) + depths(10, 12))
  valley.run_for(2h)
  expect valley.host(0).arrived == alarms(0, 1) + depths(0, 12)
}

test "a full relay confirms again what it has taken" {
  var valley = buried_chain(10)
  lose_receipt_for_ten(edit valley)
  while valley.backlogs(hops) == [10, 10] and full_kinds(valley) == [] { valley.run_for(1s) }
  expect valley.backlogs(hops) == [0, 10] and full_kinds(valley) == []
}

test "two hops that lose a tenth of their frames deliver each reading once" {
  var valley = Valley { ..chain(), loss: 0.1, rng: random.new(each(1..=3)) }
  queue_every_ten_minutes(edit valley, depths(0, 288))
  valley.run_for(5h)
  expect valley.host(0).arrived == depths(0, 288)
}

test "a relay queues for its uplink alone, which has to be a neighbor" {
  expect Station.new(1, [0], 0s, -10, uplink: 3) fails :unknown_uplink(3)
  expect Station.new(1, [], 0s, -10, uplink: 1) fails :unknown_uplink(1)

  var valley = buried_chain()
  valley.restart(Station.new(1, [3, 0], 0s, -10, uplink: 0))
  valley.queue(2, 1, alarms(0, 1))
  valley.run_for(1m)
  expect valley.backlogs(hops) == [0, 1] and valley.waiting(1, 3) == 0
}

test "a relay passes an alarm from its uplink back to it, once" {
  stations = [Station.new(0, [1], 0s, -10), Station.new(1, [0], 0s, -10, uplink: 0)]
  var valley = Valley.staggered(stations, 1300ms)
  valley.queue(0, 1, alarms(0, 1))
  valley.run_for(1m)
  expect valley.host(0).arrived == alarms(0, 1)

  valley.run_for(1h)
  expect valley.host(0).arrived == alarms(0, 1) and valley.host(1).arrived == []
  expect valley.waiting(0, 1) == 0 and valley.waiting(1, 0) == 0
}
