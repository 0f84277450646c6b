import ../src/frame { Message }
import ../wakeup { Address, MoveError, Settings, Station }
import ./support/valley { Hop, Valley, alarms, depths }

const hops: List<Hop> = [(2, 1), (2, 3)]

fn collector(address: Address) -> Station { Station.new(address, [], 0s, -10) }

fn sender(settings: Settings = Settings {}, uplink: Address? = none) -> Station {
  Station.new(2, [1, 3], 0s, -10, settings, uplink)
}

// Station 2, with collectors 1 and 3.
fn fork(buried: [Address] = [], settings: Settings = Settings {}) -> Valley {
  var valley = Valley.staggered([collector(1), sender(settings), collector(3)], 700ms)
  valley.bury(buried)
  valley
}

fn move_when_asleep(edit valley: Valley, from: Address, to: Address) -> Int {
  while valley.host(2).action is not :sleep(_) { valley.run_for(1ms) }
  valley.move(2, from, to)
}

test "what waits for a lost neighbor goes by another, and the lost one is left alone" {
  var valley = fork([1])
  valley.queue(2, 1, depths(0, 30) + alarms(0, 2))
  valley.run_for(2h)
  expect valley.host(2).station.is_lost(1) == true
  expect move_when_asleep(edit valley, 1, 3) == 32 and valley.backlogs(hops) == [0, 32]

  expect not valley.run_until_lost(10s, message => message.to == 1)
  expect valley.host(3).arrived.first_items(2) == alarms(0, 2)
  expect not valley.run_until_lost(50s, message => message.to == 1)
  expect valley.host(3).arrived == alarms(0, 2) + depths(0, 30)
  expect not valley.run_until_lost(24h, message => message.to == 1)
  expect valley.host(2).station.is_lost(1) == true
}

test "as many move as fit, behind those that were waiting" {
  var valley = fork([1, 3], Settings { capacity: 4 })
  valley.queue(2, 1, depths(0, 4) + alarms(0, 1))
  valley.queue(2, 3, depths(10, 12))
  valley.run_for(1m)
  expect move_when_asleep(edit valley, 1, 3) == 3 and valley.backlogs(hops) == [2, 5]
  expect move_when_asleep(edit valley, 1, 3) == 0

  for edit host in valley.hosts { host.is_buried = false }
  valley.run_for(5h)
  expect valley.host(1).arrived == depths(2, 4)
  expect valley.host(3).arrived == alarms(0, 1) + depths(10, 12) + depths(0, 2)
}

test "a move needs two different neighbors" {
  var valley = fork()
  expect move_when_asleep(edit valley, 1, 3) == 0
  valley.queue(2, 1, depths(0, 1))
  expect valley.move(2, 1, 9) fails :unknown_neighbor
  expect valley.move(2, 9, 1) fails :unknown_neighbor
  expect valley.move(2, 1, 1) fails :same_neighbor
  expect valley.backlogs(hops) == [1, 0]
}

test "a move that's refused says why, and a stranger counts before the same address twice" {
  var station = sender()
  expect station.move(0s, 9, 9) fails :unknown_neighbor
  expect station.move(0s, 1, 1) fails :same_neighbor
  expect "{MoveError.unknown_neighbor}"
    == "one of those addresses isn't one of the station's neighbors"
  expect "{MoveError.same_neighbor}" == "readings can only be moved to another neighbor"
}

test "relayed alarms that are moved fill the capacity for the relay's own" {
  stations = [collector(1), sender(uplink: 1), collector(3), Station.new(5, [2], 0s, -10)]
  var valley = Valley.staggered(stations, 700ms)
  valley.bury([1])
  valley.queue(5, 2, alarms(0, 256))
  valley.run_for(1h)
  expect valley.move(2, 1, 3) == 256
  expect valley.queue(2, 3, alarms(256, 257)) fails :full
  valley.queue(2, 3, depths(0, 1))
  valley.queue(2, 1, alarms(256, 257))
  expect valley.backlogs(hops) == [1, 257]
}

test "a move frees a relay's room, and the relay keeps its uplink" {
  relay = sender(Settings { relay_room: 4 }, uplink: 1)
  var valley =
    Valley.staggered([collector(1), relay, collector(3), Station.new(5, [2], 0s, -10)], 700ms)
  valley.bury([1])
  valley.queue(5, 2, depths(0, 6))
  valley.run_for(1h)
  expect valley.backlogs(hops) == [4, 0]
  expect move_when_asleep(edit valley, 1, 3) == 4

  valley.run_for(5h)
  expect valley.host(3).arrived == depths(0, 4)
  expect valley.backlogs(hops) == [2, 0] and valley.waiting(5, 2) == 0
}

test "alarms that a full relay has refused go by another neighbor" {
  relay = Station.new(1, [0], 0s, -10, Settings { relay_room: 4 }, uplink: 0)
  var valley = Valley.staggered([collector(0), relay, sender(), collector(3)], 700ms)
  valley.bury([0])
  valley.queue(2, 1, alarms(0, 6))
  while valley.backlogs(hops) == [6, 0] { valley.run_for(1ms) }
  expect valley.backlogs(hops) == [2, 0] and valley.host(2).station.is_full(1, :urgent) == true
  expect move_when_asleep(edit valley, 1, 3) == 2
  expect valley.host(2).station.is_full(1, :urgent) == false

  valley.run_for(1h)
  expect valley.host(3).arrived == alarms(4, 6) and valley.waiting(1, 0) == 4
}

// Runs until station 2's next call has gone unanswered, or until the end.
fn fail_a_try(edit valley: Valley, end: Duration) {
  count = valley.host(2).station.calls.unanswered
  while valley.host(2).station.calls.unanswered == count and valley.now < end {
    valley.run_for(10ms + min(valley.host(2).until, end) - valley.now)
  }
}

fn radio_time(valley: Valley, address: Address) -> Duration {
  meter = valley.host(address).station.meter
  meter.listening + meter.sending
}

test "an alarm that's moved to and fro between lost neighbors keeps within the allowance" {
  var valley = fork([1, 3])
  valley.queue(2, 1, alarms(0, 1))
  var from: Address = 1, to: Address = 3
  for _ in 0..16 {
    fail_a_try(edit valley, 1h)
    expect move_when_asleep(edit valley, from, to) == 1
    swap(edit from, edit to)
  }

  expect valley.host(2).station.is_lost(1) == true and valley.host(2).station.is_lost(3) == true
  end = valley.now + 24h
  before = radio_time(valley, 2)
  listened_before = radio_time(valley, 1)
  while valley.now < end {
    fail_a_try(edit valley, end)
    expect move_when_asleep(edit valley, from, to) == 1
    swap(edit from, edit to)
  }

  // A station that makes no tries shows what the listening times take.
  tries = radio_time(valley, 2) - before - (radio_time(valley, 1) - listened_before)
  expect 39m < tries < 41m
  expect valley.waiting(2, from) == 1
}

fn is_batch_for_1(message: Message) -> Bool { message.to == 1 and message.body is :batch(_) }

fn is_receipt_from_1(message: Message) -> Bool { message.from == 1 and message.body is :receipt(_) }

test "a move from an unconfirmed batch loses no later reading, and repeats none that stays" {
  is_heard = each(false, true)
  room = each(2, 4, 6)
  var valley = fork([3], Settings { capacity: 6 })
  valley.queue(2, 1, alarms(0, 1))
  valley.run_for(1m)
  valley.queue(2, 1, alarms(1, 5))
  valley.lose_next(message => if is_heard {
    is_receipt_from_1(message)
  } else {
    is_batch_for_1(message)
  })

  valley.run_for(each(0s, 20ms))

  valley.queue(2, 3, alarms(100 + room, 106))
  moved = min(room, 4)
  expect valley.move(2, 1, 3) == moved
  valley.queue(2, 1, alarms(5, 7))
  valley.host(3).is_buried = false
  valley.run_for(1h)
  expect valley.host(1).arrived == alarms(0, 1) + alarms(if is_heard { 1 } else { 1 + moved }, 7)
  expect valley.host(3).arrived == alarms(100 + room, 106) + alarms(1, 1 + moved)
}

test "a reading that's moved back counts as a new one" {
  var valley = fork()
  valley.queue(2, 1, alarms(0, 1))
  valley.lose_next(is_receipt_from_1)
  expect valley.move(2, 1, 3) == 1 and valley.move(2, 3, 1) == 1
  valley.run_for(1m)
  expect valley.host(1).arrived == alarms(0, 1) + alarms(0, 1) and valley.backlogs(hops) == [0, 0]
}

// Each round leaves one reading of a batch behind, so the skipped numbers would go all the way
// round.
test "however many moves split unconfirmed batches, no reading is lost or taken twice" {
  is_heard = each(false, true)
  rounds = each(26..=30)
  settings = Settings { capacity: 10, longest_urgent_pause: 1s, allowance: 24h }
  var valley = fork([], settings)
  valley.queue(2, 1, alarms(0, 1))
  valley.run_for(1m)
  valley.queue(2, 1, alarms(1, 2))
  for round in 0..rounds {
    valley.queue(2, 1, alarms(2 + 9 * round, 11 + 9 * round))
    loop {
      valley.lose_next(message => if is_heard {
        is_receipt_from_1(message)
      } else {
        is_batch_for_1(message)
      })

      if valley.waiting(2, 3) == 0 { break }
    }

    valley.queue(2, 3, alarms(-1, 0))
    expect valley.move(2, 1, 3) == 9
  }

  valley.queue(2, 1, alarms(2 + 9 * rounds, 11 + 9 * rounds))
  valley.run_for(1m)
  arrived = valley.host(1).arrived
  expect arrived.last_items(10) == alarms(1 + 9 * rounds, 11 + 9 * rounds)
  expect Set.of(arrived.map(alarm => alarm.value)).size == arrived.size
  expect valley.host(3).arrived.filter(alarm => alarm.value >= 0) == alarms(1, 1 + 9 * rounds)
}
