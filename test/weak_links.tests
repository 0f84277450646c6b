// Station 2 sends to collector 1, over a link that loses long frames most.

import random
import ../src/frame { Message }
import ../wakeup { Reading, Settings, Station }
import ./support/valley { Valley, alarms, depths, quick }

fn pair(settings: Settings = Settings {}) -> Valley {
  stations = [Station.new(1, [], 0s, -10, settings), Station.new(2, [1], 0s, -10, settings)]
  Valley.staggered(stations, 700ms)
}

// Runs while every batch that has more readings than this is lost.
fn run_with_limit(edit valley: Valley, length: Duration, most: Int) {
  end = valley.now + length
  while valley.now < end {
    _ = valley.run_until_lost(end - valley.now, message => readings_in(message) > most)
  }
}

fn readings_in(message: Message) -> Int {
  if message.body is :batch(delivery) { delivery.batch.size } else { 0 }
}

test "an alarm goes alone once it has failed to get through with routine readings" {
  var valley = pair()
  valley.queue(2, 1, depths(0, 5))
  run_with_limit(edit valley, 1m, 1)
  valley.queue(2, 1, alarms(0, 1))
  run_with_limit(edit valley, 1m, 1)
  expect valley.host(1).arrived == alarms(0, 1) and valley.waiting(2, 1) == 5
}

test "on a clear link, routine readings go in the alarm's batch" {
  var valley = pair()
  valley.queue(2, 1, depths(0, 5))
  valley.run_for(1m)
  valley.queue(2, 1, alarms(0, 1))
  expect not valley.run_until_lost(1m, message => 0 < readings_in(message) < 6)
  expect valley.host(1).arrived == alarms(0, 1) + depths(0, 5)
}

test "with 0.4% of bits wrong, alarms take under 15 minutes on average" {
  set_time_limit(120s)
  var valley = Valley { ..pair(), bit_errors: 0.004, rng: random.new(each(1..=3)) }
  for count in 1..=30 * 144 {
    taken_at = u32(valley.now.seconds())
    reading = Reading { station: 2, sensor: 0, taken_at, value: 0, is_urgent: count % 72 == 0 }
    valley.queue(2, 1, [reading]) catch :full { expect not reading.is_urgent }
    valley.run_for(10m)
  }

  // The last alarm has only just been queued.
  valley.run_for(12h)
  delays = valley.host(1).delays(:urgent)
  expect delays.size == 60 and delays.sum() / 60 < 15m
}

type Count = Int where 1 <= it <= 9

// So many routine readings are queued, and after so many ticks, some alarms.
data Round { routine: Int where 0 <= it <= 25, ticks: u8, urgent: Count }

test "alarms that would get through by themselves do, whatever routine readings wait" (
  most: Count,
  rounds: List<Round>,
) {
  var valley = pair(quick), raised = 0
  for round in rounds {
    valley.queue(2, 1, depths(0, round.routine)) catch :full {}
    run_with_limit(edit valley, Int(round.ticks) * 10ms, most)
    count = min(round.urgent, most)
    valley.queue(2, 1, alarms(raised, raised + count))
    raised += count

    // That's time for a try that's under way and two more, with the pauses between them.
    run_with_limit(edit valley, 3s, most)
    expect valley.host(1).arrived.filter(reading => reading.is_urgent) == alarms(0, raised)
  }
}
