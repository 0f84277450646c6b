// Station 1 samples and sends to collector 0, which restarts with a new rhythm.

import ../wakeup { Calls, Period, Radio, Settings, Station }
import ./support/valley { Valley, alarms }

// Runs until the restart, which is on the third day.
fn restarted(settings: Settings, new_period: Period, seed: Int) -> Valley {
  stations = [Station.new(0, [], 0s, -10, settings), Station.new(1, [0], 0s, -10, settings)]
  var valley = Valley.drawn(stations, seed)
  valley.add_sampler(1, 0)
  valley.sample_for(48h + valley.rng.below(24h.micros()) * 1us)
  valley.restart(Station.new(0, [], 0s, -10, Settings { ..settings, period: new_period }))
  valley
}

// Whether none has been refused, and the first so many readings have all arrived.
fn has_caught_up(valley: Valley, count: Int) -> Bool {
  arrived = Set.of(valley.host(0).arrived.map(reading => Int(reading.value)))
  valley.samplers[0].refused == 0 and List.filled_by(count, value => value).all(v => arrived.has(v))
}

test "a collector with a period of 5 minutes is found again after a restart" {
  var valley = restarted(Settings { period: 5m, longest_period: 5m }, 5m, each(1..=10))
  valley.sample_for(24h * 6 - valley.now)
  expect has_caught_up(valley, 5 * 144)
}

test "with periods of 5 minutes, it takes 33 aimed calls and a sweep to find it" {
  settings = Settings { period: 5m, longest_period: 5m }
  collector = Station.new(0, [], 0s, -10, settings)
  var valley = Valley.staggered([collector, Station.new(1, [0], 0s, -10, settings)], 1m)
  valley.queue(1, 0, alarms(0, 1))
  valley.run_for(each(5m + 10s, 17m, 30m - 10s) - valley.now)
  expect valley.host(0).arrived == alarms(0, 1)

  valley.restart(collector)
  valley.queue(1, 0, alarms(1, 2))
  for misses in 1..=33 {
    while valley.host(1).station.calls.unanswered < misses {
      expect valley.now < 24h
      valley.run_for(1s)
    }

    expect valley.host(1).station.is_lost(0) == (misses >= 8)
  }

  valley.run_for(1h)
  expect valley.host(1).station.calls == Calls { aimed: 33, sweeps: 2, unanswered: 33 }
  expect valley.host(0).arrived == alarms(0, 2) and valley.host(1).station.is_lost(0) == false
}

type Minutes = Int where 1 <= it <= 60

// With so slow a radio, a sweep has few frames.
test "whatever its periods, a collector that restarts is found before a reading is refused" (
  before: Minutes,
  after: Minutes,
  seed: u16,
) {
  radio = Radio { bits_per_second: 300 }
  settings = Settings { period: before * 1m, longest_period: max(before, after) * 1m, radio }
  var valley = restarted(settings, after * 1m, seed)
  taken = valley.samplers[0].taken
  valley.sample_for(32h)
  expect has_caught_up(valley, taken)
}
