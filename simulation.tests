import ./wakeup { Calls, Drift, Period, Radio, Settings }

// A station and its collector, whose crystals are as unlike as the default bound allows.
fn pair(is_sender_slow: Bool, settings: Settings = Settings {}) -> List<Site> {
  slow = Site {
    address: 1,
    settings,
    crystal: Crystal { error_ppm: -20, curve_ppb: 40 },
    warmer_by: -10,
  }

  fast = Site { address: 2, settings, crystal: Crystal { error_ppm: 20, curve_ppb: 28 } }
  if is_sender_slow {
    [Site { ..slow, sends_to: 2 }, fast]
  } else {
    [Site { ..fast, sends_to: 1 }, slow]
  }
}

test "within the bound, no call goes unanswered" (seed: u16, is_sender_slow: Bool, cold: u8) {
  weather = Weather { mean_celsius: i8(25 - Int(cold) % 70) }
  report = run(Scenario { sites: pair(is_sender_slow), length: 2h, weather, loss: 0.0, seed })
  expect report.sites[0].calls is Calls { sweeps: 1, unanswered: 0, aimed } and aimed >= 2
  expect report.routine.longest_delay <= 30m + 9s and report.routine.repeats == 0
}

// With these, the errors that a watch crystal would take a winter to show come within minutes.
test "the aim holds for other radios, periods and much worse clocks" (seed: u16, is_fast: Bool) {
  radio = each(
    Radio { latency: 0s },
    Radio { bits_per_second: 2_000_000, latency: 3ms },
    Radio { bits_per_second: 9_600, overhead_bytes: 20, latency: 50us },
  )

  drift = Drift { base_ppm: 10_000, curve_ppb: 0 }
  settings = Settings { period: 1s, longest_period: 3s, hold: 0s, radio, drift }
  crystal = Crystal { error_ppm: if is_fast { 9_890 } else { -9_890 }, curve_ppb: 0 }
  sites = [
    Site { address: 1, sends_to: 2, settings, crystal },
    Site {
      address: 2,
      settings: Settings { ..settings, period: 3s },
      crystal: Crystal { curve_ppb: 0 },
    },
  ]

  report = run(Scenario { sites, length: 10m, sample_every: 20s, loss: 0.0, seed })
  expect report.sites[0].calls == Calls { aimed: 29, sweeps: 1, unanswered: 0 }
}

test "beyond the bound, calls are missed but readings still arrive" {
  sites = pair(true, Settings { drift: Drift { base_ppm: 1, curve_ppb: 0 } })
  report = run(Scenario { sites, length: 5h, urgent_share: 0.0, loss: 0.0 })
  expect report.sites[0].calls.unanswered > 0
  expect report.routine.collected == 29 and report.routine.longest_delay < 32m
}

test "stations that disagree on the radio show it by unanswered calls and readings that wait" {
  var sites = pair(true)
  sites[each(0, 1)].settings.radio.latency = 0s
  sender = run(Scenario { sites, length: 24h, loss: 0.0 }).sites[0]
  expect sender.calls.unanswered * 2 > sender.calls.aimed + sender.calls.sweeps
  expect sender.waiting > 100
}

test "an urgent reading arrives within a period and a call" (seed: u16, is_sender_slow: Bool) {
  report =
    run(Scenario { sites: pair(is_sender_slow), length: 2h, urgent_share: 0.5, loss: 0.0, seed })
  expect report.urgent.collected == report.urgent.taken
  expect report.urgent.longest_delay < 5s
}

fn buried_relay(length: Length, loss: Probability, seed: Int) -> Report {
  sites = [
    Site { address: 1, sends_to: 2 },
    Site { address: 2, sends_to: 3, outage: Outage { from: 1h, until: 2h } },
    Site { address: 3 },
  ]

  run(Scenario { sites, length, urgent_share: 0.1, loss, seed })
}

test "nothing is lost on a bad link with a relay that's buried for a while" (seed: u16) {
  report = buried_relay(6h, 0.1, seed)
  taken = report.routine.taken + report.urgent.taken
  collected = report.routine.collected + report.urgent.collected
  expect report.routine.repeats + report.urgent.repeats == 0
  expect taken == 72 and taken - collected <= report.sites.sum(site => site.waiting)
}

// Frames can be lost any number of times in a row, so only a clear link has a deadline.
test "readings catch up within the longest pause once a relay is dug out" (seed: u16) {
  report = buried_relay(6h, 0.0, seed)
  expect report.routine.collected + report.urgent.collected >= 60
}

test "eight stations that all raise an alarm at once all get through" (seed: u16) {
  var sites: List<Site> = [Site { address: 0 }]
  for address in 1..=8 { sites.push(Site { address: u16(address), sends_to: 0 }) }
  report = run(Scenario { sites, length: 1h, sample_every: 30m, urgent_share: 1.0, seed })
  expect report.urgent.taken == 16 and report.urgent.collected == 16
}

test "stations that sample on the same schedule seldom collide" {
  var sites: List<Site> = [Site { address: 0 }]
  for address in 1..=4 { sites.push(Site { address: u16(address), sends_to: 0 }) }
  report = run(Scenario { sites, length: 24h, urgent_share: 0.0, loss: 0.0 })
  expect report.sites.sum(site => site.calls.unanswered) * 4
    < report.sites.sum(site => site.calls.aimed)
}

test "two stations that call each other at the same time come apart" (seed: u16) {
  sites = [Site { address: 1, sends_to: 2 }, Site { address: 2, sends_to: 1 }]
  report = run(Scenario { sites, length: 5m, urgent_share: 1.0, seed })
  expect report.sites.all(site => site.calls.aimed > 0)
}

// Station 0 sends to three collectors, each with a period and a crystal of its own.
fn three_collectors(hold: Length = 30m) -> List<Site> {
  [
    Site { address: 0, sends_to: 1, also_sends_to: [2, 3], settings: Settings { hold } },
    Site { address: 1, crystal: Crystal { error_ppm: 20, curve_ppb: 28 } },
    Site {
      address: 2,
      crystal: Crystal { error_ppm: -20, curve_ppb: 40 },
      settings: Settings { period: 3s },
    },
    Site { address: 3, settings: Settings { period: 1700ms } },
  ]
}

test "a station keeps each neighbor's rhythm apart" (seed: u16) {
  report = run(Scenario {
    sites: three_collectors(),
    length: 3h,
    sample_every: 5m,
    urgent_share: 0.0,
    loss: 0.0,
    seed,
  })

  expect report.sites[0].calls is Calls { sweeps: 3, unanswered: 0, aimed } and aimed >= 6
  expect report.routine.taken == 36 and report.routine.repeats == 0
  expect report.routine.collected + report.sites[0].waiting == 36

  // At worst a reading is held, and then waits for a call to each neighbor.
  expect report.routine.longest_delay < 30m + 9s
}

test "neighbors that are always due all get their turn" (seed: u16) {
  sites = three_collectors(0s)
  report = run(Scenario {
    sites,
    length: 2m,
    sample_every: 250ms,
    urgent_share: each(0.0, 1.0),
    loss: 0.0,
    seed,
  })

  expect report.sites[0].calls.unanswered == 0

  // A round of all three takes at most their periods, and the first may take three sweeps.
  expect max(report.routine.longest_delay, report.urgent.longest_delay) < 9s
  expect report.routine.collected + report.urgent.collected >= 480 - 4 * 9
}

test "a buried neighbor doesn't keep readings from the others" (seed: u16) {
  var sites = three_collectors()
  sites[1].outage = Outage { from: 0s, until: 3h }
  report = run(Scenario { sites, length: 2h, urgent_share: 1.0, loss: 0.0, seed })
  expect report.urgent.collected == 8 and report.sites[0].waiting == 4

  // A reading can wait for one sweep of the buried neighbor, and then for its own.
  expect report.urgent.longest_delay < 4s + 3s + 100ms
}

test "a buried station's calls don't disturb the others" {
  sites = [
    Site { address: 0 },
    Site { address: 1, sends_to: 0 },
    Site { address: 2, sends_to: 0, outage: Outage { from: 0s, until: 1h } },
  ]

  report = run(Scenario { sites, length: 1h, sample_every: 1m, urgent_share: 1.0, loss: 0.0 })
  expect report.sites[1].calls == Calls { aimed: 59, sweeps: 1, unanswered: 0 }
}

test "a clear link stays clear, whatever a buried station does" (seed: u16, pause: u8, to: u8) {
  buried = Site {
    address: 3,
    sends_to: to % 3,
    settings: Settings { longest_urgent_pause: Int(pause) * 1s },
    outage: Outage { from: 0s, until: 1h },
  }

  sites = pair(true) + [buried]
  scenario = Scenario { sites, length: 3m, sample_every: 20s, urgent_share: 1.0, loss: 0.0, seed }
  report = run(scenario)
  expect report.sites[0].calls == Calls { aimed: 8, sweeps: 1, unanswered: 0 }
  expect report.urgent.collected == 9 and report.urgent.longest_delay < 5s
}

test "nothing is lost between two relays on a bad link" (seed: u16) {
  sites = [
    Site { address: 0, sends_to: 1, also_sends_to: [2] },
    Site { address: 1, sends_to: 3, also_sends_to: [2] },
    Site { address: 2, sends_to: 3 },
    Site { address: 3 },
  ]

  report = run(Scenario { sites, length: 3h, urgent_share: 0.3, loss: 0.1, seed })
  missing = [report.routine, report.urgent].sum(tally => tally.taken - tally.collected)
  expect report.routine.taken + report.urgent.taken == 54
  expect missing <= report.sites.sum(site => site.waiting) and missing < 27
}

// Each reading is urgent, so the sender calls every 10 minutes. Its collector restarts in between.
fn restarted_collector(from: Period, to: Period, offset: Duration, seed: Int) -> Report {
  restart = Restart { at: 35m + offset, period: to }
  sites = [
    Site { address: 1, sends_to: 2 },
    Site { address: 2, settings: Settings { period: from }, restart },
  ]

  run(Scenario { sites, length: 2h, urgent_share: 1.0, loss: 0.0, seed })
}

test "a neighbor that restarts with a new rhythm is found again" (seed: u16, millis: u16) {
  (from, to) = each((4s, 4s), (4s, 1300ms), (1300ms, 4s))
  report = restarted_collector(from, to, Int(millis) * 1ms, seed)
  expect report.urgent.collected == 12 and report.urgent.repeats == 0

  // It takes at most three misses and one sweep, unless an old aim happens to meet the new rhythm.
  calls = report.sites[0].calls
  expect (calls.unanswered, calls.sweeps) is (0..=2, 1) | (3, 2)
  expect calls.aimed + calls.sweeps == 12 + calls.unanswered

  // That's pauses of at most 8, 16 and 32 seconds, and a period for each of the four calls.
  expect report.urgent.longest_delay < 56s + 4 * 4100ms
}

test "a rhythm is forgotten after three misses, but only if a restart has moved it" {
  // With this seed, the old rhythm has a moment about 15 ms from the restart at 2s.
  offset = each(1s, 2s, 3s)
  expect restarted_collector(4s, 4s, offset, 1).sites[0].calls
    == if offset == 2s {
      Calls { aimed: 11, sweeps: 1, unanswered: 0 }
    } else {
      Calls { aimed: 13, sweeps: 2, unanswered: 3 }
    }
}

test "a relay that restarts loses just what it held, and learns its own neighbor again" (
  seed: u16,
) {
  sites = [
    Site { address: 1, sends_to: 2, settings: Settings { hold: 0s } },
    Site { address: 2, sends_to: 3, restart: Restart { at: 15m } },
    Site { address: 3 },
  ]

  report = run(Scenario { sites, length: 3h, urgent_share: 0.0, loss: 0.0, seed })
  expect report.sites[1].lost == 4 and report.sites[1].calls.aimed > 0
  expect report.routine.collected + report.sites.sum(site => site.waiting) == 36 - 4
  expect (report.sites[1].meter.elapsed() - 3h).abs() < 5s
}

test "the energy that a station used before it restarted still counts" {
  sites = [Site { address: 1, restart: Restart { at: 23h } }, Site { address: 2 }]
  used = run(Scenario { sites, length: 24h }).sites.map(site => site.meter.milliamp_hours())
  expect used[0].to_fixed(3) == used[1].to_fixed(3)
}

test "a restart with a period that can't work is refused" {
  sites = [Site { address: 1, restart: Restart { at: 1s, period: 5s } }]
  expect run(Scenario { sites, length: 1m }) fails :period_too_long
}

test "each station's times add up to the time that passed" (seed: u16) {
  for site in run(Scenario { sites: pair(true), length: 1h, seed }).sites {
    meter = site.meter
    expect meter.sleeping + meter.listening + meter.sending == meter.now - meter.started_at
    expect (meter.elapsed() - 1h).abs() < 5s and 0s < meter.sending < meter.listening < 20s
  }
}

test "a report covers the whole time, whenever a station restarts" (seed: u16, seconds: u16) {
  var sites = pair(true)
  sites[0].restart = Restart { at: Int(seconds % 3600) * 1s }
  site = run(Scenario { sites, length: 1h, urgent_share: 1.0, loss: 0.0, seed }).sites[0]
  expect (site.meter.elapsed() - 1h).abs() < 5s

  // Each of the six readings had a call of its own, unless the restart came first.
  expect 6 - site.lost <= site.calls.aimed + site.calls.sweeps <= 6
}

test "a full queue refuses readings, and the report says so" {
  sites = [Site { address: 1, sends_to: 2, settings: Settings { capacity: 4 } }]
  report = run(Scenario { sites, length: 1h, urgent_share: 0.0 })
  expect report.routine == Tally { taken: 6, refused: 2 } and report.sites[0].waiting == 4
}

test "a scenario needs distinct addresses, but no sites" {
  expect run(Scenario { sites: [] }).sites.is_empty()
  expect run(Scenario {
    sites: [Site { address: 1 }, Site { address: 1 }],
  }) fails :repeated_address(1)
}

test "any sites in any weather are simulated or refused" (a: Site, b: Site, weather: Weather) {
  settings = Settings { ..a.settings, longest_period: max(a.settings.period, b.settings.period) }
  sites = [Site { ..a, address: 1, sends_to: 2, settings }, Site { ..b, address: 2 }]
  scenario = Scenario { sites, length: 5s, weather, sample_every: 1s, urgent_share: 0.5 }
  report = run(scenario) catch :period_too_short | :period_too_long | :repeated_address(_) {
    return
  }

  missing =
    [report.routine, report.urgent].sum(tally => tally.taken - tally.collected - tally.refused)
  expect missing <= report.sites.sum(site => site.waiting + site.lost)
}

test "a site with one neighbor is a relay, before a restart and after it" {
  settings = Settings { capacity: 20, relay_room: 4 }
  relay = each(Site { address: 1, sends_to: 0 }, Site { address: 1, also_sends_to: [0] })
  sites = [
    Site { ..relay, settings, restart: each(none, Restart { at: 1m }), first_sample: 2m },
    Site { address: 2, sends_to: 1 },
  ]

  report = run(Scenario { sites, length: 3h, urgent_share: 0.0, loss: 0.0 })
  expect report.sites.map(site => site.waiting) == [18 + 4, 18 - 4] and report.routine.refused == 0
}
