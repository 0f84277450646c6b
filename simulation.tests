import ./wakeup { Calls, Drift, Radio, Settings }

// A station and its collector, whose crystals are as unlike as the default bound allows.
fn pair(is_sender_slow: Bool, settings: Settings = Settings {}) -> List<Site> {
  slow = Site {
    address: 1,
    settings,
    crystal: Crystal { error_ppm: -20, curve_ppb: 40 },
    warmer_by: -10,
  }

  fast = Site { address: 2, settings, crystal: Crystal { error_ppm: 20, curve_ppb: 28 } }
  if is_sender_slow {
    [Site { ..slow, sends_to: 2 }, fast]
  } else {
    [Site { ..fast, sends_to: 1 }, slow]
  }
}

test "within the bound, no call goes unanswered" (seed: u16, is_sender_slow: Bool, cold: u8) {
  weather = Weather { mean_celsius: i8(25 - Int(cold) % 70) }
  report = run(Scenario { sites: pair(is_sender_slow), length: 2h, weather, loss: 0.0, seed })
  expect report.sites[0].calls is Calls { sweeps: 1, unanswered: 0, aimed } and aimed >= 2
  expect report.routine.longest_delay <= 30m + 9s and report.routine.repeats == 0
}
