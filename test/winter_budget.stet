// Runs whole winters, which are too long for the ordinary tests, and holds them to the budget.

import ../simulation { Crystal, Outage, Scenario, Site, SiteReport, Weather }
import ../wakeup { Drift, Settings }
import ./support/script { check }

const budget_mah = 100.0
const battery_mah = 2400.0

fn adds_up(site: SiteReport) -> Bool {
  meter = site.meter
  meter.sleeping + meter.listening + meter.sending == meter.now - meter.started_at
    and (meter.elapsed() - 24h * 180).abs() < 1h
}

fn hardest_crystals_never_miss() {
  sites = [
    Site { address: 0, crystal: Crystal { error_ppm: -20, curve_ppb: 40 }, warmer_by: -10 },
    Site { address: 1, sends_to: 0, crystal: Crystal { error_ppm: 20, curve_ppb: 28 } },
  ]

  report = simulation.run(Scenario { sites, weather: Weather { mean_celsius: -20 }, loss: 0.0 })
  calls = report.sites[1].calls
  check(calls.unanswered == 0 and calls.sweeps == 1, "each call but the first is aimed and heard")
  check(report.urgent.collected == report.urgent.taken, "every urgent reading arrives")
  check(report.urgent.longest_delay < 5s, "an urgent reading takes the next listening moment")
  check(report.sites.all(adds_up), "the times add up")
}

// These are the two bounds that README.md gives for a hut.
fn a_wider_bound_covers_a_hut() {
  for (base_ppm, weather) in [(140, Weather {}), (200, Weather { mean_celsius: -30 })] {
    settings = Settings { drift: Drift { base_ppm: u16(base_ppm) } }
    fast = Crystal { error_ppm: 20, curve_ppb: 28 }
    sites = [
      Site { address: 0, settings, crystal: Crystal { error_ppm: -20, curve_ppb: 40 } },
      Site { address: 1, sends_to: 0, settings, crystal: fast, warmer_by: 30 },
    ]

    hut = simulation.run(Scenario { sites, weather, loss: 0.0 }).sites[1]
    check(hut.calls.unanswered == 0, "a sender that's 30 °C warmer misses no call")
    check(hut.meter.milliamp_hours() < 60.0, "the wider bound costs little")
  }
}

fn a_lossy_network_stays_in_budget() {
  var sites: List<Site> = [Site { address: 0 }, Site { address: 1, sends_to: 0 }]
  for address in 2..=4 { sites.push(Site { address: u16(address), sends_to: 1 }) }
  report = simulation.run(Scenario { sites })
  taken = report.routine.taken + report.urgent.taken
  missing = taken - report.routine.collected - report.urgent.collected
  check(taken == 4 * 180 * 144, "each station takes a reading every 10 minutes")
  check(missing <= report.sites.sum(site => site.waiting) <= 30, "no reading is lost")
  check(report.routine.repeats + report.urgent.repeats == 0, "no reading is repeated")
  check(report.sites.all(site => site.meter.milliamp_hours() < budget_mah), "energy stays small")
  check(report.sites.all(adds_up), "the times add up")
}

// What station 9 uses, if all its neighbors are buried from the second day.
fn mah_with_buried(count: Int, settings: Settings) -> F64 {
  outage = Outage { from: 24h, until: 24h * 180 }
  buried = List.filled_by(count, index => Site { address: u16(index), settings, outage })
  sender = Site { address: 9, also_sends_to: buried.map(site => site.address), settings }
  used = simulation.run(Scenario { sites: buried + [sender] }).sites[count].meter.milliamp_hours()
  Console.print("With {count} buried all winter, a station used {used.to_fixed(0)} mAh.")
  used
}

fn buried_neighbors_spare_the_battery() {
  slow = Settings { period: 20s, longest_period: 20s }
  for (count, settings) in [(1, Settings {}), (4, Settings {}), (1, slow)] {
    used = mah_with_buried(count, settings)
    check(used < battery_mah / 3.0, "calls to lost neighbors leave most of the battery")
  }

  check(
    mah_with_buried(4, Settings { allowance: 1m }) < budget_mah,
    "a small allowance costs little",
  )
}

fn main() {
  hardest_crystals_never_miss()
  a_wider_bound_covers_a_hut()
  a_lossy_network_stays_in_budget()
  buried_neighbors_spare_the_battery()
}
