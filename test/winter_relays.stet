// Runs whole winters in which station 2 reports through relay 1 to collector 0.

import ../simulation { Outage, Report, Scenario, Site }
import ../wakeup { Capacity, Settings }
import ./support/script { check }

fn chain(settings: Settings = Settings {}, outage: Outage? = none) -> List<Site> {
  [
    Site { address: 0, settings, outage },
    Site { address: 1, sends_to: 0, settings },
    Site { address: 2, sends_to: 1, settings },
  ]
}

fn mah(label: Str, report: Report) -> List<F64> {
  used = report.sites.map(site => site.meter.milliamp_hours())
  Console.print("{label}: {used.map(each => each.to_fixed(0)).join(", ")} mAh")
  used
}

fn a_winter_has_no_repeats() {
  report = simulation.run(Scenario { sites: chain() })
  check(report.routine.repeats + report.urgent.repeats == 0, "no reading is repeated")
  check(mah("All clear", report).all(used => used < 60.0), "relaying costs little")
}

fn a_full_relay_spares_the_batteries() {
  for relay_room in [Capacity(256), 4] {
    sites = chain(Settings { relay_room }, Outage { from: 24h, until: 24h * 180 })
    used = mah("Buried, with room for {relay_room}", simulation.run(Scenario { sites }))
    check(used[1] < 800.0, "the relay's calls to its uplink leave most of the battery")
    check(used[2] < 100.0, "calls to a full relay cost little")
  }
}

fn an_outage_loses_nothing() {
  for buried in [0, 1] {
    for seed in 1..=4 {
      var sites = chain() + [Site { address: 3, sends_to: 1 }]
      sites[buried].outage = Outage { from: 24h, until: 48h }
      report = simulation.run(Scenario { sites, length: 96h, seed })
      check(report.routine.refused + report.urgent.refused == 0, "a day's outage loses nothing")
    }
  }
}

fn the_largest_relay_fills_and_empties() {
  sites = chain(Settings { capacity: 65_535, relay_room: 65_535 }, Outage { from: 0s, until: 40h })
  scenario = Scenario { sites, length: 40h, sample_every: 1s, urgent_share: 0.5 }
  check(simulation.run(scenario).sites[1].waiting == 4 * 65_535, "the relay uses all of its room")

  report = simulation.run(Scenario { ..scenario, length: 46h })
  tallies = [report.routine, report.urgent]
  missing = tallies.sum(tally => tally.taken - tally.collected - tally.refused)
  check(missing <= report.sites.sum(site => site.waiting) < 100, "the whole backlog arrives")
  check(tallies.all(tally => tally.repeats == 0), "none of it arrives twice")
}

fn main() {
  a_winter_has_no_repeats()
  a_full_relay_spares_the_batteries()
  an_outage_loses_nothing()
  the_largest_relay_fills_and_empties()
}
