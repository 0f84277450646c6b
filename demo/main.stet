// Simulates a winter for three snow stations and their collector, and shows what aiming and
// batching each save.

import ../simulation { Crystal, Report, Scenario, Site, Tally }
import ../wakeup { Drift, Settings }

// Ridge and Gully report through Saddle, which passes everything down to Valley.
const names: List<Text> = ["Valley", "Saddle", "Ridge", "Gully"]

fn sites(settings: Settings) -> List<Site> {
  [
    Site { address: 0, settings, crystal: Crystal { error_ppm: 18 }, warmer_by: 6 },
    Site { address: 1, sends_to: 0, settings, crystal: Crystal { error_ppm: -15, curve_ppb: 39 } },
    Site { address: 2, sends_to: 1, settings, crystal: Crystal { error_ppm: 9 }, warmer_by: -7 },
    Site { address: 3, sends_to: 1, settings, crystal: Crystal { error_ppm: 20, curve_ppb: 29 } },
  ]
}

fn row(name: Str, cells: [Text]) -> Text {
  name.pad_end(22) + cells.map(cell => cell.pad_start(11)).join("")
}

fn seconds(time: Duration) -> Text { "{time.seconds().with_commas()} s" }

fn print_stations(report: Report) {
  Console.print(row("", ["asleep", "listening", "sending", "calls", "sweeps", "mAh"]))
  for site in report.sites {
    asleep = site.meter.sleeping.float_seconds() / site.meter.elapsed().float_seconds()
    Console.print(row(names[site.address], [
      "{(asleep * 100.0).to_fixed(2)}%",
      seconds(site.meter.listening),
      seconds(site.meter.sending),
      (site.calls.aimed + site.calls.sweeps).with_commas(),
      site.calls.sweeps.with_commas(),
      site.meter.milliamp_hours().to_fixed(1),
    ]))
  }
}

fn print_tally(kind: Str, tally: Tally) {
  mean = tally.total_delay / max(tally.collected, 1)
  counts = [tally.taken, tally.collected, tally.repeats].map(count => count.with_commas())
  Console.print(row(kind, counts + [seconds(mean), seconds(tally.longest_delay)]))
}

fn print_energy(label: Str, report: Report) {
  Console.print(row(label, report.sites.map(site => site.meter.milliamp_hours().to_fixed(1))))
}

fn print_winter(days: Int) {
  length = 24h * days
  report = simulation.run(Scenario { sites: sites(Settings {}), length })
  Console.print("{days.with_noun("day")}, with a reading every 10 minutes and 2% of frames lost\n")
  print_stations(report)

  Console.print("\n" + row("Readings", ["taken", "collected", "repeats", "mean wait", "longest"]))
  print_tally("routine", report.routine)
  print_tally("urgent", report.urgent)

  // A station that trusts its clock this little has to sweep for all but an immediate retry.
  no_trust = Drift { base_ppm: 65_535 }
  Console.print("\n" + row("mAh", names))
  print_energy("aimed and batched", report)
  for (label, settings) in [
    ("not aimed", Settings { drift: no_trust }),
    ("not batched", Settings { hold: 0s }),
    ("neither", Settings { drift: no_trust, hold: 0s }),
  ] {
    print_energy(label, simulation.run(Scenario { sites: sites(settings), length }))
  }
}

fn main() { print_winter(180) }
