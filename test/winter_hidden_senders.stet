// Runs winters with long periods, in which a collector's senders can't hear each other.

import random
import ../wakeup { Address, Period, Settings, Station }
import ./support/script { check }
import ./support/valley { Valley }

fn the_senders_get_through(count: Int, period: Period, seed: Int) {
  settings = Settings { period, longest_period: period }
  senders = List.filled_by(count, index => Address(index + 1))
  stations = senders.map(sender => Station.new(sender, [0], 0s, -10, settings))
  var valley = Valley.drawn([Station.new(0, [], 0s, -10, settings)] + stations, seed)
  for sender in senders {
    valley.add_sampler(sender, 0)
    valley.host(sender).deaf_to = senders
  }

  valley.sample_for(24h * 180)
  used = senders.map(sender => valley.mah(sender)).max() else 0.0
  refused = valley.samplers.sum(sampler => sampler.refused)
  delays = valley.host(0).delays(:urgent)
  average = delays.sum() / delays.size
  Console.print("{count} with periods of {period}: {used.to_fixed(0)} mAh, and {refused} refused.")
  Console.print("  An alarm took {average.seconds() / 60} minutes on average.")
  check(used < 100.0, "collisions cost each sender little")
  check(refused == 0, "no reading is refused")
  check(average < 40m, "alarms are no slower than README.md says")
}

fn main() {
  for seed in 1..=3 { the_senders_get_through(8, 5m, seed) }
  the_senders_get_through(15, 1m, 1)

  // Other networks that are as busy, with all the senders' periods adding up to about 40 minutes.
  var rng = random.new(1)
  for seed in 1..=6 {
    count = 8 + rng.below(9)
    the_senders_get_through(count, (1_800 + rng.below(601)) / count * 1s, seed)
  }
}
