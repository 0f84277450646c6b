// Runs a winter in which a relay's six senders no longer hear it, though it still hears them.

import ../wakeup { Address, Station }
import ./support/script { check }
import ./support/valley { Valley }

fn main() {
  senders = List.filled_by(6, index => Address(index + 2))
  stations = [Station.new(0, [], 0s, -10), Station.new(1, [0], 0s, -10, uplink: 0)]
  var valley = Valley.drawn(stations + senders.map(sender => Station.new(sender, [1], 0s, -10)), 1)
  valley.add_sampler(1, 0)
  for sender in senders { valley.add_sampler(sender, 1) }
  valley.sample_for(24h)
  for sender in senders { valley.host(sender).deaf_to.push(1) }
  valley.sample_for(24h * 179)

  Console.print("With six deaf senders, a relay used {valley.mah(1).to_fixed(1)} mAh.")
  check(valley.mah(1) < 100.0, "calls that bring no batch cost the relay little")
  own = valley.host(0).arrived.count(reading => reading.station == 1)
  check(own >= valley.samplers[0].taken - 4, "all but its latest readings reach the collector")
}
