// What a station is told when it starts.

import ./allowance { Allowance }
import ./drift { Drift }
import ./queue { Capacity }
import ./radio { Radio }
import ./reading { Kind }
import ./rhythm { Period, Uptime }
import ./senders { SenderCount }

pub data Settings {
  // How often this station listens.
  period: Period = 4s,
  // The longest period in the network, which a call has to last if the rhythm is unknown.
  longest_period: Period = 4s,
  // The longest that a routine reading waits for others to share its wake-up.
  hold: Uptime = 30m,
  // How many routine readings the host can queue for each neighbor, and how many urgent ones.
  capacity: Capacity = 256,
  // The longest time between tries to reach a neighbor that doesn't respond.
  longest_pause: Uptime = 2h,
  // The same, while an urgent reading is waiting for it.
  longest_urgent_pause: Uptime = 10m,
  // The radio time a day, sending and listening, for failed tries to all lost neighbors together.
  allowance: Allowance = 20m,
  // How many readings from others can wait at a relay, of each kind, beside the host's.
  relay_room: Capacity = 256,
  // How many senders this station remembers, so as not to take their readings twice.
  remembered_senders: SenderCount = 16,
  // A station listens for as long as its own calls would need, so all of a network have to agree on
  // these two.
  drift: Drift = Drift {},
  radio: Radio = Radio {},
}

internal fn Settings.longest_pause_for(self, kind: Kind) -> Uptime {
  if kind is :urgent { @longest_urgent_pause } else { @longest_pause }
}
