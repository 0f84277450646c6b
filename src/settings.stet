// What a station is told when it starts.

import ./drift { Drift }
import ./radio { Radio }
import ./rhythm { Period }

pub data Settings {
  // How often this station listens.
  period: Period = 4s,
  drift: Drift = Drift {},
  radio: Radio = Radio {},
}
