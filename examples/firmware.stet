// The main loop of a station's firmware. Provide Board for your own hardware, and call run.

import ../wakeup { Address, Celsius, Reading, Station, Uptime }

pub data Sample { reading: Reading, celsius: Celsius }

pub port Board {
  // The time since the station was switched on, by its own crystal.
  now() -> Uptime

  // Turns the radio off. It returns early if a sensor has a sample.
  sleep(until: Duration) -> Sample?

  // Returns as soon as a frame has ended. A damaged one has no bytes.
  listen(until: Duration) -> List<u8>?

  // Returns when the frame has been sent.
  send(frame: [u8])
}

// Passes this station's readings to its uplink. It's a relay, so it passes on others' by itself.
pub fn run(address: Address, uplink: Address, until: Uptime) -> Station {
  var station = Station.new(address, [uplink], Board.now(), -10, uplink: uplink)
  while Board.now() < until {
    match station.next(Board.now()) {
      :sleep(time) => if Board.sleep(time) is some(sample) {
        station.set_temperature(sample.celsius)
        station.queue(Board.now(), uplink, sample.reading) catch problem {
          Log.line("dropped a reading: {problem}")
        }
      }
      :listen(time) => if Board.listen(time) is some(bytes) { _ = station.hear(Board.now(), bytes) }
      :send(frame) => Board.send(frame.bytes())
    }
  }

  station
}
