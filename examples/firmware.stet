// The main loop of a station's firmware. Provide Board for your own hardware, and call run.

import ../wakeup { Address, Celsius, Reading, Settings, Station, Uptime }

pub data Sample { reading: Reading, celsius: Celsius }

pub port Board {
  // The time since the station was switched on, by its own crystal.
  now() -> Uptime

  // Turns the radio off. It returns early if a sensor has a sample.
  sleep(until: Duration) -> Sample?

  // Returns as soon as a frame has ended. A damaged one has no bytes.
  listen(until: Duration) -> List<u8>?

  // Returns when the frame has been sent.
  send(frame: [u8])
}

// What's heard is confirmed even if it doesn't fit in the queue. So there's room for this station's
// own 256 readings, and as many from each station that reports through it. Set that for your site.
const stations_behind = 2
const settings = Settings { capacity: 256 * (1 + stations_behind) }

// Passes this station's readings, and all that it hears, to its uplink.
pub fn run(address: Address, uplink: Address, until: Uptime) -> Station {
  var station = Station.new(address, [uplink], Board.now(), -10, settings)
  while Board.now() < until {
    match station.next(Board.now()) {
      :sleep(time) => if Board.sleep(time) is some(sample) {
        station.set_temperature(sample.celsius)
        forward(edit station, uplink, sample.reading)
      }
      :listen(time) => if Board.listen(time) is some(bytes) {
        batch = station.hear(Board.now(), bytes)
        for reading in batch.readings() { forward(edit station, uplink, reading) }
      }
      :send(frame) => Board.send(frame.bytes())
    }
  }

  station
}

fn forward(edit station: Station, uplink: Address, reading: Reading) {
  station.queue(Board.now(), uplink, reading) catch problem {
    Log.line("dropped a reading: {problem}")
  }
}
