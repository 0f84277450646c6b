import wakeup { Frame, Reading, Station }

// Does as a station says until it has sent a frame. Real firmware would drive its radio here.
fn next_frame(edit station: Station, edit now: Duration) -> Frame {
  loop {
    match station.next(now) {
      :sleep(until) | :listen(until) => now = until
      :send(frame) => {
        now += station.settings.radio.airtime(frame.size)
        return frame
      }
    }
  }
}

fn main() {
  // Station 7 sends to station 1. Their clocks read 0s, and it's -10 °C.
  var sender = Station.new(7, [1], 0s, -10)
  var collector = Station.new(1, [], 0s, -10)
  for raised_at in [1s, 61s] {
    var now = raised_at, frames = 0
    sender.queue(now, 1, Reading { station: 7, sensor: 2, taken_at: 0, value: 42, is_urgent: true })
    while sender.waiting(1) != 0 {
      frame = next_frame(edit sender, edit now)
      frames += 1
      if collector.next(now) is not :listen(_) { continue }
      for reading in collector.hear(now, frame.bytes()).readings() {
        Console.print("At {now}, the value {reading.value} arrived. It took {frames} frames.")
      }

      reply = next_frame(edit collector, edit now)
      _ = sender.hear(now, reply.bytes())
    }
  }
}
