import ./src/frame { decode }

const depth = Reading { station: 7, sensor: 0, taken_at: 600, value: 1830 }
const slide = Reading { ..depth, sensor: 1, is_urgent: true }

type Neighbor { station: Station, arrived: List<Reading> = [] }

// Station 7 and its neighbors, which are numbered from 1. Unlike a Scenario, it lets a test say
// what is queued for whom, and when. All the stations share one clock.
type Slope { sender: Station, neighbors: List<Neighbor>, now: Duration = 0s }

fn Slope.new(count: Int, settings: Settings = Settings {}) -> Slope {
  addresses = List.filled_by(count, index => Address(index + 1))
  Slope {
    sender: Station.new(7, addresses, 0s, -10, settings),
    neighbors: addresses.map(address => Neighbor {
      station: Station.new(address, [], 0s, -10, settings),
    }),
  }
}

fn Slope.neighbor(self, address: Address) -> edit Neighbor { @neighbors[address - 1] }

fn Slope.queue(edit self, to: Address, reading: Reading) { @sender.queue(@now, to, reading) }

fn Slope.run_for(edit self, length: Duration) {
  end = @now + length
  while @now < end { @step(end) }
}

// Carries out the sender's next action. Only a sleep is cut short at the end.
fn Slope.step(edit self, end: Duration) {
  match @sender.next(@now) {
    :sleep(until) => @now = min(until, end)
    :listen(until) => @now = until
    :send(frame) => @carry(frame)
  }
}

// Takes a frame to the neighbor that it's for, and brings back any reply.
fn Slope.carry(edit self, frame: Frame) {
  message = decode(frame.bytes()) else panic("it sent a bad frame")
  radio = @sender.settings.radio
  sent_at = @now
  heard_at = sent_at + radio.airtime(frame.size)
  :listen(deadline) = @sender.next(heard_at) else panic("it should listen for a reply")
  @now = deadline
  (replied_at, reply) = @neighbor(message.to).reply_to(frame, sent_at, heard_at) else return
  @now = replied_at + radio.airtime(reply.size)
  _ = @sender.hear(@now, reply.bytes())
}

fn Neighbor.reply_to(edit self, frame: Frame, from: Uptime, until: Uptime) -> (Duration, Frame)? {
  // One listen can follow another.
  var listens_until = from
  while listens_until < until {
    :listen(end) = @station.next(listens_until) else return none
    listens_until = end
  }

  @arrived.extend(@station.hear(until, frame.bytes()).readings())
  :listen(reply_at) = @station.next(until) else panic("it should wait to reply")
  :send(reply) = @station.next(reply_at) else panic("it should reply")
  (reply_at, reply)
}

test "an answer with a period of an hour doesn't hold up an alarm" {
  var slope = Slope.new(1)
  slope.run_for(each(0..8) * 500ms)
  queued_at = slope.now
  slope.queue(1, slide)
  :listen(call_at) = slope.sender.next(queued_at) else panic("it should listen first")
  expect slope.sender.next(call_at) is :send(_)
  _ = slope.sender.hear(call_at + 3ms, [2, 0, 7, 0, 1, 214, 147, 164, 0, 0, 0, 0, 0])
  expect slope.sender.next(call_at + 4ms) is :send(frame)
    and decode(frame.bytes())?.body is some(:batch(_))

  slope.now = call_at + 7ms
  slope.run_for(queued_at + 15s - slope.now)
  expect slope.neighbor(1).arrived == [slide]
}
