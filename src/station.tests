import ./frame { Delivery }
import ./radio { Radio }
import ./reading { Reading }

const us: Address = 1
const them: Address = 2
const depth = Reading { station: 9, sensor: 0, taken_at: 600, value: 1830 }

fn Station.hear_from(edit self, now: Uptime, from: Address, body: Body) -> List<Reading> {
  copy @hear(now, encode(Message { to: us, from, body }).bytes()).readings()
}

fn Action.message(self) -> Message? {
  if self is :send(frame) { decode(frame.bytes()) } else { none }
}

fn Action.body(self) -> Body? { @message()?.body }

fn delivery_of(readings: [Reading], sequence: u8, has_more: Bool = false) -> Body {
  var batch = Batch.new()
  for reading in readings { batch.push(reading) }
  :batch(Delivery { sequence, has_more, batch })
}

test "a station that's left alone listens briefly once a period" {
  var station = Station.new(us, 1s)
  expect station.next(1s) is :listen(until) and until == 1s + 4369us
  expect station.next(1s + 4369us) is :sleep(until) and until == 5s - 200us
  expect station.next(5s - 200us) is :listen(until) and until == 5s + 4369us
  expect station.meter.listening == 4369us
}

test "a station keeps its rhythm when its host is away for a while" {
  var station = Station.new(us, 1s)
  expect station.next(1h) is :sleep(until) and until == 1h + 1s - 200us
}

test "a call is answered with the rhythm, and each batch with a receipt" {
  var station = Station.new(us, 0s)
  expect station.hear_from(8s + 2ms, them, :call) == []
  answer = Body.answer(Answer { period: 4s, since_wake: 2ms })
  expect station.next(8s + 2ms).message() == Message { to: them, from: us, body: answer }
  expect station.next(8s + 4ms) is :listen(_)
  expect station.hear_from(8s + 7ms, them, delivery_of([depth], 5, true)) == [depth]
  expect station.next(8s + 7ms).body() == :receipt(5)
  expect station.next(8s + 9ms) is :listen(_)
  expect station.hear_from(8s + 12ms, them, delivery_of([depth, depth], 6)) == [depth, depth]
  expect station.next(8s + 12ms).body() == :receipt(6)
  expect station.next(8s + 14ms) is :sleep(_)
}

test "a caller that missed the answer gets another, and one that goes quiet is given up" {
  var station = Station.new(us, 0s)
  for now in [2ms, 6ms] {
    _ = station.hear_from(now, them, :call)
    expect station.next(now).body() is some(:answer(_))
  }

  :listen(until) = station.next(8ms) else panic("it should wait for a batch")
  expect station.next(until) is :sleep(_)
}

test "noise, calls to others and uninvited batches are ignored" {
  var station = Station.new(us, 0s)
  expect station.hear(1ms, "noise").size == 0
  _ = station.hear(2ms, encode(Message { to: 3, from: them, body: :call }).bytes())
  expect station.hear_from(3ms, them, delivery_of([depth], 0)) == []
  expect station.next(3ms) is :listen(_)

  _ = station.hear_from(4ms, them, :call)
  _ = station.next(4ms)
  expect station.hear_from(7ms, 3, delivery_of([depth], 0)) == []
}

test "a period with no time to sleep is refused" {
  slow = Settings { period: 100ms, radio: Radio { bits_per_second: 1200 } }
  expect Station.new(us, 0s, slow) fails :period_too_short
}
