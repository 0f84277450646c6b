// When a station listens, and how it answers.

test "a station that's left alone listens briefly once a period" {
  var station = Station.new(us, [], 1s, 25)
  expect station.next(1s) is :listen(until) and until == 1s + 4773us
  expect station.next(1s + 4773us) is :sleep(until) and until == 5s - 203us
  expect station.next(5s - 203us) is :listen(until) and until == 5s + 4773us
  expect station.meter.listening == 4773us
}

test "a station keeps its rhythm when its host is away for a while" {
  var station = Station.new(us, [], 1s, 25)
  expect station.next(1h) is :sleep(until) and until == 1h + 1s - 203us
}

test "an answer tells of a moment that the station listened at" (start: u32, later: u32) {
  period = each(4s, 1234567us)
  var station = Station.new(us, [], Int(start) * 1ms, 25, Settings { period })
  var now = Int(start) * 1ms + Int(later) * 1ms
  _ = station.hear_from(now, them, :call)
  (sent_at, message) = station.next_frame()
  :answer(answer) = message.body else panic("it should answer")

  // Once it has given up on the batch, it next wakes just ahead of one of those moments.
  now = sent_at
  while station.next(now) is :listen(until) { now = until }
  :sleep(wake_at) = station.next(now) else panic("it should sleep")
  expect answer.period == period and wake_at - now < period
  expect (wake_at + 203us - (sent_at - answer.since_wake)) % period == 0s
}

test "a call is answered with the rhythm, and each batch with a receipt" {
  var station = Station.new(us, [], 0s, 25)
  expect station.hear_from(8s + 2ms, them, :call) == []
  answer = Body.answer(Answer { period: 4s, since_wake: 3ms })
  expect station.next(8s + 3ms).message() == Message { to: them, from: us, body: answer }
  expect station.next(8s + 5ms) is :listen(_)
  expect station.hear_from(8s + 7ms, them, delivery_of([depth], 5, true)) == [depth]
  expect station.next(8s + 8ms).body() == receipt_of(5, 0, 1)
  expect station.next(8s + 10ms) is :listen(_)
  expect station.hear_from(8s + 12ms, them, delivery_of([depth, depth], 6, routine: 1))
    == [depth, depth]
  expect station.next(8s + 13ms).body() == receipt_of(6, 0, 2)
  expect station.next(8s + 15ms) is :sleep(_)
}

test "a reply waits until the caller's radio has had time to start listening" {
  var station = Station.new(us, [], 0s, 25)
  _ = station.hear_from(2ms, them, :call)
  expect station.next(2ms) is :listen(until) and until == 2203us
  expect station.next(2203us).body() is some(:answer(_))
}

test "a caller that missed the answer gets another, and one that goes quiet is given up" {
  var station = Station.new(us, [], 0s, 25)
  for now in [2ms, 6ms] {
    _ = station.hear_from(now, them, :call)
    expect station.next(now + 300us).body() is some(:answer(_))
  }

  :listen(until) = station.next(8ms) else panic("it should wait for a batch")
  expect station.next(until) is :sleep(_)
}

test "a caller that sends no batch gets three answers, and more at the next listening moment" {
  var station = Station.new(us, [], 0s, 25)
  for moment in [0s, 4s] {
    for count in 0..4 {
      expect station.answers_call(moment + count * 4ms) == (count < 3)
    }

    expect station.next(moment + 22ms) is :sleep(_)
  }

  // The station wakes a little ahead of the moment itself.
  expect station.answers_call(8s - 100us)
}

test "a caller that has used up its answers leaves another its own, and gains none by its batch" {
  var station = Station.new(us, [], 0s, 25)
  for count in 0..3 { expect station.answers_call(count * 4ms) }
  for count in 1..=20 {
    now = count * 12ms
    expect not station.answers_call(now)
    expect station.answers_call(now + 1ms, 3) and station.answers_call(now + 4ms, 3)
    expect station.hear_from(now + 8ms, 3, delivery_of([depth], 0, routine: u8(count))) == [depth]
    expect station.next(now + 9ms).body() == receipt_of(0, 0, 1)
  }
}

test "a fourth caller is only answered once one of the first three has sent a batch" {
  var station = Station.new(us, [], 0s, 25)
  expect station.answers_call(1ms, 2) and station.answers_call(4ms, 3)
  expect station.answers_call(7ms, 4) and not station.answers_call(10ms, 5)
  expect station.hear_from(14ms, 4, delivery_of([depth], 0, true)) == [depth]
  expect station.next(15ms).body() == receipt_of(0, 0, 1)
  expect station.answers_call(17ms, 5)
}

test "noise, calls to others and uninvited batches are ignored" {
  var station = Station.new(us, [], 0s, 25)
  expect station.hear(1ms, "noise").size == 0
  _ = station.hear(2ms, encode(Message { to: 3, from: them, body: :call }).bytes())
  expect station.hear_from(3ms, them, delivery_of([depth], 0)) == []
  expect station.next(3ms) is :listen(_)

  _ = station.hear_from(4ms, them, :call)
  expect station.next(5ms).body() is some(:answer(_))
  expect station.hear_from(7ms, 3, delivery_of([depth], 0)) == []
}
