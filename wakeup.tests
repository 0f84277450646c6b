import ./src/frame { decode }
import ./test/support/slope { Slope, slide }

test "an answer with a period of an hour doesn't hold up an alarm" {
  var slope = Slope.new(1)
  slope.run_for(each(0..8) * 500ms)
  queued_at = slope.now
  slope.queue(1, slide)
  :listen(call_at) = slope.sender.next(queued_at) else panic("it should listen first")
  expect slope.sender.next(call_at) is :send(_)
  _ = slope.sender.hear(call_at + 3ms, [2, 0, 7, 0, 1, 214, 147, 164, 0, 0, 0, 0, 0])
  expect slope.sender.next(call_at + 4ms) is :send(frame)
    and decode(frame.bytes())?.body is some(:batch(_))

  slope.now = call_at + 7ms
  slope.run_for(queued_at + 15s - slope.now)
  expect slope.neighbor(1).arrived == [slide]
}
