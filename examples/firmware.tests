import system { FakeLog }

// A board whose sensor trips once, and whose uplink is awake at once and confirms what it's sent.
type FakeBoard {
  time: Uptime = 0s,
  has_tripped: Bool = false,
  reply: List<u8>? = none,
  batches: Int = 0,
}

FakeBoard is Board {
  fn now(self) -> Uptime { @time }

  fn sleep(edit self, until: Duration) -> Sample? {
    if replace(edit @has_tripped, true) {
      @time = until
      return none
    }

    reading = Reading { station: 7, sensor: 1, taken_at: 0, value: 1, is_urgent: true }
    Sample { reading, celsius: -20 }
  }

  fn listen(edit self, until: Duration) -> List<u8>? {
    if @reply is none { @time = until }
    @reply.take()
  }

  fn send(edit self, frame: [u8]) {
    @time += 1ms
    if frame[0] == 1 {
      @reply = [2, 0, 7, 0, 1, 0, 0x3d, 0x09, 0, 0, 0, 0, 0]
    } else if frame[0] == 2 {
      // Station 9 has been answered, and sends an alarm.
      @reply = [3, 0, 7, 0, 9, 1, 0, 1, 0, 0, 0, 9, 1, 1, 0, 0, 0, 0, 0, 0, 0, 1]
    } else if frame[0] == 3 {
      @batches += 1
      @reply = [4, 0, 7, 0, 1, frame[5], 1, 0]
    }
  }
}

test "the loop delivers an urgent reading" with Board = FakeBoard {}, Log = FakeLog.new() {
  station = run(7, 1, 10s)
  expect Board.batches == 1 and station.waiting(1) == 0
}

test "the loop passes on another station's alarm" with Log = FakeLog.new() {
  var board = FakeBoard { has_tripped: true, reply: [1, 0, 7, 0, 9] }
  with Board = edit board { expect run(7, 1, 10s).waiting(1) == 0 }
  expect board.batches == 1
}
