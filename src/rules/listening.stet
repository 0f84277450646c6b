// A station is awake at its listening moments, and its meter accounts for all of its time.

part of station

// The station sleeps through none of its listening times, and between exchanges it's only awake for
// those.
spec fn Next.keeps_listening_times(self) -> Bool {
  is_idle = @after.phase is :idle
  match @action {
    :sleep(_) => is_idle and @after.schedule().allows(@now, @action)
    :listen(_) => not is_idle or @after.schedule().allows(@now, @action)
    :send(_) => true
  }
}

spec fn Next.meters_the_time(self) -> Bool {
  @after.meter.continues(@before.meter, @now) and @after.meter.mode == @action.mode()
}

spec fn Hear.meters_the_time(self) -> Bool {
  @after.meter.continues(@before.meter, @now) and @after.meter.mode == @before.meter.mode
}

spec fn Change.leaves_the_meter(self) -> Bool { @after.meter == @before.meter }

// When a station listens, in microseconds on its own clock. It starts early for each moment, in
// case the radio is late, and goes on until a call that's under way has been heard.
spec data Schedule { start: Int, period: Int, early: Int, late: Int }

spec fn Station.schedule(self) -> Schedule {
  Schedule {
    start: @meter.started_at.micros(),
    period: @settings.period.micros(),
    early: @waits.for_radio.micros(),
    late: @waits.for_call.micros(),
  }
}

spec fn Schedule.moment(self, count: Int) -> Int { @start + count * @period }

spec fn Schedule.is_moment(self, time: Int) -> Bool {
  opaque
  @period > 0 and (time - @start) % @period == 0
}

// Whether a stretch of time overlaps none of the listening times.
spec fn Schedule.misses(self, from: Int, until: Int) -> Bool {
  every count: Int {
    until <= @moment(count) - @early or @moment(count) + @late <= from
  }
}

// Whether a stretch of time lies within one of the listening times.
spec fn Schedule.holds(self, from: Int, until: Int) -> Bool {
  @period > 0 and until <= @moment((from + @early - @start) / @period) + @late
}

spec fn Schedule.allows(self, now: Uptime, action: Action) -> Bool {
  opaque
  match action {
    :sleep(until) => now < until and @misses(now.micros(), until.micros())
    :listen(until) => now < until and @holds(now.micros(), until.micros())
    :send(_) => false
  }
}
