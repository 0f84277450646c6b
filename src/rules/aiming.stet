// A call spans the neighbor's listening moment. These are a station's part in that, and proved.stet
// has the rest. set_temperature makes its own claims on what the cold does.

part of station

// A rhythm's bound covers the present temperature, and only an answer can lower it. So it covers
// every temperature that has been reported since the answer. Sweeps, pauses and the wait for an aim
// all go by its period, so whatever is heard, that's no longer than a stranger is taken to have.
spec fn Station.has_sound_rhythms(self) -> Bool {
  every link in @links {
    if link.aim.rhythm is some(rhythm) {
      rhythm.ppm >= @ppm and rhythm.period <= @settings.longest_period
    }
  }
}

// A call's window allows for the bound as it is now, and not just as it was when the call began.
spec fn Station.has_sound_window(self) -> Bool {
  if @phase.window() is some(window) {
    @callee < @links.size and @links[@callee].aim.is_spanned_by(window, @ppm, @settings)
  }
}

spec fn Change.leaves_the_bound(self) -> Bool { @after.ppm == @before.ppm }

// It may forget one.
spec fn Change.alters_no_rhythm(self) -> Bool {
  every i, link in @after.links {
    link.aim.rhythm is none or link.aim.rhythm == @before.links[i].aim.rhythm
  }
}

// Only the callee's answer changes a rhythm, if its period is one that a station may have.
spec fn Hear.learns_the_rhythm(self) -> Bool {
  settings = @after.settings
  every i, link in @before.links {
    @after.links[i].aim.rhythm
      == if i == @before.callee
          and @answer is some(answer)
          and answer.period <= settings.longest_period {
            measure(@now, answer, @after.ppm, settings.radio)
          } else {
            link.aim.rhythm
          }
  }
}

// A station listens for quiet before a call, starting no earlier than a host that's late twice
// would need.
spec fn Next.listens_just_ahead(self) -> Bool {
  waits = @after.waits
  if @after.phase is :awaits_quiet(check) and @before.phase is not :awaits_quiet(_) {
    check.until == @now + waits.for_quiet and check.window.from <= check.until + waits.for_radio * 2
  }
}

spec fn Next.calls_after_the_quiet(self) -> Bool {
  if @before.phase is :awaits_quiet(check) {
    @after.callee == @before.callee
      and if @now < check.until { @waits_until(check.until) } else { @after.phase is :calls(_) }
  }
}

// A call's first frame is sent no later than its window's start.
spec fn Next.calls_in_time(self) -> Bool {
  if @after.phase is :calls(call) and @before.phase is not :calls(_) {
    @after.is_call(@action) and call.repeated_at == @now and @now <= call.window.from
  }
}

// A call goes on, frame after frame, until one has been sent at its window's end or later, and
// then stops. The station listens for an answer to each.
spec fn Next.repeats_the_call(self) -> Bool {
  :calls(call) = @before.phase else return true
  answer_by = call.repeated_at + @after.waits.for_answer
  if @now < answer_by {
    @waits_until(answer_by)
  } else if call.repeated_at < call.window.until {
    @after.phase == :calls(Call { ..call, repeated_at: @now }) and @after.is_call(@action)
  } else {
    @is_between_exchanges()
  }
}

// All the frames of a call go to the neighbor that its window was worked out for.
spec fn Next.keeps_the_callee(self) -> Bool {
  @after.phase is :idle | :awaits_quiet(_) or @after.callee == @before.callee
}

// Only the callee's answer ends a call early.
spec fn Hear.ends_a_call_on_its_answer(self) -> Bool {
  if @before.phase is :calls(_) {
    @after.phase == if @answer is none { @before.phase } else { :owes_batch }
  }
}

// The window of the call that's being made, or is about to be.
spec fn Phase.window(self) -> Window? {
  match self {
    :awaits_quiet(check) => check.window
    :calls(call) => call.window
    else => none
  }
}

// Whether this is an earlier phase, apart from a window that may end later.
spec fn Phase.continues(self, before: Phase) -> Bool {
  match (self, before) {
    (:awaits_quiet(check), :awaits_quiet(was)) =>
      check.until == was.until and extends(check.window, was.window)
    (:calls(call), :calls(was)) =>
      call.repeated_at == was.repeated_at and extends(call.window, was.window)
    else => self == before
  }
}

spec fn extends(window: Window, before: Window) -> Bool {
  window.from == before.from and window.until >= before.until
}

// Whether this is a call from this station to the neighbor whose window it's in.
spec fn Station.is_call(self, action: Action) -> Bool {
  @callee < @links.size
    and action.sent() == Message { to: @links[@callee].address, from: @address, body: :call }
}
