// One station's link layer. It has no clock or radio of its own: the host tells it the time and
// what was heard, and it says what the radio should do next.
//
//   caller    call  call  call          batch           batch
//   callee          (wakes)     answer         receipt         receipt

import ./frame { Answer, Body, Frame, Message, decode, encode }
import ./meter { Meter, Mode }
import ./radio { Waits }
import ./reading { Address, Batch }
import ./rhythm { Uptime }
import ./settings { Settings }

// What the radio should do. A time is when to stop, by the station's clock.
pub type Action = sleep(Duration) | listen(Duration) | send(Frame)

pub fn Action.mode(self) -> Mode {
  match self {
    :sleep(_) => :sleeping
    :listen(_) => :listening
    :send(_) => :sending
  }
}

pub type SetupError = period_too_short

SetupError is Shown {
  fn text(self) -> Text {
    match self {
      :period_too_short => "the period leaves this radio no time to sleep"
    }
  }
}

type Phase = idle | owes_answer(Address) | awaits_batch(Expected) | owes_receipt(Received)

data Expected { caller: Address, until: Duration }
data Received { caller: Address, sequence: u8, has_more: Bool }

pub type Station {
  pub readonly address: Address,
  pub readonly settings: Settings,
  pub readonly meter: Meter,
  waits: Waits,
  phase: Phase = :idle,
  // The listening moments are whole periods after the start. This one is under way or the next.
  moment: Duration,
}

// The station's first listening moment is now.
pub fn Station.new(address: Address, now: Uptime, settings: Settings = Settings {}) -> Station
    fails SetupError {
  waits = settings.radio.waits(settings.drift.worst())
  if settings.radio.latency + waits.for_call >= settings.period { fail :period_too_short }
  Station { address, settings, meter: Meter.new(now), waits, moment: now }
}

// Says what the radio should do now. Call it when the last action ends, and after any other call.
// It's harmless to call it early, except while a frame is being sent.
pub fn Station.next(edit self, now: Uptime) -> Action {
  require now >= @meter.now

  claim @meter.now == now and @meter.mode == result.mode()
  claim @meter.started_at == old @meter.started_at

  action = @continue_exchange(now) else @rest(now)
  @meter.switch(now, action.mode())
  action
}

// Takes a frame that has just ended, and returns the readings in it that are for this station.
pub fn Station.hear(edit self, now: Uptime, bytes: [u8]) -> Batch {
  require now >= @meter.now

  @meter.switch(now, @meter.mode)
  message = decode(bytes) else return Batch.new()
  if message.to != @address { return Batch.new() }
  match (@phase, message.body) {
    // A caller that missed the answer calls again.
    (:idle | :awaits_batch(_), :call) => @phase = :owes_answer(message.from)
    (:awaits_batch(expected), :batch(delivery)) if message.from == expected.caller => {
      @phase = :owes_receipt(Received {
        caller: message.from,
        sequence: delivery.sequence,
        has_more: delivery.has_more,
      })

      return delivery.batch
    }
    else => {}
  }

  Batch.new()
}

// Returns none if there's no exchange, or it has just ended.
fn Station.continue_exchange(edit self, now: Uptime) -> Action? {
  match @phase {
    :idle => return none
    :owes_answer(caller) => {
      @phase = :awaits_batch(Expected { caller, until: now + @waits.for_batch })
      since_wake = (now - @meter.started_at) % @settings.period
      return @send(caller, :answer(Answer { period: @settings.period, since_wake }))
    }
    :awaits_batch(expected) => if now < expected.until { return :listen(expected.until) }
    :owes_receipt(received) => {
      expected = Expected { caller: received.caller, until: now + @waits.for_batch }
      @phase = if received.has_more { :awaits_batch(expected) } else { :idle }
      return @send(received.caller, :receipt(received.sequence))
    }
  }

  @phase = :idle
  none
}

// Sleeps or listens, by the station's own rhythm.
fn Station.rest(edit self, now: Uptime) -> Action {
  overdue = now - (@moment + @waits.for_call)
  if overdue >= 0s {
    @moment += @settings.period * (overdue / @settings.period + 1)
  }

  // The radio may be late, and has to be listening by the moment itself.
  wake_at = @moment - @settings.radio.latency
  if now < wake_at { :sleep(wake_at) } else { :listen(@moment + @waits.for_call) }
}

fn Station.send(self, to: Address, body: Body) -> Action {
  :send(encode(Message { to, from: @address, body }))
}
