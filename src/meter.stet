// Accounts for every microsecond of the radio's time, and turns that into energy.

import ./rhythm { Uptime }

pub type Mode = sleeping | listening | sending

pub type Meter {
  pub readonly started_at: Uptime,
  // The meter has counted up to this time, and the radio has been in this mode since.
  pub readonly now: Uptime,
  pub readonly mode: Mode = :sleeping,
  pub readonly sleeping: Duration = 0s,
  pub readonly listening: Duration = 0s,
  pub readonly sending: Duration = 0s,
}
  claim @sleeping >= 0s and @listening >= 0s and @sending >= 0s
  claim @sleeping.micros() + @listening.micros() + @sending.micros()
    == @now.micros() - @started_at.micros()

internal fn Meter.new(now: Uptime) -> Meter { Meter { started_at: now, now } }

pub fn Meter.elapsed(self) -> Duration {
  claim result == @sleeping + @listening + @sending

  @now - @started_at
}

// Charges the time since the last change to the mode that the radio was in, and starts a new one.
internal fn Meter.switch(edit self, now: Uptime, mode: Mode) {
  require now >= @now

  claim @continues(old self, now) and @mode == mode

  match @mode {
    :sleeping => @sleeping += now - @now
    :listening => @listening += now - @now
    :sending => @sending += now - @now
  }

  @now = now
  @mode = mode
}

// Adds the times of a meter that took over from this one, as after a restart.
pub fn Meter.followed_by(self, later: Meter) -> Meter {
  require Uptime.of(@now + later.elapsed()) is not none

  claim result.sleeping == @sleeping + later.sleeping
    and result.listening == @listening + later.listening
    and result.sending == @sending + later.sending

  Meter {
    started_at: @started_at,
    now: @now + later.elapsed(),
    mode: later.mode,
    sleeping: @sleeping + later.sleeping,
    listening: @listening + later.listening,
    sending: @sending + later.sending,
  }
}

// Whether this is an earlier meter, with the time since then charged to the mode that it was in.
internal spec fn Meter.continues(self, before: Meter, now: Uptime) -> Bool {
  spent = now - before.now
  @now == now
    and @started_at == before.started_at
    and @sleeping == before.sleeping + (if before.mode == :sleeping { spent } else { 0s })
    and @listening == before.listening + (if before.mode == :listening { spent } else { 0s })
    and @sending == before.sending + (if before.mode == :sending { spent } else { 0s })
}

// What the radio draws in each mode. The defaults are typical of a sub-GHz radio at +14 dBm.
pub data Power {
  sleeping_nanoamps: u32 = 1_500,
  listening_microamps: u32 = 6_000,
  sending_microamps: u32 = 25_000,
  millivolts: u16 = 3_600,
}

pub fn Meter.milliamp_hours(self, power: Power = Power {}) -> F64 { @coulombs(power) / 3.6 }

pub fn Meter.joules(self, power: Power = Power {}) -> F64 {
  @coulombs(power) * F64(power.millivolts) / 1e3
}

fn Meter.coulombs(self, power: Power) -> F64 {
  @sleeping.float_seconds() * F64(power.sleeping_nanoamps) / 1e9
    + @listening.float_seconds() * F64(power.listening_microamps) / 1e6
    + @sending.float_seconds() * F64(power.sending_microamps) / 1e6
}
