// The laws on the radio's waits, which are internal to this folder. This file is only here for its
// proofs.

import ./drift { Celsius, Ppm }
import ./radio { Radio, Waits }
import ./rhythm { Window }
import ./settings { Settings }

// One frame of a call, in microseconds on the caller's clock: when next gave it to the host, and
// when the radio began to send it.
pub data Repeat { given_at: Int, sent_at: Int }

// Whether these frames are an unanswered call for a window, as Station.next claims to make it, from
// a host that's never later than its latency.
spec fn is_call_for(window: Window, repeats: [Repeat], waits: Waits, radio: Radio) -> Bool {
  repeats.size > 0
    and repeats[0].given_at <= window.from.micros()
    and repeats[repeats.size - 1].given_at >= window.until.micros()
    and every i, repeat in repeats {
      due_at = if i == 0 {
        repeat.given_at
      } else {
        repeats[i - 1].given_at + waits.for_answer.micros()
      }

      due_at <= repeat.given_at <= repeat.sent_at <= due_at + radio.latency.micros()
    }
}

// Whether a span on one clock is over before a wait on another, even if that one runs as fast as it
// may and both round the wrong way.
spec fn ends_within(span: Int, wait: Duration, ppm: Ppm) -> Bool {
  span * (1_000_000 + ppm) <= (wait.micros() - 2) * 1_000_000
}

spec fn waits_of(settings: Settings) -> Waits { settings.radio.waits(settings.drift.worst()) }

// Wherever the moment is in the window, one frame begins at that moment or later, and ends while
// the neighbor is still listening. The two stations have the same settings for the radio and for
// drift.
pub proof fn a_call_frame_fits_the_listening_time(
  window: Window,
  moment: Int,
  repeats: [Repeat],
  settings: Settings,
  celsius: Celsius,
) {
  spec waits = waits_of(settings)

  require window.from.micros() <= moment <= window.until.micros()
  require is_call_for(window, repeats, waits, settings.radio)

  claim any repeat in repeats {
    ends_at = repeat.sent_at + settings.radio.airtime(5).micros()
    moment <= repeat.sent_at
      and ends_within(ends_at - moment, waits.for_call, settings.drift.at(celsius))
  }

  // It's the first frame that isn't too early, which is at most one repeat after the moment.
  longest = (waits.for_answer + settings.radio.latency + settings.radio.airtime(5)).micros()
  prove ends_within(longest, waits.for_call, settings.drift.at(celsius))
  if repeats.find_where(repeat => repeat.sent_at >= moment) is some(first) {
    span = repeats[first].sent_at + settings.radio.airtime(5).micros() - moment
    prove ends_within(span, waits.for_call, settings.drift.at(celsius))
  }
}

// A station that wakes for_radio ahead is listening by the moment itself. The same wait before an
// answer lets the caller's radio start listening, and the answer is over before the caller gives
// up.
pub proof fn both_radios_are_listening_in_time(settings: Settings, celsius: Celsius) {
  spec radio = settings.radio
  spec waits = waits_of(settings)
  spec ppm = settings.drift.at(celsius)
  claim ends_within(radio.latency.micros(), waits.for_radio, ppm)

  spec call_is_heard = radio.latency + radio.airtime(5) + radio.latency
  spec answer_ends = call_is_heard + waits.for_radio + radio.latency + radio.airtime(13)
  claim ends_within(answer_ends.micros(), waits.for_answer, ppm)
}
