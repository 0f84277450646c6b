// How long frames take on the air, and the waits that follow from that.

import ./drift { Ppm, Span, slip }
import ./frame { answer_size, call_size, max_frame_size, receipt_size }

// These ranges keep every wait within minutes. Real radios are far inside them.
pub type BitRate = u32 where it >= 100
pub type Latency = Duration where 0s <= it <= 1s

pub type FrameSize = Int where 0 <= it <= max_frame_size
internal type Wait = Duration where 0s < it <= 10m

// All the stations of a network have to agree on these.
pub data Radio {
  bits_per_second: BitRate = 100_000,
  // What the radio adds to each frame: its preamble, length and checksum.
  overhead_bytes: u8 = 8,
  // The most time from the end of a sleep, a listen or a frame until the radio does the next thing.
  latency: Latency = 200us,
}

pub fn Radio.airtime(self, size: FrameSize) -> Duration {
  // It's the time that the frame's bits take, rounded up to a whole microsecond.
  spec bits = 8 * (size + @overhead_bytes)
  claim 0 <= result.micros() * @bits_per_second - bits * 1_000_000 < @bits_per_second
  claim 0s <= result <= 31s

  ((size + @overhead_bytes) * 8_000_000).ceil_div(@bits_per_second) * 1us
}

// The first three run from the start of a frame until its reply must have come.
internal data Waits {
  for_answer: Wait,
  for_batch: Wait,
  for_receipt: Wait,
  // How long to listen after each listening moment.
  for_call: Wait,
  // How long to listen before a call, to be sure of hearing one that's already on the air.
  for_quiet: Wait,
  // The radio's latency, by either station's clock.
  for_radio: Wait,
}

internal fn Radio.waits(self, ppm: Ppm) -> Waits {
  // A call that starts as late as it can after the listening moment is still heard whole.
  claim result.for_call > result.for_answer + @latency + @airtime(call_size)

  for_answer = @exchange(call_size, answer_size, ppm)
  for_call = padded(for_answer + @latency + @airtime(call_size), ppm)
  for_radio = padded(@latency, ppm)
  Waits {
    for_answer,
    for_batch: @exchange(answer_size, max_frame_size, ppm),
    for_receipt: @exchange(max_frame_size, receipt_size, ppm),
    for_call,
    for_quiet: for_radio + for_call,
    for_radio,
  }
}

fn Radio.exchange(self, sent: FrameSize, reply: FrameSize, ppm: Ppm) -> Wait {
  claim result <= 2m

  // The frame may start late and be heard late, and the wait to reply may end late.
  for_radio = padded(@latency, ppm)
  padded(@airtime(sent) + for_radio + @airtime(reply) + @latency * 3, ppm)
}

// Two clocks each round to a microsecond.
internal const rounding = 2us

// Lengthens a wait so that it's long enough by the other station's clock too.
fn padded(span: Span, ppm: Ppm) -> Duration { span + slip(span, ppm) + rounding }
