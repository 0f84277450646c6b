// The frames that stations send. Numbers are big-endian, and the radio adds its own checksum.
//
//   every frame   kind (1), to (2), from (2), and then
//   1: call       nothing
//   2: answer     period in µs (4), µs since the listening moment (4)
//   3: batch      sequence (1), more follows (1), a position, and 1 to 10 readings
//   4: receipt    sequence (1), urgent readings confirmed (1), routine ones confirmed (1)
//   5: answer     as 2, but the caller's last batch had an epoch of 1
//   a position    epoch (1), number of the first urgent reading (1), and of the first routine (1)
//   a reading     station (2), sensor (1), is urgent (1), taken at (4), value (4)
//
// An answer's epoch is in its kind, since one more byte would lengthen every listening time.

import ./position { Position }
import ./reading { Address, Batch, Portion, Reading, max_batch }
import ./rhythm { Period }

pub const call_size = 5
pub const answer_size = 13
pub const receipt_size = 8
const batch_header_size = 10
const reading_size = 12
pub const max_frame_size = batch_header_size + max_batch * reading_size

pub data Answer { period: Period, since_wake: Duration, last_epoch: Bool = false }
  where 0s <= since_wake < period

pub data Delivery { sequence: u8, has_more: Bool, start: Position, batch: Batch }
  where batch.size > 0

// It confirms the oldest of each kind in the batch, and refuses the rest.
pub data Receipt { sequence: u8, confirmed: Portion }
  where confirmed.urgent <= max_batch and confirmed.routine <= max_batch

pub type Body = call | answer(Answer) | batch(Delivery) | receipt(Receipt)
pub data Message { to: Address, from: Address, body: Body }

pub type Frame { buffer: [u8; max_frame_size], pub readonly size: Size }
  where size <= max_frame_size

// What to give the radio.
pub fn Frame.bytes(self) -> [u8] { @buffer[..@size] }

pub fn encode(message: Message) -> Frame {
  claim spells(result.bytes(), message)

  var buffer = [u8(0); max_frame_size]
  buffer.store_be16(1, message.to)
  buffer.store_be16(3, message.from)
  size = match message.body {
    :call => {
      buffer[0] = 1
      call_size
    }
    :answer(answer) => {
      buffer[0] = if answer.last_epoch { 5 } else { 2 }
      buffer.store_be32(5, u32(answer.period.micros()))
      buffer.store_be32(9, u32(answer.since_wake.micros()))
      answer_size
    }
    :batch(delivery) => {
      buffer[0] = 3
      buffer[5] = delivery.sequence
      buffer[6] = u8(Int(delivery.has_more))
      buffer[7] = u8(Int(delivery.start.epoch))
      buffer[8] = delivery.start.urgent
      buffer[9] = delivery.start.routine
      spec header = buffer[..batch_header_size]
      for index, reading in delivery.batch.readings() {
        invariant buffer[..batch_header_size] == header
        invariant every i in 0..index {
          spells_reading(buffer, 10 + 12 * i, delivery.batch.readings()[i])
        }

        at = batch_header_size + index * reading_size
        encode_reading(edit buffer[at..at + reading_size], reading)
      }

      batch_header_size + delivery.batch.size * reading_size
    }
    :receipt(receipt) => {
      buffer[0] = 4
      buffer[5] = receipt.sequence
      buffer[6] = u8(receipt.confirmed.urgent)
      buffer[7] = u8(receipt.confirmed.routine)
      receipt_size
    }
  }

  Frame { buffer, size }
}

fn encode_reading(edit bytes: [u8], reading: Reading) {
  require bytes.size == reading_size

  claim spells_reading(bytes, 0, reading)

  bytes.store_be16(0, reading.station)
  bytes[2] = reading.sensor
  bytes[3] = u8(Int(reading.is_urgent))
  bytes.store_be32(4, reading.taken_at)
  bytes.store_be32(8, u32.wrap(reading.value))
}

// Returns none for anything that encode couldn't have written, such as another network's frame.
pub fn decode(bytes: [u8]) -> Message? {
  claim every message: Message { spells(bytes, message) == (result == message) }

  if bytes.size < call_size { return none }
  body: Body = match bytes[0] {
    1 if bytes.size == call_size => :call
    2 | 5 if bytes.size == answer_size => :answer(try decode_answer(bytes))
    3 => :batch(try decode_delivery(bytes))
    4 if bytes.size == receipt_size => :receipt(try decode_receipt(bytes))
    else => return none
  }

  Message { to: bytes.load_be16(1), from: bytes.load_be16(3), body }
}

fn decode_answer(bytes: [u8]) -> Answer? {
  period = try Period.of(Int(try bytes.be32(5)) * 1us)
  since_wake = Int(try bytes.be32(9)) * 1us
  if since_wake < period { Answer { period, since_wake, last_epoch: bytes[0] == 5 } } else { none }
}

fn decode_delivery(bytes: [u8]) -> Delivery? {
  count = (bytes.size - batch_header_size) / reading_size
  if not 1 <= count <= max_batch { return none }
  if bytes.size != batch_header_size + count * reading_size { return none }

  var batch = Batch.new()
  for index in 0..count {
    at = batch_header_size + index * reading_size
    batch.push(try decode_reading(bytes[at..at + reading_size]))
  }

  start = Position { epoch: try decode_flag(bytes[7]), urgent: bytes[8], routine: bytes[9] }
  Delivery { sequence: bytes[5], has_more: try decode_flag(bytes[6]), start, batch }
}

fn decode_receipt(bytes: [u8]) -> Receipt? {
  require bytes.size == receipt_size

  if max(bytes[6], bytes[7]) > max_batch { return none }
  Receipt { sequence: bytes[5], confirmed: Portion { urgent: bytes[6], routine: bytes[7] } }
}

fn decode_reading(bytes: [u8]) -> Reading? {
  require bytes.size == reading_size

  Reading {
    station: bytes.load_be16(0),
    sensor: bytes[2],
    is_urgent: try decode_flag(bytes[3]),
    taken_at: bytes.load_be32(4),
    value: i32.wrap(bytes.load_be32(8)),
  }
}

fn decode_flag(byte: u8) -> Bool? {
  if byte <= 1 { byte == 1 } else { none }
}

pub proof fn a_frame_reads_back(message: Message) {
  claim decode(encode(message).bytes()) == message
}

// The layout at the top of this file, for proofs.
spec fn spells(bytes: [u8], message: Message) -> Bool {
  bytes.size >= 5
    and bytes.be16(1) == message.to
    and bytes.be16(3) == message.from
    and match message.body {
      :call => bytes[0] == 1 and bytes.size == 5
      :answer(answer) => spells_answer(bytes, answer)
      :batch(delivery) => bytes[0] == 3 and spells_delivery(bytes, delivery)
      :receipt(receipt) => bytes[0] == 4 and spells_receipt(bytes, receipt)
    }
}

spec fn spells_answer(bytes: [u8], answer: Answer) -> Bool {
  bytes.size == 13
    and bytes[0] == (if answer.last_epoch { 5 } else { 2 })
    and bytes.load_be32(5) == answer.period.micros()
    and bytes.load_be32(9) == answer.since_wake.micros()
}

spec fn spells_delivery(bytes: [u8], delivery: Delivery) -> Bool {
  bytes.size == 10 + 12 * delivery.batch.size
    and bytes[5] == delivery.sequence
    and bytes[6] == Int(delivery.has_more)
    and bytes[7] == Int(delivery.start.epoch)
    and bytes[8] == delivery.start.urgent
    and bytes[9] == delivery.start.routine
    and every i, reading in delivery.batch.readings() {
      spells_reading(bytes, 10 + 12 * i, reading)
    }
}

spec fn spells_receipt(bytes: [u8], receipt: Receipt) -> Bool {
  bytes.size == 8
    and bytes[5] == receipt.sequence
    and bytes[6] == receipt.confirmed.urgent
    and bytes[7] == receipt.confirmed.routine
}

spec fn spells_reading(bytes: [u8], at: Int, reading: Reading) -> Bool {
  0 <= at <= bytes.size - 12
    and bytes.load_be16(at) == reading.station
    and bytes[at + 2] == reading.sensor
    and bytes[at + 3] == Int(reading.is_urgent)
    and bytes.load_be32(at + 4) == reading.taken_at
    and bytes.load_be32(at + 8) == u32.wrap(reading.value)
}
