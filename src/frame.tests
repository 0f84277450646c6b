import codec

fn batch_of(readings: [Reading]) -> Batch {
  var batch = Batch.new()
  for reading in readings { batch.push(reading) }
  batch
}

fn on_air(body: Body) -> Text {
  codec.hex(encode(Message { to: 0x0102, from: 7, body }).bytes())
}

fn is_refused(hex: Str) -> Bool { decode(codec.from_hex(hex) else panic("not hex")) is none }

test "each kind of frame has the documented bytes" {
  reading = Reading { station: 9, sensor: 3, taken_at: 600, value: -2, is_urgent: true }
  start = Position { epoch: true, urgent: 0xcd, routine: 0xef }
  delivery = Delivery { sequence: 0xab, has_more: true, start, batch: batch_of([reading]) }
  expect on_air(:call) == "0101020007"
  answer = Answer { period: 4s, since_wake: 258us }
  expect on_air(:answer(answer)) == "0201020007003d090000000102"
  expect on_air(:answer(Answer { ..answer, last_epoch: true })) == "0501020007003d090000000102"
  expect on_air(:batch(delivery)) == "0301020007ab0101cdef0009030100000258fffffffe"
  receipt = Receipt { sequence: 0xab, confirmed: Portion { urgent: 2, routine: 8 } }
  expect on_air(:receipt(receipt)) == "0401020007ab0208"
}

test "calls, answers and receipts read back" (
  to: Address,
  from: Address,
  answer: Answer,
  receipt: Receipt,
) {
  message = Message { to, from, body: each(Body.call, :answer(answer), :receipt(receipt)) }
  expect decode(encode(message).bytes()) == message
}

test "a batch of any size reads back" (
  readings: [Reading; max_batch],
  sequence: u8,
  has_more: Bool,
  start: Position,
) {
  batch = batch_of(readings[..each(1..=max_batch)])
  message = Message { to: 1, from: 2, body: :batch(Delivery { sequence, has_more, start, batch }) }
  expect decode(encode(message).bytes()) == message
}

test "what's accepted is just what encode writes" (rest: List<u8>) {
  bytes = concat([[u8(each(0..=5))], rest])
  if decode(bytes) is some(message) { expect encode(message).bytes() == bytes }
}

test is_refused {
  ""                                       => true
  "01010200"                               => true
  "0101020007"                             => false
  "010102000700"                           => true
  "0501020007"                             => true
  "0401020007000a00"                       => false
  "040102000700000b"                       => true  // No batch has eleven readings.
  "0601020007"                             => true
  "02010200070000000000000000"             => true  // The period is zero.
  "0201020007003d0900003d0900"             => true  // It woke a whole period ago.
  "03010200070000000000"                   => true  // There are no readings.
  "03010200070002000000" + "00".repeat(12) => true
  "03010200070000020000" + "00".repeat(12) => true
  "03010200070000000000" + "00".repeat(13) => true
  "03010200070000000000" + "00".repeat(12 * max_batch) => false
  "03010200070000000000" + "00".repeat(12 * (max_batch + 1)) => true
}
