test "time goes to the mode that the radio was in" {
  var meter = Meter.new(5s)
  meter.switch(9s, :listening)
  meter.switch(9s + 7ms, :sending)
  meter.switch(9s + 8ms + 1us, :sleeping)
  expect (meter.sleeping, meter.listening, meter.sending) == (4s, 7ms, 1001us)
  expect meter.elapsed() == 4s + 8001us
}

test "energy is each mode's time at its own current" {
  var meter = Meter.new(0s)
  meter.switch(1000h, :listening)
  meter.switch(1002h, :sending)
  meter.switch(1003h, :sleeping)

  // That's 1.5 mAh asleep, 12 listening and 25 sending.
  expect meter.milliamp_hours().to_fixed(6) == "38.500000"
  expect meter.joules().to_fixed(2) == "498.96"
  expect meter.milliamp_hours(Power { sending_microamps: 0 }).to_fixed(6) == "13.500000"
}
