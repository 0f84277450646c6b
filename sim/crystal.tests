const hour = 3_600_000_000

test "a clock loses time in the cold, and doesn't get it back" {
  var clock = StationClock.new(Crystal { error_ppm: 10, curve_ppb: 40 }, 0)
  clock.set_temperature(0, -25.0)
  expect (clock.reading(hour) - (1h - 324ms)).abs() <= 1us
  clock.set_temperature(hour, 25.0)
  expect (clock.reading(2 * hour) - (2h - 324ms + 36ms)).abs() <= 1us
}

test "an alarm goes off as soon as the clock gets there" (crystal: Crystal, celsius: i8, n: u32) {
  var clock = StationClock.new(crystal, -5)
  clock.set_temperature(0, F64(celsius))
  alarm = Int(n) * 1ms + 1ms
  expect clock.reading(clock.time_of(alarm) - 1) < alarm <= clock.reading(clock.time_of(alarm))
}
