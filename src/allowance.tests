test "a try is repaid after those before it, at the rate of the allowance" {
  expect charge(100h, 90h, 90h + 4s, 20m) == 100h + 288s
  expect charge(100h, 90h, 90h + 4500ms, 1s) == 100h + 108h
  expect charge(100h, 90h, 90h + 1us, 23h) == 100h + 2us
}

test "no more than a day's allowance is saved" { expect charge(0s, 90h - 20m, 90h, 20m) == 90h }

test "the longest try at the smallest allowance doesn't overflow" {
  expect charge(1h, 0s, 1h, 1s) == 1h + 24h * 3600
  expect charge(0s, 0s, 8_760_000h, 1s) > 8_760_000h
}
