test "the default bound grows away from room temperature" {
  expect Drift {}.at(25) == 60
  expect Drift {}.at(0) == 75
  expect Drift {}.at(-40) == 162
  expect Drift {}.at(50) == 75
}

test slip {
  1s, 60  => 60us
  1h, 100 => 360ms
  1ms, 1  => 1us
  1h, 0   => 0s
}

// How fast a crystal runs, where 1 is perfect.
fn rate(error_ppm: F64, curve_ppm: F64, celsius: Int) -> F64 {
  1.0 + (error_ppm - curve_ppm * F64((celsius - 25) * (celsius - 25))) / 1e6
}

test "the default bound covers the crystals that it says it does" {
  for celsius in -60..=60 {
    for difference in -10..=10 {
      for (error, our_curve, their_curve) in [(20.0, 0.028, 0.040), (-20.0, 0.040, 0.028)] {
        ratio = rate(error, our_curve, celsius) / rate(-error, their_curve, celsius + difference)
        expect (ratio - 1.0).abs() * 1e6 <= F64(Drift {}.at(i8(celsius)))
      }
    }
  }
}
