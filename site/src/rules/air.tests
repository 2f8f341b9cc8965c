test "at 5 m/s, each 12 km takes twice as long as the 12 km above it" {
  expect (fall_depth(12_000.0, 24_000.0) / 5.0).round_to(1) == 865.6
  expect (fall_depth(0.0, 12_000.0) / 5.0).round_to(1) == 1731.2
}

test "below height 0 a fall gets no slower" {
  expect fall_depth(-400.0, -100.0) == 300.0
  expect height_after(-100.0, 300.0) == -400.0
}

test "a fall takes as long as it does when it's timed a meter at a time" (low: i16, depth: u16) {
  var plain = 0.0
  for step in 0..Int(depth) {
    middle = F64(low) + F64(step) + 0.5
    plain += if middle < 0.0 { 1.0 } else { 1.0 / 2.0.pow(middle / 12_000.0) }
  }

  expect fall_depth(F64(low), F64(low) + F64(depth)).is_near(plain, 0.001)
}

test "a fall is at each height just when it has had the time to get there" (low: i16, depth: u16) {
  high = F64(low) + F64(depth)
  expect height_after(high, fall_depth(F64(low), high)).is_near(F64(low), 1e-6)
}
