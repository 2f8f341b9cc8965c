// The launch is at 1,200 m, and the highest reading at 24,000 m.
fn verdict_on(entry: Str) -> Verdict { judge(entry, 1_200_000, 24_000_000) }

test "a height may have a comma, and spaces around it" {
  expect verdict_on(each("18000", "18,000", " 18,000 ", "018000")) == :usable(18_000_000)
}

test "an empty entry chooses no height" { expect verdict_on(each("", "  ")) == :usable(none) }

test "anything but whole meters is refused" {
  entry = each("high", "6000.5", "18.000", "6e3", "18 km", "18 000", "-", "--6000", "６０００")
  expect verdict_on(entry) == :refused(:not_whole_meters)
}

test "a comma that doesn't part the thousands is refused, since it may be a decimal mark" {
  entry = each("6000,5", "60,00", "6000,500", "0,500", "6,0000", ",600", "6000,", "6,,000", ",")
  expect verdict_on(entry) == :refused(:not_whole_meters)
}

test "a height has to be above the launch, and may be that of the highest reading" {
  expect verdict_on(each("1200", "0", "-6000", "-{"9".repeat(30)}")) == :refused(:too_low)
  expect verdict_on("1201") == :usable(1_201_000) and verdict_on("24000") == :usable(24_000_000)
}

test "a height above the highest reading is refused, however long it is" {
  entry = each("24001", "1,000,000", "{Int.max_value()}", "9".repeat(30))
  expect verdict_on(entry) == :refused(:too_high)
}

test "any height is held against the log's to the millimeter, below height 0 too" (
  number: i32,
  below: i16,
  above: i16,
  has_commas: Bool,
) {
  height = Int(number / 4) * 1000
  entry = if has_commas { (height / 1000).with_commas() } else { "{height / 1000}" }
  expected: Verdict = if below <= 0 {
    :refused(:too_low)
  } else if above < 0 {
    :refused(:too_high)
  } else {
    :usable(height)
  }

  expect judge(entry, height - below, height + above) == expected
}
