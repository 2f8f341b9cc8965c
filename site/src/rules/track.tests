import ./helpers { reading }
import ./pairing { usable_pairs }

test "a pair measures the drift between its readings, going up or down" {
  pairs = usable_pairs([reading(0, 100, 0, 0), reading(60, 400, 120, -60), reading(70, 300, 90, 0)])
  expect pairs.map(pair => pair.wind())
    == [Wind { east: 2000, north: -1000 }, Wind { east: -3000, north: 6000 }]
  expect pairs.map(pair => pair.middle()) == [250_000, 350_000]
}

test "each flaw is told apart" {
  start = reading(10, 100, 0, 0)
  expect flaw_between(start, reading(10, 150, 5, 5)) == Flaw.no_time
  expect flaw_between(start, reading(20, 150, 2000, 0)) == Flaw.jump
  expect flaw_between(start, reading(20, 2101, 0, 0)) == Flaw.jump
  expect flaw_between(start, reading(20, 102, 1, 1)) == Flaw.resting
  expect flaw_between(start, reading(20, 100, 50, 0)) == Flaw.level
}

test "the slowest and the fastest speeds are still usable" {
  expect flaw_between(reading(10, 100, 0, 0), reading(20, each(103, 2100), 0, 0)) is none
}

test "a pair exactly on a limit is usable in any direction, and a millimeter beyond it isn't" {
  // The last number is the length of the arrow that the first three make.
  (east, north, up, length) = each((1, 2, 2, 3), (2, -3, 6, 7), (-4, 4, 7, 9), (-8, -9, 12, 17))
  start = reading(0, 0, 0, 0)
  for scale in 1..=100 {
    slow = reading(length * scale * 10, up * scale * 3, east * scale * 3, north * scale * 3)
    fast = reading(length * scale, up * scale * 200, east * scale * 200, north * scale * 200)
    expect flaw_between(start, slow) is none
    expect flaw_between(start, fast) is none
    expect flaw_between(start, Reading { ..slow, height: slow.height - 1 }) == Flaw.resting
    expect flaw_between(start, Reading { ..fast, height: fast.height + 1 }) == Flaw.jump
  }
}
