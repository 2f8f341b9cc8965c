import ./helpers { log_of }

fn rate_in(rows: Str) -> F64? { log_of(rows).fall_rate() }

// These skies are below height 0, where the fall rate is just the speed.
test "the fall is timed between the readings that its rule gives" {
  // A reading on a tenth's edge is in it, and one a millimeter outside isn't.
  expect rate_in("0,0,0,0 / 100,-100,0,0 / 300,-900,0,0 / 550,-1000,0,0") == 4.0
  expect rate_in("0,0,0,0 / 100,-100.001,0,0 / 300,-900,0,0 / 550,-1000,0,0") == 3.0
  expect rate_in("0,0,0,0 / 100,-100,0,0 / 300,-899.999,0,0 / 550,-1000,0,0") == 2.0

  // Only the last fall from the highest tenth counts, even if an earlier one began higher.
  expect rate_in("0,0,0,0 / 100,-1000,0,0 / 300,-50,0,0 / 400,-650,0,0") == 6.0
  expect rate_in("0,0,0,0 / 100,-1000,0,0 / 300,-100,0,0") is none

  // The lowest tenth is the sky's, and not the climb's.
  expect rate_in("0,-500,0,0 / 100,0,0,0 / 150,-500,0,0 / 350,-1000,0,0") == 4.0

  // A reading that's in no usable pair doesn't count.
  expect rate_in("0,-1000,0,0 / 200,0,0,0 / 300,-500,0,0 / 301,-1000,0,0") == 5.0

  // There's a rate from exactly 1 to exactly 30 m/s.
  expect rate_in("0,0,0,0 / 100,-100,0,0") == 1.0
  expect rate_in("0,0,0,0 / 100,-99.999,0,0") is none
  expect rate_in("0,0,0,0 / 100,-3000,0,0") == 30.0
  expect rate_in("0,0,0,0 / 100,-3000.001,0,0") is none
}

test "the limits are on the fall rate, and not on the speed in thin air" {
  expect rate_in("0,24000,0,0 / 200,12000,0,0")?.round_to(1) == 21.6
  expect rate_in("0,24000,0,0 / 6000,12000,0,0") is none
}
