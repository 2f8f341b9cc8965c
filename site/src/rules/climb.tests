import ./flight_log { parse }

fn rate_in(rows: Str) -> F64? { parse(rows.replace(" / ", "\n")).climb_rate() }

test "a reading on a tenth's edge is in it, and one a millimeter outside isn't" {
  expect rate_in("0,0,0,0 / 100,100,1000,0 / 300,900,3000,0 / 1000,1000,9000,0") == 4.0
  expect rate_in("0,0,0,0 / 100,100.001,1000,0 / 300,900,3000,0 / 1000,1000,9000,0") == 3.0
  expect rate_in("0,0,0,0 / 100,100,1000,0 / 300,899.999,3000,0 / 1000,1000,9000,0") == 1.0
}

test "of two equal tops, the first counts" {
  expect rate_in("0,0,0,0 / 200,1000,0,0 / 300,0,0,0 / 400,1000,0,0") == 5.0
}

test "a false start is left out, even one that reached the highest tenth" {
  expect rate_in("0,0,0,0 / 100,950,0,0 / 200,50,0,0 / 390,1000,0,0") == 5.0
}

test "the bottom needn't come first, and a lower landing isn't it" {
  expect rate_in("0,500,0,0 / 100,0,0,0 / 200,140,0,0 / 300,1000,0,0 / 400,-2000,0,0") == 5.0
}

test "a lone bad fix is neither the top nor the bottom" {
  bad = each(65_535, -65_535)
  expect rate_in("0,0,0,0 / 60,300,0,0 / 120,{bad},0,0 / 180,900,0,0 / 240,1200,0,0") == 5.0
}

test "a reading can only be the top once it's in a usable pair" {
  rows = "0,0,0,0 / 200,1000,0,0 / 250,20000,0,0"
  expect rate_in(rows) == 5.0
  expect rate_in("{rows} / 300,19000,0,0") == (20_000.0 - 1000.0) / 50.0
}

test "there's no rate if nothing usable comes before the top, or if no time passes" {
  expect rate_in("0,0,0,0 / 1,1000,0,0 / 100,500,0,0") is none
  expect rate_in("0,0,0,0 / 10,50,0,0 / 10,950,0,0 / 20,1000,0,0") is none
}
