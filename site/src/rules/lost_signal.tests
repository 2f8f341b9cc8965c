import ./helpers { log_of }
import ./words

fn fall_after(rows: Str) -> List<Point>? {
  log = log_of(rows)
  unlogged_fall(log, Sky(log.pairs, 60))
}

const halfway_down = "0,0,0,0 / 2400,12000,24000,0 / 3000,10800,30000,0 / 3600,6000,36000,0"

test "it goes from the last reading to the ground, at the unrounded rate" {
  some([start, landing]) = fall_after(halfway_down) else panic("it has one layer")
  expect start == Point { east: 36_000.0, height: 6000.0 }

  // At 4.9 m/s, and not 4.940, it would be 46,348 m.
  expect (landing.east.round(), landing.north, landing.height) == (46_264.0, 0.0, 0.0)
}

test "it crosses just the parts of the layers that are between there and the ground" {
  // A drive goes up to 1,200 m. Then the wind is 10 m/s north up to 12 km, and 10 m/s east above.
  fall = fall_after(
    "0,1000,-20000,0 / 1000,1200,0,0 / 3160,12000,0,21600 / 5560,24000,24000,21600 / 5860,18000,27000,21600"
  ) else panic("the signal was lost")
  expect fall.map(corner => corner.height) == [18_000.0, 12_000.0, 1200.0]
  expect words.east_and_north(fall[2]) == "31.2 km east, 34.1 km north"
}

fn is_lost_after(row: Str) -> Bool { fall_after("{halfway_down} / {row}") is not none }

test is_lost_after {
  // The last pair has to fall at 1 m/s or more.
  "3660,5940,36600,0"     => true
  "3660,5940.001,36600,0" => false
  "3660,6100,36600,0"     => false

  // It has to end above the ground.
  "4600,0.001,46000,0"    => true
  "4600,0,46000,0"        => false
  "4600,-50,46000,0"      => false

  // It has to be usable, but a stuck fix or a shared time is in no pair.
  "3660,5700,99000,0"     => false
  "3660,6000,36000,0"     => true
  "3600,7000,99000,0"     => true
}

test "without a real fall rate no signal is lost, though the last pair is falling" {
  expect fall_after("0,0,0,0 / 2400,12000,24000,0 / {each("3000,10800", "2450,6000")},24500,0")
    is none
}
