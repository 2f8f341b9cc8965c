import ./helpers { log_of, log_text, reading }
import ./pairing { flaws_in }
import ./parsing/parser { parse }

fn rate_in(rows: Str) -> F64? { log_of(rows).climb_rate() }

test "a reading on a tenth's edge is in it, and one a millimeter outside isn't" {
  expect rate_in("0,0,0,0 / 100,100,1000,0 / 300,900,3000,0 / 1000,1000,9000,0") == 4.0
  expect rate_in("0,0,0,0 / 100,100.001,1000,0 / 300,900,3000,0 / 1000,1000,9000,0") == 3.0
  expect rate_in("0,0,0,0 / 100,100,1000,0 / 300,899.999,3000,0 / 1000,1000,9000,0") == 1.0
}

test "of two equal tops, the first counts" {
  expect rate_in("0,0,0,0 / 200,1000,0,0 / 300,0,0,0 / 400,1000,0,0") == 5.0
}

test "a false start is left out, even one that reached the highest tenth" {
  expect rate_in("0,0,0,0 / 100,950,0,0 / 200,50,0,0 / 390,1000,0,0") == 5.0
}

test "the bottom needn't come first, and a lower landing isn't it" {
  expect rate_in("0,500,0,0 / 100,0,0,0 / 200,140,0,0 / 300,1000,0,0 / 400,-2000,0,0") == 5.0
}

test "a lone bad fix is neither the top nor the bottom" {
  bad = each(65_535, -65_535)
  expect rate_in("0,0,0,0 / 60,300,0,0 / 120,{bad},0,0 / 180,900,0,0 / 240,1200,0,0") == 5.0
}

test "a reading can only be the top once it's in a usable pair" {
  rows = "0,0,0,0 / 200,1000,0,0 / 250,20000,0,0"
  expect rate_in(rows) == 5.0
  expect rate_in("{rows} / 300,19000,0,0") is none

  sideways = "0,0,0,0 / 200,1000,0,0 / 250,2000,20000,0"
  expect rate_in(sideways) == 5.0
  expect rate_in("{sideways} / 300,1900,20000,0") == 8.0
}

test "there's no rate if nothing usable comes before the top, or if no time passes" {
  expect rate_in("0,0,0,0 / 1,1000,0,0 / 100,500,0,0") is none
  fixes = [(0, 0), (10, 50), (10, 950), (20, 1000)]
  expect rate_of(fixes.map(((second, height)) => reading(second, height, 0, 0))) is none
}

test "a jump between the two tenths is timed, though its own pair is set aside" {
  expect rate_in("0,0,0,0 / 10,50,0,0 / 55,950,20000,0 / 65,1000,20000,0") == 20.0
}

test "there's a rate up to exactly 30 m/s, and none over it" {
  expect rate_in("0,0,0,0 / 100,3000,0,0") == 30.0
  expect rate_in("0,0,0,0 / 100,3000.001,0,0") is none
  expect rate_in("0,0,0,0 / 10,50,0,0 / 11,950,0,0 / 21,1000,0,0") is none
}

// The rule as README.md words it, which takes each reading once.
fn plain_rate(readings: [Reading]) -> F64? {
  flaws = flaws_in(readings)
  var counted = List<Reading>()
  for at, each in readings {
    ends_a_pair = at > 0 and flaws[at - 1] is none
    starts_a_pair = at + 1 < readings.size and flaws[at] is none
    if ends_a_pair or starts_a_pair { counted.push(each) }
  }

  var top = 0
  for at, each in counted {
    if each.height > counted[top].height { top = at }
  }

  (low, high) = (try counted[..top].map(each => each.height).min(), counted[top].height)
  var from = top
  while 10 * counted[from].height > 9 * low + high { from -= 1 }
  var to = from
  while 10 * counted[to].height < low + 9 * high { to += 1 }
  if counted[from].time == counted[to].time { return none }
  rate = F64(counted[to].height - counted[from].height) / F64(counted[to].time - counted[from].time)
  if rate > 30.0 { none } else { rate }
}

// So few heights and gaps make many ties, jumps and readings on a tenth's edge. The longer gaps
// make climbs that are slow enough to have a rate.
type Level = Int where 0 <= it <= 10
type Gap = Int where 0 <= it <= 5
data Fix { seconds_later: Gap, hundreds: Level }

test "a log's rate is the one that the rule gives when it's followed plainly" (fixes: [Fix]) {
  scale = each(1, 10)
  var readings: List<Reading> = [reading(0, 500, 0, 0), reading(10, 400, 0, 0)], second = 10
  for fix in fixes {
    second += fix.seconds_later * scale
    readings.push(reading(second, fix.hundreds * 100, 0, 0))
  }

  log = parse(log_text(readings))
  expect log.climb_rate() == plain_rate(log.readings)
}

// How far a logged height is from the true one, in meters.
type Jitter = Int where -10 <= it <= 10
type Rate = Int where 1 <= it <= 10

test "a steady climb's rate is found through a wait, jitter, a float and the way home" (
  rate: Rate,
  wait: [Jitter],
  jitters: [Jitter],
  float: [Jitter],
  way_home: [u8],
) {
  climb = List.filled_by(1001, second => {
    second * rate + if jitters.is_empty() { 0 } else { jitters[second % jitters.size] }
  })

  heights = wait.map(off => Int(off))
    + climb
    + float.map(off => 1000 * rate + off)
    + way_home.map(hill => Int(hill))
  readings = List.filled_by(heights.size, second => reading(second, heights[second], second, 0))
  found = parse(log_text(readings)).climb_rate() else panic("it climbed")

  // Jitter can add or take 20 m, over a stretch of more than 700 s.
  expect found.is_near(F64(rate), 20.0 / 700.0)
}

data Move { seconds_later: u8, height: u8, east: u8 }

test "nothing after the top, and no higher, changes the climb rate" (
  way_up: [Move],
  later: [Move],
) {
  var readings = List<Reading>(), second = 0
  for fix in way_up {
    second += fix.seconds_later
    readings.push(reading(second, fix.height, fix.east, 0))
  }

  second += 20
  readings += [reading(second - 10, 250, 0, 0), reading(second, 300, 0, 0)]
  at_the_top = parse(log_text(readings)).climb_rate()
  for fix in later {
    second += fix.seconds_later
    readings.push(reading(second, 300 - Int(fix.height) * 2, fix.east, 0))
  }

  expect parse(log_text(readings)).climb_rate() == at_the_top
}

test "the launch and the climb rate leave out the wait on the ground, and the fall" {
  log = parse("0,50,0,0\n600,50,3,0\n700,450,90,0\n750,0,200,0")
  expect (log.launch().line, log.climb_rate()) == (2, 4.0)
}

test "a log of a fall has no climb rate, and its flock leaves from the launch site" {
  log = parse("0,900,500,0\n100,200,800,0")
  expect (log.launch(), log.climb_rate()) == (reading(0, 200, 0, 0), none)
}

test "the flock leaves from the climb's foot, or else from a fall's lowest height" {
  expect parse("0,500,0,0\n60,200,9,0\n120,800,9,0\n180,100,9,0\n240,400,9,0").launch().line == 2
  expect parse("0,900,500,0\n100,600,800,0\n200,200,900,0").launch() == reading(0, 200, 0, 0)
}

fn launch_line(rows: Str) -> Int { log_of(rows).launch().line }

test launch_line {
  // The edge of the lowest tenth is in it, and a millimeter higher isn't.
  "0,0,50,0 / 100,100,0,0 / 300,1000,0,0"                            => 2
  "0,0,50,0 / 100,100.001,0,0 / 300,1000,0,0"                        => 1

  // Distance is in a straight line over the ground, and a tie goes to the earliest.
  "0,90,30,-40 / 100,0,-50,0 / 300,1000,0,0"                         => 1
  "0,0,0,50.001 / 100,90,30,-40 / 300,1000,0,0"                      => 2
  "0,0,1e9,1e9 / 100,90,999999999.999,1e9 / 300,1000,1e9,1e9"        => 2

  // A bad height doesn't count, even at the launch site.
  "0,2000,9,0 / 30,2050,8,0 / 60,0,0,0 / 90,2300,0,0 / 200,3000,0,0" => 2
}

// A place on the road, in meters up and hundreds of meters from the launch site.
data Stop { height: u8, east: i8, north: i8 } where east != 0 or north != 0

test "the flock leaves from the launch site, whatever the drive there and home" (
  there: [Stop],
  pad: u8,
  home: [Stop],
) {
  places = there.map(stop => (Int(stop.height), Int(stop.east), Int(stop.north)))
    + [(Int(pad), 0, 0), (1500, 30, 0), (3000, 0, 0)]
    + home.map(stop => (Int(stop.height), Int(stop.east), Int(stop.north)))
    + [(0, 0, 0)]
  readings = List.filled_by(places.size, at => {
    (height, east, north) = places[at]
    reading(at * 300, height, east * 100, north * 100)
  })

  expect parse(log_text(readings)).launch().line == there.size + 1
}
