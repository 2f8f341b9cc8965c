import ./flock { Plan }
import ./helpers { log_of, log_text, reading }
import ./parsing/parser { parse }
import ./report
import ./sky { Sky }
import ./wind { Tolerance, Wind }

// In meters a second.
type Speed = Int where -100 <= it <= 100

test "a steady wind is measured truly, wherever the fix sticks in flight" (
  losses: [Bool],
  up: Speed,
  east: Speed,
  north: Speed,
) {
  if up == 0 { return }
  var readings = List<Reading>(), fixed = 0
  for minute, is_lost in [false, false] + losses {
    if not is_lost { fixed = minute * 60 }
    readings.push(reading(minute * 60, fixed * up, fixed * east, fixed * north))
  }

  pairs = parse(log_text(readings)).pairs
  for pair in pairs {
    expect pair.wind() == Wind { east: east * 1000, north: north * 1000 }
  }

  expect pairs.sum(pair => pair.duration()) == fixed * 1000
}

fn lines_kept(rows: Str) -> List<Int> { log_of(rows).readings.map(each => each.line) }

test lines_kept {
  // It has to have risen or fallen at 1 m/s, however fast it drifted.
  "0,0,0,0 / 60,60,600,0 / 120,60,600,0"                                        => [1, 2]
  "0,60,0,0 / 60,0,600,0 / 120,0,600,0"                                         => [1, 2]
  "0,0,0,0 / 60,59.999,600,0 / 120,59.999,600,0"                                => [1, 2, 3]

  // A millimeter in any direction makes it another place.
  "0,0,0,0 / 60,300,0,0 / 120,300.001,0,0"                                      => [1, 2, 3]
  "0,0,0,0 / 60,300,0,0 / 120,300,0.001,0"                                      => [1, 2, 3]
  "0,0,0,0 / 60,300,0,0 / 120,300,0,0.001"                                      => [1, 2, 3]

  // A bad fix wasn't reached by a usable pair.
  "0,0,0,0 / 60,300,0,0 / 120,65535,0,0 / 180,65535,0,0"                        => [1, 2, 3, 4]

  // A line that's written twice counts once, and hides no stuck fix after it.
  "0,0,0,0 / 60,300,0,0 / 60,300,0,0 / 120,300,0,0 / 120,300,0,0 / 180,900,0,0" => [1, 2, 6]

  // Shared times go first, so a stuck fix isn't replaced by a later line with its time.
  "0,0,0,0 / 60,300,0,0 / 120,300,0,0 / 120,600,0,0 / 180,900,0,0"              => [1, 2, 5]

  // The pair that spans one gap decides on the next. Here it's usable, and then it's too slow.
  "0,0,0,0 / 60,300,0,0 / 119,300,0,0 / 120,600,0,0 / 180,600,0,0"              => [1, 2, 4]
  "0,0,0,0 / 60,300,0,0 / 119,300,0,0 / 120,330,0,0 / 180,330,0,0"              => [1, 2, 4, 5]

  // It's the order of the times that counts, and not of the lines.
  "120,300,0,0 / 180,900,0,0 / 60,300,0,0 / 0,0,0,0"                            => [4, 3, 2]
}

test "a bad height that sticks is judged once its repeats are left out" {
  log = parse("0,0,0,0\n60,300,0,0\n120,9999,0,0\n180,9999,0,0\n240,1200,0,0\n300,1500,0,0")
  expect log.stuck_count == 1
  expect log.pairs.map(pair => (pair.from.line, pair.to.line)) == [(1, 2), (5, 6)]
}

test "a night of repeats still carries the clock over to the next day" {
  log = parse("13:00:00,900,0,0\n13:03:00,0,0,0\n23:00:00,0,0,0\n9:00:00,0,0,0\n9:01:00,5,60,0")
  expect log.readings.map(each => each.line) == [1, 2, 5]
}

// The balloon flies for a minute, and the tracker then sends that position again each second.
data Stretch { up: Speed, east: Speed, north: Speed, repeats: Repeats, is_written_twice: Bool }
type Repeats = Int where 0 <= it <= 3

test "a log gives the same layers, flock and climb rate with its stuck lines deleted" (
  stretches: [Stretch],
  tolerance: Tolerance,
) {
  var logged: List<Reading> = [reading(-60, -300, 0, 0), reading(0, 0, 0, 0)], cleaned = copy logged
  var time = 0, height = 0, east = 0, north = 0
  for stretch in stretches {
    // The odd meter keeps a stretch with no speed from being one more repeat.
    (time, height) = (time + 60, height + stretch.up * 60)
    (east, north) = (east + stretch.east * 60 + 1, north + stretch.north * 60)
    fixes =
      List.filled(if stretch.is_written_twice { 2 } else { 1 }, reading(time, height, east, north))
    repeats = List.filled_by(stretch.repeats, at => reading(time + 1 + at, height, east, north))
    logged += fixes + repeats
    cleaned += if stretch.up == 0 { fixes + repeats } else { fixes }
  }

  (log, clean) = (parse(log_text(logged)), parse(log_text(cleaned)))
  expect (log.stuck_count, clean.stuck_count) == (logged.size - cleaned.size, 0)
  expect log.climb_rate() == clean.climb_rate()

  (sky, clean_sky) = (Sky(log.pairs, tolerance), Sky(clean.pairs, tolerance))
  plan = Plan { climb_rate: 50 }
  expect report.layer_rows(sky) == report.layer_rows(clean_sky)
  expect flock.release(sky, log.launch(), plan) == flock.release(clean_sky, clean.launch(), plan)
}
