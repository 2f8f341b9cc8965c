import ../helpers { landing_of, layers_of, line_at, log_of, log_text }
import ../wind { Wind }
import ./parser { parse }
import ./texts { two_readings, usual_headings }

test "clock times and dates may pass midnight, in either order" {
  (start, end) = each(("23:59:00", "0:00:30"), ("2026-12-31T23:59:00Z", "2027-01-01T00:00:30Z"))
  rows = each("{start},0,0,0\n{end},450,90,0", "{end},450,90,0\n{start},0,0,0")
  pairs = parse("time (UTC),height,east,north\n{rows}").pairs
  expect pairs.map(pair => (pair.duration(), pair.east())) == [(90_000, 90_000)]
}

test "a clock that drops to zero around noon doesn't put the afternoon on the day before" {
  log = parse("11:58:00,0,0,0\n11:59:00,300,600,0\n00:00:00,0,0,0\n12:01:00,900,1800,0")
  expect log.pairs.map(pair => (pair.from.line, pair.to.line)) == [(1, 2), (2, 4)]
}

test "a time of over 24 hours is taken as it's written" {
  log = parse("0:00:00,0,0,0\n1:00:00,9000,9000,0\n26:00:00,9100,600000,0")
  expect log.pairs.map(pair => pair.duration() / 3_600_000) == [1, 25]
}

type MinuteOfDay = Int where 0 <= it < 1440
type Minutes = Int where 1 <= it <= 10

test "whatever a clock says while it's wrong, the other lines keep their times" (
  start: MinuteOfDay,
  outage: Minutes,
  wrong_lines: Minutes,
) {
  // Every hour is tried, and every minute around the other side of the clock.
  for offset in List.filled_by(24, hour => hour * 60) + List.filled_by(20, at => 715 + at) {
    minutes = [start, start + 1, start + 1 + outage, start + 2 + outage]
    lines = minutes.map(minute => line_at(minute % 1440, minute * 300))
    wrong = line_at((start + offset) % 1440, -1).repeat(wrong_lines)
    log = parse(lines[..2].join("") + wrong + lines[2..].join(""))
    expect log.readings.filter(each => each.height >= 0).map(each => each.time / 60_000) == minutes
  }
}

test "a garbled hour moves no other line" {
  log = parse("14:00:00,0,0,0\n{each(24..100)}:01:00,300,0,0\n14:02:00,600,0,0\n14:03:00,900,0,0")
  expect log.readings[..3].map(each => each.time / 60_000) == [840, 842, 843]
}

test "a tracker that sleeps for half of each day keeps its days apart" {
  minutes = [0, 1, 2].flat_map(day => List.filled_by(26, at => day * 1440 + 375 + at * 30))
  log = parse(minutes.map(minute => line_at(minute % 1440, minute * 300)).join(""))
  expect log.readings.map(each => each.time / 60_000) == minutes
}

test "hours that count on past a day are kept, after any gap" (gaps: [u16]) {
  var minutes: List<Int> = [0, 1]
  for gap in gaps {
    minutes.push(max(minutes[minutes.size - 1], 1439) + 1 + gap % 2000)
  }

  log = parse(minutes.map(minute => line_at(minute, minute * 300)).join(""))
  expect log.readings.map(each => each.time / 60_000) == minutes
}

test "a line that repeats a clock time doesn't put the next one on the wrong day" {
  log = parse("8:00:00,0,0,0\n16:00:00,9000,0,0\n8:00:00,0,0,0\n23:00:00,18000,0,0")
  expect log.readings.map(each => each.time / 3_600_000) == [8, 16, 23]
}

test "a time before the launch keeps its minus sign" {
  log = log_of(
    "{usual_headings} / -0:30:00,0,0,0 / 0:00:00,0,0,0 / 0:10:00,3000,6000,0 / 0:20:00,6000,12000,0"
  )
  expect layers_of(log) == [(0, 6000, Wind { east: 10_000, north: 0 })]
  expect log.fall_rate() is none and landing_of(log) == "22.1 km east, 0 m north"
}

test "a countdown pushes out no reading from after the launch" {
  wait = "-1:30:00,0,0,0 / -0:02:00,0,0,0 / -0:01:00,0,0,0"
  log = log_of("{usual_headings} / {wait} / 0:00:00,0,0,0 / 0:01:00,300,600,0 / 0:02:00,600,1200,0")
  expect log.readings.map(each => each.time / 1000) == [-5400, -120, -60, 0, 60, 120]
  expect log.skipped.is_empty() and landing_of(log) == "2.4 km east, 0 m north"
}

// Later times could be past midnight, and have tests of their own.
type FromLaunch = Int where -100 * 3_600_000 <= it <= 11 * 3_600_000

fn as_seconds(time: Int) -> Text { "{time.abs() / 1000}.{(time.abs() % 1000).zero_pad(3)}" }

fn as_clock(time: Int) -> Text {
  minutes = time.abs() / 60_000
  "{minutes / 60}:{(minutes % 60).zero_pad(2)}:{as_seconds(time % 60_000).pad_start(6, '0')}"
}

test "a time from the launch is read as it's written, in any form and after any other" (
  times: [(FromLaunch, Bool)],
  writes_plus: Bool,
) {
  var text = "", written = List<Int>()
  for (time, is_clock) in times + [(0, true), (60_000, true)] {
    sign = if time < 0 { "-" } else if writes_plus { "+" } else { "" }
    text += "{sign}{if is_clock { as_clock(time) } else { as_seconds(time) }},{time},0,0\n"
    if not written.has(time) { written.push(time) }
  }

  log = parse("time,height (cm),east,north\n{text}")
  expect log.readings.map(each => (Int(each.time), each.height / 10))
    == written.sorted().map(time => (time, time))
  expect log.skipped.is_empty()
}

test "a minus sign anywhere else in a time isn't dropped" {
  time = each("--0:00:30", "-+0:00:30", "+-0:00:30", "0:-00:30", "0:01:-00", "-0:-00:30")
  expect parse("{log_text(two_readings)}\n{time},150,0,0").skipped.map(each => each.line) == [3]
}
