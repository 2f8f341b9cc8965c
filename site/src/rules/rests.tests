import ./helpers { landing_of, layers_of, log_of, log_text, reading }
import ./lost_signal
import ./parsing/parser { parse }
import ./report
import ./sky { Sky }
import ./track { flaw_between }
import ./wind { Wind }

const eastward = Wind { east: 5000, north: 0 }

test "a wait with a flickering height doesn't weaken the wind far above" {
  wait = List.filled_by(1800, second => reading(second, second % 2, 0, 0))
  climb = List.filled_by(2401, second => reading(1800 + second, 5 * second, 5 * second, 0))
  log = parse(log_text(wait + climb))
  expect (log.pairs.size, log.readings.size - 1) == (2396, 4200)
  expect layers_of(log) == [(20, 12_000, eastward)]
  expect log.climb_rate() == 5.0 and landing_of(log) == "20.6 km east, 0 m north"

  without_wait = parse(log_text(climb))
  expect (without_wait.pairs.size, landing_of(without_wait)) == (2400, "20.7 km east, 0 m north")
}

test "an hour on a hill is neither a wind nor a lost signal" {
  climb = List.filled_by(241, k => reading(10 * k, 50 * k, 50 * k, 0))
  fall = List.filled_by(115, k => reading(2400 + 10 * k, 12_000 - 100 * k, 12_000 + 50 * k, 0))
  hill = List.filled_by(361, k => reading(3540 + 10 * k, 600 + 8 * (k % 2), 17_700, 0))
  log = parse(log_text(climb + fall[1..] + hill[1..]))
  expect (log.pairs.size, log.readings.size - 1) == (354, 714)
  expect layers_of(log) == [(0, 12_000, eastward)]
  expect landing_of(log) == "20.7 km east, 0 m north"
  expect lost_signal.unlogged_fall(log, Sky(log.pairs, 60)) is none
}

test "a slow climb in calm air keeps all of its pairs" {
  expect parse(log_text(List.filled_by(601, second => reading(second, second, 0, 0)))).pairs.size
    == 600
}

// What the table says of each pair, if the log ends with a climb to 3,000 m.
fn statuses(rows: Str) -> Text {
  log = log_of("{rows} / 720,3000,6000,0")
  report.pair_rows(log.readings, Sky(log.pairs, 60)).map(row => copy row.status).join(", ")
}

test statuses {
  // Exactly 30 m is within, in a straight line, and exactly two minutes is long enough.
  "0,0,0,0 / 60,30,0,0 / 120,0,0,0"             => "Barely moving, Barely moving, Used"
  "0,0,0,0 / 60,31,0,0 / 120,0,0,0"             => "Used, Used, Used"
  "0,0,0,0 / 60,30,0,0 / 119,0,0,0"             => "Used, Used, Used"
  "0,0,0,0 / 60,20,-20,10 / 120,0,0,0"          => "Barely moving, Barely moving, Used"
  "0,0,0,0 / 60,20,-20,10.001 / 120,0,0,0"      => "Used, Used, Used"

  // A pair keeps any other reason that it has.
  "0,0,0,0 / 60,0,30,0 / 120,9,0,0"             => "No change in height, Barely moving, Used"
  "0,0,0,0 / 0.5,20,0,0 / 1,0,0,0 / 120,9,0,0"  => "Bad height, Bad height, Barely moving, Used"

  // A shared time is left out first, and so is a stuck fix, even one that would have ended a run.
  "0,0,0,0 / 60,30,0,0 / 60,99,0,0 / 120,0,0,0" => "Barely moving, Barely moving, Used"
  "0,0,0,0 / 20,25,0,0 / 120,25,0,0"            => "Used, Used"
  "0,0,0,0 / 20,25,0,0 / 60,25,0,0 / 120,0,0,0" => "Barely moving, Barely moving, Used"
}

test "a rest leaves no layer of its own" {
  expect layers_of(log_of("0,0,0,0 / 60,30,0,0 / 120,0,0,0 / 720,3000,6000,0"))
    == [(0, 3000, Wind { east: 10_000, north: 0 })]
}

// The gaps and places are such that runs often end just at two minutes, or stray just 30 m.
type Gap = Int where 1 <= it <= 6
type Offset = Int where 0 <= it <= 3
data Fix { gap: Gap, up: Offset, east: Offset, north: Offset }

test "the pairs that are used are the flawless ones that aren't in a rest" (fixes: [Fix]) {
  var logged: List<Reading> = [reading(-100, 500, 0, 0), reading(0, 0, 0, 0)], second = 0
  scale = each(5, 20)
  for fix in fixes {
    second += fix.gap * scale
    logged.push(reading(second, fix.up * 10, fix.east * 10, fix.north * 10))
  }

  log = parse(log_text(logged))
  var wanted = List.filled_by(log.readings.size - 1, at => {
    flaw_between(log.readings[at], log.readings[at + 1]) is none
  })

  for first, start in log.readings {
    last = log.readings.find_where(each => each.time - start.time >= 120_000) else continue
    is_resting = log.readings[first..last + 1].all(each => {
      offsets = [each.height - start.height, each.east - start.east, each.north - start.north]
      offsets.sum(offset => offset * offset) <= 30_000 * 30_000
    })

    if is_resting { wanted[first..last].fill(false) }
  }

  expect log.readings[1..].map(end => log.pairs.any(pair => pair.to == end)) == wanted
}

test "a rest doesn't change which fixes are stuck" {
  // The repeat is reached by a pair that's later found to be in a rest.
  log = log_of("0,0,0,0 / 10,20,0,0 / 20,20,0,0 / 120,5,0,0 / 720,3000,6000,0")
  expect (log.stuck_count, log.pairs.map(pair => pair.from.line)) == (1, [4])
}

test "finding the rests in the longest log is quick, however close its readings are" {
  set_time_limit(30s)

  // A spike every 100 s leaves no rest at all, and none leaves one long one.
  (gap, spike) = (each(2, 100, 1000), each(0, 40_000))
  readings = List.filled_by(150_000, at => {
    height = at % 2 * 1000 + if at * gap % 100_000 == 99_000 { spike } else { 0 }
    Reading { time: at * gap, height, east: 0, north: 0 }
  })

  expect pairs_at_rest(readings)[1..].all(is_resting => is_resting == (spike == 0))
}
