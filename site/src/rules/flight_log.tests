import ./helpers { line_at, log_text, reading }
import ./parsing/parser { parse }

type Minutes = Int where 1 <= it <= 10

test "lines out of order are paired in order of time, and of ones that tie the first is kept" {
  log = parse("120,700,0,0\n60,400,0,0\n180,900,0,0\n0,0,0,0\n60,300,0,0")
  expect log.pairs.map(pair => (pair.from.line, pair.to.line)) == [(4, 2), (2, 1), (1, 3)]
}

test "a steady wind is measured truly, however many readings share each time" (
  per_minute: Minutes,
  minutes: Minutes,
  east: i8,
) {
  readings = List.filled_by(per_minute * (minutes + 1), at => {
    second = at * 60 / per_minute
    reading(at / per_minute * 60, second * 5, second * east, 0)
  })

  pairs = parse(log_text(readings)).pairs
  expect pairs.map(pair => pair.wind().east) == List.filled(minutes, Int(east) * 1000)
}

// So few places make many stuck fixes. An echo is a line with the time of the step before its own,
// or of its own.
type Hours = Int where 1 <= it <= 10
type Place = Int where 0 <= it <= 2
data Echo { is_of_step_before: Bool, place: Place }
data Step { hours: Hours, place: Place, echoes: List<Echo> }

test "a line with the time of an earlier one changes nothing that's measured" (steps: [Step]) {
  var text = "0:00:00,0,0,0\n1:00:00,50000,0,0\n", cleaned = copy text, hour = 1
  for step in steps {
    hour += step.hours
    line = line_at(hour % 24 * 60, step.place * 50_000)
    text += line
    cleaned += line
    for echo in step.echoes {
      echoed = if echo.is_of_step_before { hour - step.hours } else { hour }
      text += line_at(echoed % 24 * 60, echo.place * 50_000)

      // A blank line keeps the other lines' numbers the same.
      cleaned += "\n"
    }
  }

  (log, clean) = (parse(text), parse(cleaned))
  expect (log.readings, log.pairs) == (clean.readings, clean.pairs)
  expect (log.launch(), log.climb_rate()) == (clean.launch(), clean.climb_rate())
  expect log.stuck_count == clean.stuck_count
}

test "a lone wrong height is never measured, however far apart the readings are" (
  minutes: Minutes,
  errors: [i8],
) {
  // Every third height may be off, by enough to make both of its pairs faster than 30 m/s.
  gap = minutes * 60
  var readings = List.filled_by(errors.size * 3 + 2, at => reading(at * gap, at * gap * 5, 0, 0))
  for at, error in errors {
    readings[at * 3 + 2].height += (Int(error) + if error < 0 { -35 } else { 36 }) * gap * 1000
  }

  log = parse(log_text(readings))
  expect log.pairs.map(pair => pair.from.line) == List.filled_by(errors.size + 1, at => at * 3 + 1)
  expect log.climb_rate() == 5.0
}
