import ./flight_log { parse }
import ./helpers { log_text, reading }
import ./wind { Wind }

// In meters a second.
type Speed = Int where -100 <= it <= 100

test "a steady wind is measured truly, wherever the fix sticks in flight" (
  losses: [Bool],
  up: Speed,
  east: Speed,
  north: Speed,
) {
  if up == 0 { return }
  var readings = List<Reading>(), fixed = 0
  for minute, is_lost in [false, false] + losses {
    if not is_lost { fixed = minute * 60 }
    readings.push(reading(minute * 60, fixed * up, fixed * east, fixed * north))
  }

  pairs = parse(log_text(readings)).pairs
  for pair in pairs {
    expect pair.wind() == Wind { east: east * 1000, north: north * 1000 }
  }

  expect pairs.sum(pair => pair.duration()) == fixed * 1000
}
