import ./flight_log { FlightLog }
import ./flock { Flock, Plan }
import ./pairing { usable_pairs }
import ./parsing/parser { parse }
import ./sky { Sky }
import ./track { Reading }
import ./wind { Tolerance, Wind }
import ./words

// A reading in seconds and meters.
pub fn reading(time: Int, height: Int, east: Int, north: Int) -> Reading {
  Reading { time: time * 1000, height: height * 1000, east: east * 1000, north: north * 1000 }
}

// A climb at 5 m/s through these eastward winds, in meters a second. Each is 500 m deep.
pub fn climb_through(winds: [Int]) -> List<Reading> {
  List.filled_by(winds.size + 1, at => reading(at * 100, at * 500, winds[..at].sum() * 100, 0))
}

pub const calm_plan = Plan { climb_rate: 50, has_gusts: false }

pub fn flock_through(winds: [Int], plan: Plan, tolerance: Tolerance = 0) -> Flock {
  readings = climb_through(winds)
  flock.release(Sky(usable_pairs(readings), tolerance), readings[0], plan)
}

pub type Seconds = Int where 1 <= it <= 300

// Part of a generated climb. The winds are in meters a second.
pub data Stretch { seconds: Seconds, east: i8, north: i8 }

// The readings as a log, in whole seconds and meters.
pub fn log_text(readings: [Reading]) -> Text {
  lines = readings.map(each => {
    [each.time, each.height, each.east, each.north].map(part => "{part / 1000}").join(",")
  })

  lines.join("\n")
}

// Tests write a log on one line, with " / " between its rows.
pub fn as_lines(rows: Str) -> Text { rows.replace(" / ", "\n") }
pub fn log_of(rows: Str) -> FlightLog { parse(as_lines(rows)) }

// Each layer's bottom and top in meters, and its wind, at a tolerance of 6 m/s.
pub fn layers_of(log: FlightLog) -> List<(Int, Int, Wind)> {
  Sky(log.pairs, 60).layers.map(each => (each.bottom / 1000, each.top / 1000, each.wind))
}

// Where a typical balloon lands at that tolerance, if both its rates are 5 m/s.
pub fn landing_of(log: FlightLog) -> Text {
  flying = flock.release(Sky(log.pairs, 60), log.launch(), Plan { climb_rate: 50 })
  words.east_and_north(flying.typical.landing())
}

// A line whose time is on a clock, and whose place is over the launch site.
pub fn line_at(minute: Int, height: Int) -> Text {
  "{minute / 60}:{(minute % 60).zero_pad(2)}:00,{height},0,0\n"
}
