// What the tests of reading a log's text share.
import ../helpers { reading }
import ../track { Reading }
import ./parser { parse }

pub const usual_headings = "time,height,east,north"

// The flight that most of the tests write, each in its own way.
pub const two_readings = [reading(0, 0, 0, 0), reading(90, 1524, 500, -250)]

pub fn readings_in(text: Str) -> List<Reading> {
  parse(text).readings.map(each => Reading { ..each, line: 0 })
}

// The readings, or else why there are none.
pub fn outcome_of(text: Str) -> (List<Reading>, Text) {
  readings = readings_in(text) catch problem { return ([], problem.message()) }
  (readings, "")
}
