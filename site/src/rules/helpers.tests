import ./track { Reading }

// A reading in seconds and meters.
pub fn reading(time: Int, height: Int, east: Int, north: Int) -> Reading {
  Reading { time: time * 1000, height: height * 1000, east: east * 1000, north: north * 1000 }
}

// A climb at 5 m/s through these eastward winds, in meters a second. Each is 500 m deep.
pub fn climb_through(winds: [Int]) -> List<Reading> {
  List.filled_by(winds.size + 1, at => reading(at * 100, at * 500, winds[..at].sum() * 100, 0))
}

// The readings as a log, in whole seconds and meters.
pub fn log_text(readings: [Reading]) -> Text {
  lines = readings.map(each => {
    [each.time, each.height, each.east, each.north].map(part => "{part / 1000}").join(",")
  })

  lines.join("\n")
}
