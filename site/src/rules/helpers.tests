import ./track { Reading }

// A reading in seconds and meters.
pub fn reading(time: Int, height: Int, east: Int, north: Int) -> Reading {
  Reading { time: time * 1000, height: height * 1000, east: east * 1000, north: north * 1000 }
}
