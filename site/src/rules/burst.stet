// The height that the flock bursts at.
import ./track { Millimeters }

// A height that was chosen for one log may not fit the next. The flock then bursts at the highest
// reading, as it does when none is chosen.
pub fn top_for(chosen: Millimeters?, ground: Millimeters, ceiling: Millimeters) -> Millimeters {
  if chosen is some(height) and ground < height <= ceiling { height } else { ceiling }
}
