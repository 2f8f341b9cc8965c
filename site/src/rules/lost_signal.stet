// Trackers often lose their signal on the way down. This carries the real balloon on from there.
import random
import ./descent
import ./flight_log { FlightLog }
import ./legs { legs_between }
import ./path { Point, point_of }
import ./sky { Sky }

// In meters a second. Any slower, and the tracker may already have landed.
pub const slowest_last_pair = 1

// The path from the last reading to the ground, or none if the signal wasn't lost.
pub fn rest_of_fall(log: FlightLog, sky: Sky) -> List<Point>? {
  rate = try log.fall_rate()
  (last, ground) = (log.pairs[log.pairs.size - 1], log.launch().height)
  is_falling = last.from.height - last.to.height >= slowest_last_pair * last.duration()
  if not (log.readings.last() == last.to and is_falling and last.to.height > ground) { return none }

  // Without gusts, no luck is drawn.
  var luck = random.new(0)
  legs = legs_between(sky, ground, last.to.height)
  descent.fall(point_of(last.to), legs, rate * 1000.0, false, edit luck)
}
