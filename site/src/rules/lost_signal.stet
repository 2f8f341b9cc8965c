// Trackers often lose their signal on the way down. This carries the real balloon on from there.
import ./descent
import ./drift { is_fallen, layers_between }
import ./flight_log { FlightLog }
import ./legs { Gusts, legs_between }
import ./pairing { is_usable }
import ./path { Drop, Point, comes_down, point_of }
import ./sky { Sky }

// In meters a second. Any slower, and the tracker may already have landed.
pub const slowest_last_pair = 1

// The path from the last reading to the ground, or none if the signal wasn't lost.
pub fn unlogged_fall(log: FlightLog, sky: Sky) -> List<Point>? {
  require every pair in log.pairs { sky.floor <= pair.low() and pair.high() <= sky.ceiling }
  claim (result is not none) == was_lost(log)

  // It goes just where the layers' own winds would take it, and is never below the ground.
  claim if result is some(fall)
      and log.fall_rate() is some(real)
      and log.readings.last() is some(end) {
    drop = Drop {
      from: point_of(end),
      top: end.height,
      ground: log.launch().height,
      rate: real * 1000.0,
    }

    is_fallen(fall, layers_between(sky, drop.ground, drop.top), drop, false)
      and comes_down(fall, drop.top, drop.ground)
  }

  rate = try log.fall_rate()
  (last, ground) = (log.pairs[log.pairs.size - 1], log.launch().height)
  is_falling = last.from.height - last.to.height >= slowest_last_pair * last.duration()
  if not (log.readings.last() == last.to and is_falling and last.to.height > ground) { return none }

  var no_gusts = Gusts.off
  drop = Drop { from: point_of(last.to), top: last.to.height, ground, rate: rate * 1000.0 }
  descent.fly(drop, legs_between(sky, ground, drop.top), edit no_gusts)
}

// There's a real fall rate, and the log's last pair is usable, falls at 1 m/s or more and ends
// above the ground.
spec fn was_lost(log: FlightLog) -> Bool {
  end = log.readings.size - 1
  if log.fall_rate() is none or not is_usable(log.readings, end) { return false }
  (from, to) = (log.readings[end - 1], log.readings[end])
  from.height - to.height >= to.time - from.time and to.height > log.launch().height
}
