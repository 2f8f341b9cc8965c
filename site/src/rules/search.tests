import ./flock { Plan }
import ./helpers { flock_through }

test "the search circle is the smallest around the typical landing that holds 900" {
  flock = flock_through([2, 3, 10, 12, 20, 23], Plan { climb_rate: 50 }, tolerance: 30)
  (center, radius) = (flock.typical.landing(), radius_for(flock))
  gaps = flock.landings().map(spot => (spot.east - center.east).hypot(spot.north - center.north))
  expect gaps.count(gap => gap <= radius) == 900 and gaps.count(gap => gap < radius) == 899
}
