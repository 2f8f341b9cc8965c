// The marks that earlier flocks leave on the ground, so that climb rates can be compared.
import ./flock { ClimbRate }
import ./path { Point }

const most_marks = 4

// In tenths of a meter a second. The marks of rates that are any closer would be one smudge.
const least_difference = 5

pub data Mark { climb_rate: ClimbRate, center: Point = Point {}, specks: List<Point> = [] }

pub fn add(edit kept: List<Mark>, mark: Mark) {
  if kept.any(other => (other.climb_rate - mark.climb_rate).abs() < least_difference) { return }
  kept.push(mark)
  if kept.size > most_marks { _ = kept.remove(0) }
}

test "the latest four are kept, apart from any that would smudge another" {
  var kept = List<Mark>()
  for climb_rate in [10, 20, 24, 25, 60, 20, 40] { add(edit kept, Mark { climb_rate }) }
  expect kept.map(mark => Int(mark.climb_rate)) == [20, 25, 60, 40]
}
