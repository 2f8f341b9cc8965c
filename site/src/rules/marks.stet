// The marks that earlier flocks leave on the ground, so that their rates can be compared.
import ./flock { ClimbRate, FallRate }
import ./path { Point }

const most_marks = 4

// In tenths of a meter a second. The marks of rates that are any closer would be one smudge.
const least_difference = 5

// `center` is the typical balloon's landing, and `specks` are the others'.
pub data Mark {
  climb_rate: ClimbRate,
  fall_rate: FallRate,
  center: Point = Point {},
  specks: List<Point> = [],
}

fn Mark.would_smudge(self, other: Mark) -> Bool {
  (@climb_rate - other.climb_rate).abs() < least_difference
    and (@fall_rate - other.fall_rate).abs() < least_difference
}

pub fn add(edit kept: List<Mark>, mark: Mark) {
  if kept.any(other => mark.would_smudge(other)) { return }
  kept.push(mark)
  if kept.size > most_marks { _ = kept.remove(0) }
}

test "the latest four are kept, apart from any that would smudge another" {
  var kept = List<Mark>()
  for climb_rate in [10, 20, 24, 25, 60, 20, 40] {
    add(edit kept, Mark { climb_rate, fall_rate: 50 })
  }

  expect kept.map(mark => Int(mark.climb_rate)) == [20, 25, 60, 40]
}

test "a mark is only left out if one kept mark is close to it in both rates" {
  var kept = List<Mark>()
  for (climb_rate, fall_rate) in [(50, 50), (54, 46), (50, 55), (80, 80), (50, 80)] {
    add(edit kept, Mark { climb_rate, fall_rate })
  }

  expect kept.map(mark => (Int(mark.climb_rate), Int(mark.fall_rate)))
    == [(50, 50), (50, 55), (80, 80), (50, 80)]
}
