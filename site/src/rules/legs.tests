import ./helpers { climb_through }
import ./pairing { usable_pairs }

fn heights_between(low: Millimeters, high: Millimeters) -> List<(F64, F64)> {
  sky = Sky(usable_pairs(climb_through([2, 5, 20, 9])), 0)
  legs_between(sky, low, high).map(leg => (leg.bottom, leg.top))
}

test "the layers at either end are cut short, and one that's only touched is left out" {
  expect heights_between(600_000, 1_200_000) == [(600.0, 1000.0), (1000.0, 1200.0)]
  expect heights_between(600_000, 700_000) == [(600.0, 700.0)]
  expect heights_between(500_000, 1_000_000) == [(500.0, 1000.0)]
}
