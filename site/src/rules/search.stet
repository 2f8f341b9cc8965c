// How large a circle to search, going by where a flock landed.
import ./flock { Flock, flock_size }

// The radius of the smallest circle around the typical balloon's landing that holds nine in ten.
pub fn radius_for(flock: Flock) -> F64 {
  claim is_nth_least(result, misses(flock), 900)

  nth_least(misses(flock), flock_size * 9 / 10)
}

// How far each landing is from the typical balloon's.
fn misses(flock: Flock) -> List<F64> {
  flock.landings().map(landing => (landing - flock.typical.landing()).distance())
}

// No smaller radius has this many of the distances within it, so long as they're all numbers.
spec fn is_nth_least(radius: F64, distances: [F64], rank: Int) -> Bool {
  if distances.any(each => each.is_nan()) { return true }
  distances.count(each => each < radius) < rank <= distances.count(each => each <= radius)
}

fn nth_least(distances: [F64], rank: Int) -> F64 {
  require 1 <= rank <= distances.size
  claim is_nth_least(result, distances, rank)

  ordered = distances.sorted()
  found = ordered[rank - 1]
  prove ordered == ordered[..rank] + ordered[rank..] or ordered.any(each => each.is_nan())
  prove if not distances.any(each => each.is_nan()) {
    ordered[..rank].count(each => each <= found) == rank
  }

  prove if not distances.any(each => each.is_nan()) {
    ordered[rank - 1..].count(each => each < found) == 0
  }

  found
}
