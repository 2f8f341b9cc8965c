// Which pairs of a log's readings are usable. Bad heights and rests take more than two readings to
// find, so they're brought in here.
import ./rests { is_at_rest, pairs_at_rest }
import ./track {
  Flaw, Pair, Reading, fastest_climb_m_per_s, flaw_between, is_in_order, is_plausible,
}

// The height changed at over 30 m/s into this reading, and at over 30 m/s the other way out of it.
pub spec fn has_bad_height(readings: [Reading], at: Int) -> Bool {
  if not (0 < at < readings.size - 1) { return false }
  (before, here, after) = (readings[at - 1], readings[at], readings[at + 1])
  (reach_in, reach_out) =
    (30 * (here.time - before.time).abs(), 30 * (after.time - here.time).abs())
  here.height > max(before.height + reach_in, after.height + reach_out)
    or here.height < min(before.height - reach_in, after.height - reach_out)
}

// Whether the reading at `end` makes a usable pair with the one before it.
pub spec fn is_usable(readings: [Reading], end: Int) -> Bool {
  1 <= end < readings.size
    and is_plausible(readings[end - 1], readings[end])
    and not has_bad_height(readings, end - 1)
    and not has_bad_height(readings, end)
    and not is_at_rest(readings, end)
}

// Why the pair that ends at `end` is set aside, if it is. A flaw that it shows by itself comes
// first, then a bad height, and then a rest.
spec fn reason_at(readings: [Reading], end: Int) -> Flaw {
  require 1 <= end < readings.size

  is_beside_bad_height = has_bad_height(readings, end - 1) or has_bad_height(readings, end)
  otherwise = if is_beside_bad_height { Flaw.bad_height } else { Flaw.resting }
  flaw_between(readings[end - 1], readings[end]) else otherwise
}

// The flaw of each pair of readings in a row, or none for one that's usable.
pub fn flaws_in(readings: [Reading]) -> List<Flaw?> {
  proved require is_in_order(readings)
  claim result.size == max(readings.size - 1, 0)
  claim every at, flaw in result { (flaw is none) == is_usable(readings, at + 1) }
  claim every at, flaw in result { flaw is none or flaw == reason_at(readings, at + 1) }

  at_rest = pairs_at_rest(readings)
  List.filled_by(max(readings.size - 1, 0), at => flaw_at(readings, at + 1, at_rest[at + 1]))
}

fn flaw_at(readings: [Reading], end: Int, is_resting: Bool) -> Flaw? {
  require 1 <= end < readings.size
  proved require is_resting == is_at_rest(readings, end)
  claim (result is none) == is_usable(readings, end)
  claim result is none or result == reason_at(readings, end)

  if flaw_between(readings[end - 1], readings[end]) is some(flaw) { return flaw }
  if is_spike_or_dip(readings, end - 1) or is_spike_or_dip(readings, end) { return :bad_height }
  if is_resting { :resting } else { none }
}

fn is_spike_or_dip(readings: [Reading], at: Int) -> Bool {
  if at == 0 or at == readings.size - 1 { return false }
  (here, neighbors) = (readings[at], [readings[at - 1], readings[at + 1]])
  neighbors.all(other => is_far_above(here, other))
    or neighbors.all(other => is_far_above(other, here))
}

// Whether one reading is higher than the other by more than a balloon could rise between them.
fn is_far_above(upper: Reading, lower: Reading) -> Bool {
  upper.height - lower.height > fastest_climb_m_per_s * (upper.time - lower.time).abs()
}

// The positions before `end` of the readings that make a usable pair with the one before.
spec fn usable_ends(readings: [Reading], end: Int) -> [Int] {
  require end <= max(readings.size, 1)

  range_list(1, end).filter(at => is_usable(readings, at))
}

spec fn end_at(pairs: [Pair], ends: [Int], readings: [Reading]) -> Bool {
  pairs.size == ends.size and every number, at in ends {
    1 <= at < readings.size
      and pairs[number].from == readings[at - 1]
      and pairs[number].to == readings[at]
  }
}

// Whether these are all of the usable pairs and no others, each once, in the readings' order.
pub spec fn are_the_usable_pairs(pairs: [Pair], readings: [Reading]) -> Bool {
  end_at(pairs, usable_ends(readings, readings.size), readings)
}

// Each pair is over before any later one begins, so no stretch of the flight is counted twice.
pub spec fn follow_one_another(pairs: [Pair]) -> Bool {
  every later in 0..pairs.size {
    every earlier in 0..later { pairs[earlier].to.time <= pairs[later].from.time }
  }
}

// Every two readings in a row that have no flaw, in the log's order.
pub fn usable_pairs(readings: [Reading]) -> List<Pair> {
  proved require is_in_order(readings)
  claim are_the_usable_pairs(result, readings)
  claim follow_one_another(result)

  flaws = flaws_in(readings)
  var pairs = List<Pair>()
  for at in 1..readings.size {
    invariant end_at(pairs, usable_ends(readings, at), readings)

    (from, to) = (readings[at - 1], readings[at])
    if flaws[at - 1] is none { pairs.push(Pair { from, to }) }
  }

  pairs
}
