// A band of heights with one wind, and how such bands are cut and merged.
import ./track { Millimeters, Pair }
import ./wind { Tolerance, Wind, are_alike }

// A layer reaches from `bottom` up to just below `top`. Its pairs are a stretch of one list that
// all the layers share, and it keeps their totals, so a merge takes the same time however many it
// has.
pub type Layer {
  pub readonly bottom: Millimeters,
  pub readonly top: Millimeters,
  pub readonly wind: Wind,
  all: Frozen<List<Pair>>,
  first: Size,
  end: Size,
  duration: Int,
  east: Int,
  north: Int,
}
  claim @first < @end <= @all.value.size
  claim @bottom < @top and @pairs().size > 0 and @duration > 0
  claim every pair in @pairs() { @bottom <= pair.middle() < @top }
  claim @duration == @pairs().sum(pair => pair.duration())
  claim @east == @pairs().sum(pair => pair.east())
  claim @north == @pairs().sum(pair => pair.north())
  // The wind is the whole drift over the whole time, so a long pair counts for more than a short
  // one.
  claim @wind.east == @east * 1000 / @duration and @wind.north == @north * 1000 / @duration

fn Layer.new(
  all: Frozen<List<Pair>>,
  first: Size,
  end: Size,
  bottom: Millimeters,
  top: Millimeters,
) -> Layer {
  proved require first < end <= all.value.size
  proved require every pair in all.value[first..end] { bottom <= pair.middle() < top }

  pairs = all.value[first..end]
  duration = pairs.sum(pair => pair.duration())
  (east, north) = (pairs.sum(pair => pair.east()), pairs.sum(pair => pair.north()))
  mean = Wind.of_drift(east, north, duration)
  Layer { bottom, top, wind: mean, all, first, end, duration, east, north }
}

pub fn Layer.pairs(self) -> [Pair] { @all.value[@first..@end] }
pub fn Layer.holds(self, height: Int) -> Bool { @bottom <= height < @top }
pub fn Layer.middle(self) -> Millimeters { @bottom + (@top - @bottom) / 2 }

// This is the only way that a layer grows, so what it requires is true of every merge.
fn Layer.absorb(edit self, upper: Layer, tolerance: Tolerance) {
  proved require is_followed_by(self, upper)
  proved require @top == upper.bottom and are_alike(@wind, upper.wind, tolerance)
  proved require belong_together(@pairs(), tolerance) and belong_together(upper.pairs(), tolerance)
  claim belong_together(@pairs(), tolerance)

  proof alike_groups_belong_together(@pairs(), upper.pairs(), tolerance)
  @top = upper.top
  @end = upper.end
  @duration += upper.duration
  @east += upper.east
  @north += upper.north
  @wind = Wind.of_drift(@east, @north, @duration)
}

// Whether one layer's pairs come just before the other's, in the list that they share.
spec fn is_followed_by(lower: Layer, upper: Layer) -> Bool {
  identical(lower.all, upper.all) and lower.end == upper.first
}

pub spec fn share_a_list(layers: [Layer]) -> Bool {
  every at in 1..layers.size { is_followed_by(layers[at - 1], layers[at]) }
}

spec fn end_alike(one: Layer, other: Layer) -> Bool {
  identical(one.all, other.all) and one.end == other.end
}

// Whether the layers run from `floor` to `ceiling`, each starting just where the last one ends.
pub spec fn are_stacked(layers: [Layer], floor: Int, ceiling: Int) -> Bool {
  if layers.is_empty() { return floor == ceiling }
  layers[0].bottom == floor
    and layers[layers.size - 1].top == ceiling
    and every at in 1..layers.size { layers[at - 1].top == layers[at].bottom }
}

pub spec fn are_distinct(layers: [Layer], tolerance: Tolerance) -> Bool {
  every at in 1..layers.size {
    not are_alike(layers[at - 1].wind, layers[at].wind, tolerance)
  }
}

pub spec fn pairs_in(layers: [Layer]) -> [Pair] { layers.flat_map(layer => layer.pairs()) }

// Whether these pairs could share a layer without any merge beyond the tolerance. Either they're
// all at one height, or they're two such groups whose own winds are within it.
pub spec fn belong_together(pairs: [Pair], tolerance: Tolerance) -> Bool {
  decreases pairs.size

  (every pair in pairs { pair.middle() == pairs[0].middle() }) or any cut in 1..pairs.size {
    blow_alike(pairs[..cut], pairs[cut..], tolerance)
      and belong_together(pairs[..cut], tolerance)
      and belong_together(pairs[cut..], tolerance)
  }
}

spec fn blow_alike(lower: [Pair], upper: [Pair], tolerance: Tolerance) -> Bool {
  (one, other) = (wind_of(lower), wind_of(upper))
  (east, north) = (one.0 - other.0, one.1 - other.1)
  east * east + north * north <= (tolerance * 100) * (tolerance * 100)
}

// The pairs' whole drift over their whole time, toward the east and the north.
spec fn wind_of(pairs: [Pair]) -> (Int, Int) {
  time = max(pairs.sum(pair => pair.duration()), 1)
  (pairs.sum(pair => pair.east()) * 1000 / time, pairs.sum(pair => pair.north()) * 1000 / time)
}

pub spec fn are_merged_within(layers: [Layer], tolerance: Tolerance) -> Bool {
  every each in layers { belong_together(each.pairs(), tolerance) }
}

// Gives each pair a layer of its own, except that pairs at the very same height have to share one.
pub fn thinnest(pairs: [Pair], floor: Millimeters, ceiling: Millimeters) -> List<Layer> {
  proved require pairs.size > 0
  proved require every pair in pairs { floor <= pair.middle() < ceiling }
  proved require every at in 1..pairs.size { pairs[at - 1].middle() <= pairs[at].middle() }
  claim are_stacked(result, floor, ceiling)
  claim pairs_in(result) == pairs and share_a_list(result)
  claim every each in result {
    every pair in each.pairs() { pair.middle() == each.pairs()[0].middle() }
  }

  all: Frozen<List<Pair>> = Frozen.of(copy pairs)
  var layers = List<Layer>(), first = 0, bottom = floor
  for at in 1..pairs.size {
    invariant 0 <= first < at and bottom <= pairs[at - 1].middle()
    invariant are_stacked(layers, floor, bottom) and pairs_in(layers) == pairs[..first]
    invariant share_a_list(layers)
    invariant if layers.last() is some(last) { identical(last.all, all) and last.end == first }

    if pairs[at - 1].middle() == pairs[at].middle() { continue }
    top = boundary(pairs[at - 1], pairs[at])
    layers.push(Layer(all, first, at, bottom, top))
    first = at
    bottom = top
  }

  layers.push(Layer(all, first, pairs.size, bottom, ceiling))
  layers
}

// On a steady climb this is the reading that the two pairs share. Where they leave a gap, or
// overlap as the way up and the way down do, they split the difference.
fn boundary(lower: Pair, upper: Pair) -> Millimeters {
  proved require lower.middle() < upper.middle()
  claim lower.middle() < result <= upper.middle()

  ((lower.high() + upper.low()) / 2).clamp(lower.middle() + 1, upper.middle())
}

// Merges neighbors, from the ground up, until no two are within the tolerance.
pub fn merged(take layers: List<Layer>, tolerance: Tolerance) -> List<Layer> {
  proved require layers.size > 0 and share_a_list(layers)
  proved require are_stacked(layers, layers[0].bottom, layers[layers.size - 1].top)
  proved require are_merged_within(layers, tolerance)
  spec given = old layers
  claim result.size > 0 and are_stacked(result, given[0].bottom, given[given.size - 1].top)
  claim are_distinct(result, tolerance)
  claim are_merged_within(result, tolerance)
  claim pairs_in(result) == pairs_in(given) and share_a_list(result)

  var stack = List<Layer>()
  for at, next in take layers {
    invariant are_stacked(
      stack,
      given[0].bottom,
      if at == 0 { given[0].bottom } else { given[at - 1].top },
    )

    // The stack is the finished answer for the layers so far.
    invariant are_distinct(stack, tolerance) and pairs_in(stack) == pairs_in(given[..at])
    invariant if stack.size > 0 { at > 0 and end_alike(stack[stack.size - 1], given[at - 1]) }

    lay_on(edit stack, next, tolerance)
  }

  stack
}

// A merge changes a layer's wind, which can bring it within reach of the next one down.
fn lay_on(edit stack: List<Layer>, take next: Layer, tolerance: Tolerance) {
  spec floor = (old stack).first()?.bottom else (old next).bottom
  proved require are_stacked(stack, stack.first()?.bottom else next.bottom, next.bottom)
  proved require are_distinct(stack, tolerance)
  proved require are_merged_within(stack, tolerance) and belong_together(next.pairs(), tolerance)
  proved require share_a_list(stack)
  proved require if stack.size > 0 { is_followed_by(stack[stack.size - 1], next) }
  claim stack.size > 0 and are_stacked(stack, floor, (old next).top)
  claim share_a_list(stack) and end_alike(stack[stack.size - 1], old next)
  claim are_distinct(stack, tolerance)
  claim are_merged_within(stack, tolerance)
  claim pairs_in(stack) == pairs_in(old stack) + (old next).pairs()

  var upper = next
  while stack.size > 0 and stack[stack.size - 1].wind.is_within(tolerance, upper.wind) {
    invariant are_stacked(stack, floor, upper.bottom) and upper.top == (old next).top
    invariant are_distinct(stack, tolerance)
    invariant are_merged_within(stack, tolerance) and belong_together(upper.pairs(), tolerance)
    invariant pairs_in(stack) + upper.pairs() == pairs_in(old stack) + (old next).pairs()
    invariant share_a_list(stack) and end_alike(upper, old next)
    invariant if stack.size > 0 { is_followed_by(stack[stack.size - 1], upper) }

    var lower = stack.remove(stack.size - 1)
    lower.absorb(upper, tolerance)
    upper = lower
  }

  stack.push(upper)
}

proof fn alike_groups_belong_together(lower: [Pair], upper: [Pair], tolerance: Tolerance) {
  require lower.size > 0 and upper.size > 0 and blow_alike(lower, upper, tolerance)
  require belong_together(lower, tolerance) and belong_together(upper, tolerance)
  claim belong_together(lower + upper, tolerance)

  prove (lower + upper)[..lower.size] == lower and (lower + upper)[lower.size..] == upper
}

pub proof fn a_wider_tolerance_allows_more(pairs: [Pair], narrow: Tolerance, wide: Tolerance) {
  require narrow <= wide and belong_together(pairs, narrow)
  decreases pairs.size
  claim belong_together(pairs, wide)

  prove every cut in 1..pairs.size {
    if belong_together(pairs[..cut], narrow) and belong_together(pairs[cut..], narrow) {
      belong_together(pairs[..cut], wide) and belong_together(pairs[cut..], wide)
    }
  } by {
    a_wider_tolerance_allows_more(pairs[..cut], narrow, wide)
    a_wider_tolerance_allows_more(pairs[cut..], narrow, wide)
  }
}
