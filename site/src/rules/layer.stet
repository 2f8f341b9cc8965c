// A band of heights with one wind, and how such bands are cut.
import ./track { Millimeters, Pair }
import ./wind { Wind }

// A layer reaches from `bottom` up to just below `top`. It keeps its pairs' totals, so that a merge
// needn't add them up again.
pub type Layer {
  pub readonly bottom: Millimeters,
  pub readonly top: Millimeters,
  pub readonly pairs: List<Pair>,
  pub readonly duration: Int,
  east: Int,
  north: Int,
}
  claim @bottom < @top and @pairs.size > 0 and @duration > 0
  claim every pair in @pairs { @bottom <= pair.middle() < @top }
  claim @duration == @pairs.sum(pair => pair.duration())
  claim @east == @pairs.sum(pair => pair.east())
  claim @north == @pairs.sum(pair => pair.north())

fn Layer.new(pairs: [Pair], bottom: Millimeters, top: Millimeters) -> Layer {
  proved require pairs.size > 0 and every pair in pairs { bottom <= pair.middle() < top }

  Layer {
    bottom,
    top,
    pairs,
    duration: pairs.sum(pair => pair.duration()),
    east: pairs.sum(pair => pair.east()),
    north: pairs.sum(pair => pair.north()),
  }
}

// The pairs' whole drift over their whole time, so a long pair counts for more than a short one.
pub fn Layer.wind(self) -> Wind { Wind.of_drift(@east, @north, @duration) }

pub fn Layer.holds(self, height: Int) -> Bool { @bottom <= height < @top }
pub fn Layer.middle(self) -> Millimeters { @bottom + (@top - @bottom) / 2 }

// Whether the layers run from `floor` to `ceiling`, each starting just where the last one ends.
pub spec fn are_stacked(layers: [Layer], floor: Int, ceiling: Int) -> Bool {
  if layers.is_empty() { return floor == ceiling }
  layers[0].bottom == floor
    and layers[layers.size - 1].top == ceiling
    and every at in 1..layers.size { layers[at - 1].top == layers[at].bottom }
}

pub spec fn pairs_in(layers: [Layer]) -> [Pair] { layers.flat_map(layer => layer.pairs) }

// Gives each pair a layer of its own, except that pairs at the very same height have to share one.
pub fn thinnest(pairs: [Pair], floor: Millimeters, ceiling: Millimeters) -> List<Layer> {
  proved require pairs.size > 0
  proved require every pair in pairs { floor <= pair.middle() < ceiling }
  proved require every at in 1..pairs.size { pairs[at - 1].middle() <= pairs[at].middle() }
  claim are_stacked(result, floor, ceiling)
  claim pairs_in(result) == pairs

  var layers = List<Layer>(), first = 0, bottom = floor
  for at in 1..pairs.size {
    invariant 0 <= first < at and bottom <= pairs[at - 1].middle()
    invariant every waiting in first..at { pairs[waiting].middle() == pairs[at - 1].middle() }
    invariant are_stacked(layers, floor, bottom) and pairs_in(layers) == pairs[..first]

    if pairs[at - 1].middle() == pairs[at].middle() { continue }
    top = boundary(pairs[at - 1], pairs[at])
    layers.push(Layer(pairs[first..at], bottom, top))
    first = at
    bottom = top
  }

  layers.push(Layer(pairs[first..], bottom, ceiling))
  layers
}

// On a steady climb this is the reading that the two pairs share. Where they leave a gap, or
// overlap as the way up and the way down do, they split the difference.
fn boundary(lower: Pair, upper: Pair) -> Millimeters {
  proved require lower.middle() < upper.middle()
  claim lower.middle() < result <= upper.middle()

  ((lower.high() + upper.low()) / 2).clamp(lower.middle() + 1, upper.middle())
}
