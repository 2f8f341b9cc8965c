// The sky that a log measured, as a stack of layers.
import ./layer { Layer, are_distinct, are_merged_within, are_stacked, belong_together, pairs_in }
import ./track { Millimeters, Pair }
import ./wind { Tolerance, are_alike }

pub type Sky {
  pub readonly floor: Millimeters,
  pub readonly ceiling: Millimeters,
  pub readonly tolerance: Tolerance,
  pub readonly layers: List<Layer>,
}
  claim @layers.size > 0 and are_stacked(@layers, @floor, @ceiling)
  // Every merge that the tolerance calls for has been made, and none that goes beyond it.
  claim are_distinct(@layers, @tolerance)
  claim are_merged_within(@layers, @tolerance)

pub fn Sky.new(pairs: [Pair], tolerance: Tolerance) -> Sky {
  require pairs.size > 0

  // The layers reach from the lowest reading to the highest, and no further.
  claim every pair in pairs { result.floor <= pair.low() and pair.high() <= result.ceiling }
  claim any pair in pairs { pair.low() == result.floor }
  claim any pair in pairs { pair.high() == result.ceiling }

  // No pair is lost, made up or counted twice.
  claim is_permutation(pairs_in(result.layers), pairs)
  claim result.tolerance == tolerance

  floor = pairs.map(pair => pair.low()).min() else panic("there's a pair")
  ceiling = pairs.map(pair => pair.high()).max() else panic("there's a pair")
  var layers = layer.thinnest(pairs.sorted_by(pair => pair.middle()), floor, ceiling)

  // The tolerance is raised a step at a time, so that the winds that are most alike merge first.
  // It follows that a wider tolerance only ever removes boundaries, and never moves one.
  for step in 0..=tolerance {
    // No merge so far has gone beyond the step before this one.
    invariant are_merged_within(layers, max(step - 1, 0))

    prove every each in layers { belong_together(each.pairs(), step) } by {
      layer.a_wider_tolerance_allows_more(each.pairs(), max(step - 1, 0), step)
    }

    layers = layer.merged(layers, step)
  }

  Sky { floor, ceiling, tolerance, layers }
}

// The position of the layer at this height. The ceiling itself was measured, so it counts as part
// of the top layer.
pub fn Sky.layer_at(self, height: Int) -> Size? {
  claim (result is none) == (height < @floor or height > @ceiling)
  claim if result is some(at) {
    at < @layers.size and (@layers[at].holds(height) or height == @ceiling == @layers[at].top)
  }

  if height < @floor or height > @ceiling { return none }
  @layers.find_last_where(each => each.bottom <= height)
}

// Every measured height is in one layer, and no other height is in any.
pub proof fn no_gaps_or_overlaps(sky: Sky, height: Int) {
  claim sky.layers.any(each => each.holds(height)) == (sky.floor <= height < sky.ceiling)
  claim every upper in 0..sky.layers.size {
    every lower in 0..upper { sky.layers[lower].top <= sky.layers[upper].bottom }
  }

  prove every at in 0..sky.layers.size { sky.floor <= sky.layers[at].bottom } by {
    is_above_floor(sky, at)
  }

  prove every at in 0..sky.layers.size { sky.layers[at].top <= sky.ceiling } by {
    is_below_ceiling(sky, at)
  }
}

// Two winds that are further apart than the tolerance are never averaged into one that neither had,
// unless they were measured at the very same height.
pub proof fn unlike_winds_stay_apart(sky: Sky, at: Size) {
  require at < sky.layers.size and sky.layers[at].pairs().size == 2

  spec pairs = sky.layers[at].pairs()
  claim pairs[0].middle() == pairs[1].middle()
    or are_alike(pairs[0].wind(), pairs[1].wind(), sky.tolerance)

  prove belong_together(pairs, sky.tolerance)
  prove pairs[..1] == [pairs[0]] and pairs[1..] == [pairs[1]]
}

proof fn is_above_floor(sky: Sky, at: Int) {
  require 0 <= at < sky.layers.size
  claim sky.floor <= sky.layers[at].bottom

  if at > 0 { is_above_floor(sky, at - 1) }
}

proof fn is_below_ceiling(sky: Sky, at: Int) {
  require 0 <= at < sky.layers.size
  decreases sky.layers.size - at
  claim sky.layers[at].top <= sky.ceiling

  if at + 1 < sky.layers.size { is_below_ceiling(sky, at + 1) }
}
