// The sky that a log measured, as a stack of layers.
import ./layer { Layer, are_stacked, pairs_in }
import ./track { Millimeters, Pair }

pub type Sky {
  pub readonly floor: Millimeters,
  pub readonly ceiling: Millimeters,
  pub readonly layers: List<Layer>,
}
  claim @layers.size > 0 and are_stacked(@layers, @floor, @ceiling)

pub fn Sky.new(pairs: [Pair]) -> Sky {
  require pairs.size > 0

  // The layers reach from the lowest reading to the highest, and no further.
  claim every pair in pairs { result.floor <= pair.low() and pair.high() <= result.ceiling }
  claim any pair in pairs { pair.low() == result.floor }
  claim any pair in pairs { pair.high() == result.ceiling }

  // No pair is lost, made up or counted twice.
  claim is_permutation(pairs_in(result.layers), pairs)

  floor = pairs.map(pair => pair.low()).min() else panic("there's a pair")
  ceiling = pairs.map(pair => pair.high()).max() else panic("there's a pair")
  layers = layer.thinnest(pairs.sorted_by(pair => pair.middle()), floor, ceiling)
  Sky { floor, ceiling, layers }
}
