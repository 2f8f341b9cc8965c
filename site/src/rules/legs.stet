// The parts of the layers that a balloon crosses between two heights, on its way up or down.
import random { Rng }
import ./air
import ./drift { blows_in, layers_between }
import ./layer { Layer }
import ./path { meters }
import ./sky { Sky, no_gaps_or_overlaps }
import ./track { Millimeters }
import ./wind { Wind }

// Gusts are picked by luck, of which the way up and the way down each have their own.
pub type Gusts = off | on(up: Rng, down: Rng)

// The way through one layer. `gusts` has its pairs' winds, and `times` the running total of their
// durations.
pub type Leg {
  pub readonly band: ProofOnly<Layer>,
  pub readonly bottom: F64,
  pub readonly top: F64,
  pub readonly depth: F64,
  pub readonly fall_depth: F64,
  pub readonly wind: Wind,
  gusts: List<Wind>,
  times: List<F64>,
}
  claim @wind == @band.wind
  claim every gust in @gusts { blows_in(gust, @band, true) }
  claim if @gusts.size == 1 { @gusts[0] == @wind }

pub spec fn bands_of(legs: [Leg]) -> [Layer] { legs.map(leg => leg.band) }

// Whether a leg is just the part of its layer that's between these heights.
pub spec fn is_cut_to(leg: Leg, low: Millimeters, high: Millimeters) -> Bool {
  (bottom, top) = (max(leg.band.bottom, low), min(leg.band.top, high))
  identical(leg.bottom, meters(bottom))
    and identical(leg.top, meters(top))
    and identical(leg.depth, meters(top - bottom))
    and identical(leg.fall_depth, air.fall_depth(meters(bottom), meters(top)))
}

// Whether the legs reach from one height to the other, and are never outside them.
pub spec fn lead_between(legs: [Leg], low: Millimeters, high: Millimeters) -> Bool {
  (legs.first()?.bottom else meters(high)) == meters(low)
    and (legs.last()?.top else meters(low)) == meters(high)
    and (every leg in legs { meters(low) <= leg.bottom <= meters(high) })
    and (every leg in legs { meters(low) <= leg.top <= meters(high) })
    and (every leg in legs { is_cut_to(leg, low, high) })
}

// The lowest comes first.
pub fn legs_between(sky: Sky, low: Millimeters, high: Millimeters) -> List<Leg> {
  proved require sky.floor <= low <= high <= sky.ceiling
  claim identical(bands_of(result), layers_between(sky, low, high))
  claim lead_between(result, low, high)

  proof no_gaps_or_overlaps(sky, low)
  var legs = List<Leg>()
  for at, each in sky.layers {
    spec reached = if at == 0 { sky.floor } else { sky.layers[at - 1].top }

    invariant if legs.is_empty() { min(reached, high) <= low }
    invariant if legs.size > 0 {
      legs[0].bottom == meters(low)
        and legs[legs.size - 1].top == meters(min(reached, high))
        and low < reached
    }

    invariant every leg in legs { meters(low) <= leg.bottom <= meters(high) }
    invariant every leg in legs { meters(low) <= leg.top <= meters(high) }
    invariant every leg in legs { is_cut_to(leg, low, high) }

    proof path.meters_keep_their_order(low, max(each.bottom, low))
    proof path.meters_keep_their_order(max(each.bottom, low), high)
    proof path.meters_keep_their_order(low, min(each.top, high))
    proof path.meters_keep_their_order(min(each.top, high), high)
    if each.top > low and each.bottom < high { legs.push(leg_through(each, low, high)) }
  }

  legs
}

fn leg_through(band: Layer, low: Millimeters, high: Millimeters) -> Leg {
  claim identical(result.band, band) and is_cut_to(result, low, high)

  (bottom, top) = (max(band.bottom, low), min(band.top, high))
  var times = List<F64>()
  for pair in band.pairs() { times.push((times.last() else 0.0) + F64(pair.duration())) }
  gusts = band.pairs().map(pair => pair.wind())
  Leg {
    band: proof_only(band),
    bottom: meters(bottom),
    top: meters(top),
    depth: meters(top - bottom),
    fall_depth: air.fall_depth(meters(bottom), meters(top)),
    wind: band.wind,
    gusts,
    times,
  }
}

// A longer pair is likelier to be picked, so the gusts average out to the layer's wind.
pub fn Leg.gust(self, edit luck: Rng) -> Wind {
  claim blows_in(result, @band, true)

  if @gusts.size == 1 { return @wind }
  moment = luck.float() * @times[@times.size - 1]
  @gusts[@times.partition_point(time => time < moment)]
}
