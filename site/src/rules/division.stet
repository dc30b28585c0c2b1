// One step of the estimate: how the weight that a portion stands for is handed on to its parts.
import ./entry { Kg, max_weight }
import ./portion { Portion }
import ./shares { divide, is_share, nth_share }

part proofs/division

// `shares` has what each part's bulk stands for. `rest` is what's behind the portion's samples.
// It's part of their shares if there are any, and otherwise nobody's.
pub data Division { shares: List<Kg>, rest: Kg }

fn bulk_if_sample(part: Portion) -> Kg {
  if part.entry.kind == :sample { part.bulk() } else { 0 }
}

fn bulk_unless_sample(part: Portion) -> Kg {
  if part.entry.kind == :sample { 0 } else { part.bulk() }
}

// A basket that held nothing but animals counted in full says nothing about the other fish.
pub spec fn has_sample(portion: Portion) -> Bool {
  portion.parts.any(part => part.entry.kind == :sample and part.bulk() > 0)
}

// The two weights of a portion's multiplier, as README.md defines it. Above is its own weight, less
// all that was set apart and any animals counted in full that came up in a basket.
pub spec fn weight_above(portion: Portion) -> Kg {
  portion.entry.weight - portion.parts.sum(part => if part.entry.kind == :sample {
    part.counted
  } else {
    part.entry.weight
  })
}

// Below is the weight of its samples, less those same animals.
pub spec fn weight_below(portion: Portion) -> Kg {
  portion.parts.sum(part => if part.entry.kind == :sample {
    part.entry.weight - part.counted
  } else {
    0
  })
}

// The pooled weight of a portion's samples, without any animals that were counted in full.
pub fn sampled_weight(portion: Portion) -> Kg {
  claim result >= 0 and (result > 0) == has_sample(portion)
  claim result == weight_below(portion)

  portion.parts.sum(bulk_if_sample)
}

// The weight that a portion's samples stand for, which is their own and all that wasn't taken.
pub fn rest_weight(portion: Portion) -> Kg {
  claim result == weight_above(portion)

  portion.left() + sampled_weight(portion)
}

// Scaling never shrinks a portion, and never makes something out of nothing.
pub spec fn can_stand_for(portion: Portion, scaled: Kg) -> Bool {
  portion.bulk() <= scaled <= max_weight and (portion.bulk() > 0 or scaled == 0)
}

pub fn share_out(portion: Portion, scaled: Kg) -> Division {
  proved require can_stand_for(portion, scaled) and not portion.entry.kind.is_tally()
  claim result.shares.size == portion.parts.size
  claim result.shares.sum()
    == if sampled_weight(portion) > 0 { scaled } else { scaled - result.rest }
  claim is_share(result.rest, scaled, rest_weight(portion), portion.bulk())
  claim every i, part in portion.parts { can_stand_for(part, result.shares[i]) }

  // Samples share the rest between them. Any other part gets just the portion's own multiplier.
  claim every i, part in portion.parts {
    if part.entry.kind == :sample {
      is_share(result.shares[i], result.rest, part.bulk(), sampled_weight(portion))
    } else {
      is_share(result.shares[i], scaled, part.bulk(), portion.bulk())
    }
  }

  claim result.rest == rest_of(portion, scaled)
  claim every i in 0..portion.parts.size { result.shares[i] == share_of(portion, scaled, i) }

  parts = portion.parts
  proof bulk_adds_up(parts)
  weights = parts.map(bulk_unless_sample) + [rest_weight(portion)]
  prove weights.sum() == portion.bulk()
  prove weights == direct_weights(portion) and parts.map(bulk_if_sample) == pooled_weights(portion)
  direct = divide(scaled, weights)
  rest = direct[parts.size]
  prove is_share(rest, scaled, weights[parts.size], weights.sum())
  pooled = divide(rest, parts.map(bulk_if_sample))
  prove parts.map(bulk_if_sample).sum() == sampled_weight(portion)
  prove every i, part in parts {
    is_share(pooled[i], rest, bulk_if_sample(part), sampled_weight(portion))
  }

  prove every i, part in parts {
    is_share(direct[i], scaled, bulk_unless_sample(part), portion.bulk())
  }

  var shares = List<Kg>()
  for at in 0..parts.size {
    invariant shares.sum() == direct[..at].sum() + pooled[..at].sum()
    invariant shares.size == at and every i in 0..at { shares[i] == direct[i] + pooled[i] }

    shares.push(direct[at] + pooled[at])
  }

  Division { shares, rest }
}

// The very weights that `share_out` hands on, so that a proof can follow them down a path.
pub spec fn rest_of(portion: Portion, scaled: Kg) -> Kg {
  nth_share(scaled, direct_weights(portion), portion.parts.size)
}

pub spec fn share_of(portion: Portion, scaled: Kg, at: Int) -> Kg {
  require 0 <= at < portion.parts.size

  nth_share(scaled, direct_weights(portion), at)
    + nth_share(rest_of(portion, scaled), pooled_weights(portion), at)
}

pub spec fn direct_weights(portion: Portion) -> [Kg] {
  portion.parts.map(part => if part.entry.kind == :sample {
    0
  } else {
    part.entry.weight - part.counted
  }) + [weight_above(portion)]
}

pub spec fn pooled_weights(portion: Portion) -> [Kg] {
  portion.parts.map(part => if part.entry.kind == :sample {
    part.entry.weight - part.counted
  } else {
    0
  })
}
