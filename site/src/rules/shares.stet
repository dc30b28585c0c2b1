// Divides a weight in proportion, so that the shares add up to it exactly.
import ./entry { Kg, max_weight }

part proofs/shares

pub fn divide(total: Kg, weights: [Kg]) -> List<Kg> {
  proved require every weight in weights { weight >= 0 }
  proved require weights.sum() <= total <= max_weight
  claim result.size == weights.size
  claim result.sum() == if weights.sum() > 0 { total } else { 0 }
  claim every i in 0..weights.size { is_share(result[i], total, weights[i], weights.sum()) }
  claim every i in 0..weights.size { result[i] == nth_share(total, weights, i) }

  whole = weights.sum()
  if whole == 0 { return weights.map(weight => weight) }

  // What one share loses to rounding is carried over to the next.
  var shares = List<Kg>(), carry: i128 = 0
  for at, weight in weights {
    invariant 0 <= carry < whole.units
    invariant shares.sum().units * whole.units + carry == total.units * weights[..at].sum().units
    invariant shares.size == at and every i in 0..at { shares[i] == nth_share(total, weights, i) }

    due = i128(total.units) * weight.units + carry
    proof whole_part(shares.sum(), carry, total, weights[..at].sum(), whole)
    shares.push(Kg.units(Int(due / whole.units)))
    carry = due % whole.units
    proof whole_part(shares.sum(), carry, total, weights[..at + 1].sum(), whole)
  }

  // This would follow from the invariants too, but only after a long search.
  prove every i in 0..weights.size { is_share(shares[i], total, weights[i], whole) } by {
    nth_share_is_fair(total, weights, i)
  }

  shares
}

// Whether `share` is `total` × `weight` ÷ `whole`, to within a milligram.
pub spec fn is_share(share: Kg, total: Kg, weight: Kg, whole: Kg) -> Bool {
  if weight == 0 or total == whole { return share == weight }
  weight <= share <= total
    and (share.units * whole.units - total.units * weight.units).abs() < whole.units
}

// The very share that `divide` gives, so that a proof can follow it or compare two hauls' shares.
pub spec fn nth_share(total: Kg, weights: [Kg], at: Int) -> Kg {
  opaque

  require 0 <= at < weights.size

  whole = weights.sum()
  rounded_down(total, weights[..at + 1].sum(), whole)
    - rounded_down(total, weights[..at].sum(), whole)
}

spec fn rounded_down(total: Kg, weight: Kg, whole: Kg) -> Kg {
  if whole > 0 { Kg.units(total.units * weight.units / whole.units) } else { 0 }
}
