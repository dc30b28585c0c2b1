// Divides a weight in proportion, so that the shares add up to it exactly.
import ./entry { Kg, max_weight }

pub fn divide(total: Kg, weights: [Kg]) -> List<Kg> {
  proved require every weight in weights { weight >= 0 }
  proved require weights.sum() <= total <= max_weight
  claim result.size == weights.size
  claim result.sum() == if weights.sum() > 0 { total } else { 0 }
  claim every i in 0..weights.size { is_share(result[i], total, weights[i], weights.sum()) }

  whole = weights.sum()
  if whole == 0 { return weights.map(weight => weight) }

  // What one share loses to rounding is carried over to the next.
  var shares = List<Kg>(), carry: i128 = 0
  for at, weight in weights {
    invariant 0 <= carry < whole.units
    invariant shares.sum().units * whole.units + carry == total.units * weights[..at].sum().units

    due = i128(total.units) * weight.units + carry
    shares.push(Kg.units(Int(due / whole.units)))
    carry = due % whole.units
  }

  shares
}

// Whether `share` is `total` × `weight` ÷ `whole`, to within a milligram.
pub spec fn is_share(share: Kg, total: Kg, weight: Kg, whole: Kg) -> Bool {
  if weight == 0 or total == whole { return share == weight }
  weight <= share <= total
    and (share.units * whole.units - total.units * weight.units).abs() < whole.units
}
