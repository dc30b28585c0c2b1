// The lemmas about rounding a share.
part of shares

proof fn whole_part(given: Kg, carry: Int, total: Kg, weight: Kg, whole: Kg) {
  require 0 <= carry < whole.units, total >= 0, weight >= 0
  require given.units * whole.units + carry == total.units * weight.units
  claim given == rounded_down(total, weight, whole)
}

pub proof fn nth_share_is_fair(total: Kg, weights: [Kg], at: Int) {
  require 0 <= at < weights.size, weights.sum() <= total
  require every weight in weights { weight >= 0 }
  claim is_share(nth_share(total, weights, at), total, weights[at], weights.sum())

  spec before = weights[..at].sum()
  prove weights[..at + 1].sum() == before + weights[at]
}
