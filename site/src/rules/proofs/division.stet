// The lemmas about one step of the estimate.
part of division

pub proof fn rest_is_fair(portion: Portion, scaled: Kg) {
  require can_stand_for(portion, scaled), not portion.entry.kind.is_tally()
  claim is_share(rest_of(portion, scaled), scaled, weight_above(portion), portion.bulk())
  claim direct_weights(portion).sum() == portion.bulk()
  claim weight_above(portion) == weight_below(portion) + portion.left()
  claim 0 <= weight_below(portion) and (weight_below(portion) > 0) == has_sample(portion)

  prove weight_above(portion) == weight_below(portion) + portion.left()
  prove direct_weights(portion).sum() == portion.bulk()

  shares.nth_share_is_fair(scaled, direct_weights(portion), portion.parts.size)
}

pub proof fn share_is_fair(portion: Portion, scaled: Kg, at: Int) {
  require can_stand_for(portion, scaled), 0 <= at < portion.parts.size

  spec part = portion.parts[at]
  spec share = share_of(portion, scaled, at)
  claim can_stand_for(part, share)
  claim if part.entry.kind == :sample {
    share == nth_share(rest_of(portion, scaled), pooled_weights(portion), at)
  }

  claim if part.entry.kind == :sample {
    is_share(share, rest_of(portion, scaled), part.bulk(), weight_below(portion))
  } else {
    is_share(share, scaled, part.bulk(), portion.bulk())
  }

  rest_is_fair(portion, scaled)
  prove pooled_weights(portion).sum() == weight_below(portion)
  shares.nth_share_is_fair(scaled, direct_weights(portion), at)
  shares.nth_share_is_fair(rest_of(portion, scaled), pooled_weights(portion), at)
}

// All of the parts' weight is in a sample, outside one, or counted in full.
proof fn bulk_adds_up(parts: [Portion]) {
  claim parts.sum(bulk_if_sample) + parts.sum(bulk_unless_sample) + parts.sum(part => part.counted)
    == parts.sum(part => part.entry.weight)

  if parts.size > 0 { bulk_adds_up(parts[1..]) }
}
