// Why work inside one sorted portion can't reach the estimates outside it. None of this runs.
import ../division {
  can_stand_for, direct_weights, has_sample, pooled_weights, rest_of, share_of, weight_above,
}
import ../entry { Kg }
import ../estimate { handed_to }
import ../means { Setting }
import ../portion { Portion }
import ./givers { has_same_tallies, is_like, setting_of }
import ./lines { is_replaced }
import ./paths { only_way, path_of, size_of, times_in, way_to }
import ./weights { is_weighing }

// Whether two hauls differ only inside the portion with this id, or in its name or its fate.
pub spec fn is_same_outside(a: Portion, b: Portion, id: Int) -> Bool {
  if a.entry.id == id {
    return b.entry.id == id and b.entry.kind == a.entry.kind and b.entry.weight == a.entry.weight
  }

  b.entry == a.entry
    and b.parts.size == a.parts.size
    and every i in 0..a.parts.size { is_same_outside(a.parts[i], b.parts[i], id) }
}

// Whether the entry with `inner_id`, if there is one, is the portion with `id` or was taken from
// it.
pub spec fn is_inside(haul: Portion, id: Int, inner_id: Int) -> Bool {
  haul.entry.id == id
    or (haul.entry.id != inner_id and every part in haul.parts { is_inside(part, id, inner_id) })
}

// Whether the portion with this id is a sorted one. If it came out of a sample, it also has to hold
// the same weight of animals counted in full in both hauls, since that comes off the sample.
pub spec fn is_sorted_apart(a: Portion, b: Portion, id: Int, is_in_sample: Bool) -> Bool {
  if a.entry.id == id {
    return a.entry.kind == :sorted and (a.counted == b.counted or not is_in_sample)
  }

  a.parts.size == b.parts.size and every i in 0..a.parts.size {
    is_sorted_apart(a.parts[i], b.parts[i], id, is_in_sample or a.entry.kind == :sample)
  }
}

pub proof fn is_same_as_itself(a: Portion, id: Int) {
  claim is_same_outside(a, a, id)

  prove every part in a.parts { is_same_outside(part, part, id) } by { is_same_as_itself(part, id) }
}

pub proof fn same_entries_are_inside(a: Portion, b: Portion, id: Int, inner_id: Int) {
  require is_same_outside(a, b, id)
  claim is_inside(a, id, inner_id) == is_inside(b, id, inner_id)

  if a.entry.id != id {
    prove every i in 0..a.parts.size {
      is_inside(a.parts[i], id, inner_id) == is_inside(b.parts[i], id, inner_id)
    } by {
      same_entries_are_inside(a.parts[i], b.parts[i], id, inner_id)
    }
  }
}

pub proof fn outside_is_present(a: Portion, id: Int, outer_id: Int) {
  require not is_inside(a, id, outer_id)
  claim times_in(a, outer_id) > 0

  if a.parts.find_where(part => not is_inside(part, id, outer_id)) is some(at) {
    outside_is_present(a.parts[at], id, outer_id)
  }
}

proof fn sample_keeps_its_animals(a: Portion, b: Portion, id: Int, is_in_sample: Bool) {
  require is_same_outside(a, b, id), is_sorted_apart(a, b, id, is_in_sample)
  require is_in_sample or a.entry.kind == :sample
  claim a.counted == b.counted

  if a.entry.id != id {
    prove every i in 0..a.parts.size { a.parts[i].counted == b.parts[i].counted } by {
      sample_keeps_its_animals(a.parts[i], b.parts[i], id, true)
    }
  }
}

// What a portion's bulk stands for: the same in both hauls in a sample, and otherwise just itself.
spec fn is_scaled_alike(
  a: Portion,
  a_scaled: Kg,
  b: Portion,
  b_scaled: Kg,
  is_in_sample: Bool,
) -> Bool {
  can_stand_for(a, a_scaled)
    and can_stand_for(b, b_scaled)
    and if is_in_sample or a.entry.kind == :sample {
      a_scaled == b_scaled
    } else {
      a_scaled == a.bulk() and b_scaled == b.bulk()
    }
}

proof fn weights_are_alike(a: Portion, b: Portion, id: Int, is_in_sample: Bool) {
  require a.entry.id != id, is_same_outside(a, b, id), is_sorted_apart(a, b, id, is_in_sample)

  spec is_below = is_in_sample or a.entry.kind == :sample
  claim a.left() == b.left() and has_sample(a) == has_sample(b)
  claim weight_above(a) == weight_above(b) and pooled_weights(a) == pooled_weights(b)
  claim if is_below { direct_weights(a) == direct_weights(b) }

  prove every i in 0..a.parts.size {
    a.parts[i].entry.kind == b.parts[i].entry.kind
      and a.parts[i].entry.weight == b.parts[i].entry.weight
  }

  prove every i in 0..a.parts.size {
    if is_below or a.parts[i].entry.kind == :sample { a.parts[i].counted == b.parts[i].counted }
  } by {
    sample_keeps_its_animals(a.parts[i], b.parts[i], id, is_below)
  }

  prove pooled_weights(a) == pooled_weights(b)
  prove weight_above(a) == weight_above(b)
}

// Whether two paths go through the same entries, and end in the same way.
pub spec fn is_same_path(a: [Portion], b: [Portion]) -> Bool {
  a.size == b.size > 0
    and (every i in 0..a.size { a[i].entry == b[i].entry })
    and a[a.size - 1].left() == b[b.size - 1].left()
    and has_sample(a[a.size - 1]) == has_sample(b[b.size - 1])
}

pub proof fn outside_gets_the_same(
  a: Portion,
  a_scaled: Kg,
  b: Portion,
  b_scaled: Kg,
  id: Int,
  is_in_sample: Bool,
  outer_id: Int,
) {
  require is_same_outside(a, b, id), is_sorted_apart(a, b, id, is_in_sample)
  require is_scaled_alike(a, a_scaled, b, b_scaled, is_in_sample)
  require not is_inside(a, id, outer_id), times_in(a, outer_id) <= 1, times_in(b, outer_id) <= 1
  claim is_same_path(path_of(a, outer_id), path_of(b, outer_id))
  claim handed_to(a, a_scaled, outer_id) == handed_to(b, b_scaled, outer_id)

  spec is_below = is_in_sample or a.entry.kind == :sample
  weights_are_alike(a, b, id, is_in_sample)
  if not a.entry.kind.is_tally() {
    division.rest_is_fair(a, a_scaled)
    division.rest_is_fair(b, b_scaled)
    prove rest_of(a, a_scaled) == rest_of(b, b_scaled)
  }

  if a.parts.find_where(part => not is_inside(part, id, outer_id)) is some(at) {
    same_entries_are_inside(a.parts[at], b.parts[at], id, outer_id)
    outside_is_present(a.parts[at], id, outer_id)
    outside_is_present(b.parts[at], id, outer_id)
    only_way(a, at, outer_id)
    only_way(b, at, outer_id)
    division.share_is_fair(a, a_scaled, at)
    division.share_is_fair(b, b_scaled, at)
    outside_gets_the_same(
      a.parts[at],
      share_of(a, a_scaled, at),
      b.parts[at],
      share_of(b, b_scaled, at),
      id,
      is_below,
      outer_id,
    )
  }
}

pub proof fn same_path_has_same_fate(a: [Portion], b: [Portion]) {
  require a.size == b.size, every i in 0..a.size { a[i].entry == b[i].entry }
  claim paths.nearest_fate(a) == paths.nearest_fate(b)

  if a.size > 0 { same_path_has_same_fate(a[1..], b[1..]) }
}

pub proof fn replacing_stays_inside(before: Portion, changed: Portion, after: Portion, id: Int) {
  spec changed_id = changed.entry.id

  require is_replaced(before, changed, after), times_in(before, changed_id) <= 1
  require is_inside(before, id, changed_id)
  require if changed_id == id and path_of(before, id).last() is some(was) {
    changed.entry.kind == was.entry.kind and changed.entry.weight == was.entry.weight
  }

  claim is_same_outside(before, after, id)

  if before.entry.id != id {
    prove every i in 0..before.parts.size {
      is_same_outside(before.parts[i], after.parts[i], id)
    } by {
      replacing_stays_inside(before.parts[i], changed, after.parts[i], id)
    }
  }
}

pub proof fn sameness_carries_on(a: Portion, b: Portion, c: Portion, id: Int) {
  require is_same_outside(a, b, id), is_same_outside(b, c, id)
  claim is_same_outside(a, c, id)

  if a.entry.id != id {
    prove every i in 0..a.parts.size { is_same_outside(a.parts[i], c.parts[i], id) } by {
      sameness_carries_on(a.parts[i], b.parts[i], c.parts[i], id)
    }
  }
}

pub proof fn path_shows_sorted_apart(a: Portion, b: Portion, id: Int, is_in_sample: Bool) {
  require is_same_outside(a, b, id), times_in(a, id) <= 1, times_in(b, id) <= 1

  spec path = path_of(a, id)

  require if path.last() is some(was) {
    was.entry.kind == :sorted
      and if path_of(b, id).last() is some(now) and now.counted != was.counted {
        not is_in_sample and path.all(it => it.entry.kind != :sample)
      }
  }

  claim is_sorted_apart(a, b, id, is_in_sample)

  if a.entry.id != id {
    spec is_below = is_in_sample or a.entry.kind == :sample
    prove every i in 0..a.parts.size { is_sorted_apart(a.parts[i], b.parts[i], id, is_below) } by {
      path_shows_sorted_apart(a.parts[i], b.parts[i], id, is_below)
    }
  }
}

// Whether any portion with this id is a sorted one, which no mean weight comes out of.
pub spec fn is_sorted_in(portion: Portion, id: Int) -> Bool {
  if portion.entry.id == id { return portion.entry.kind == :sorted }
  every part in portion.parts { is_sorted_in(part, id) }
}

pub proof fn path_shows_sorted(portion: Portion, id: Int) {
  require times_in(portion, id) <= 1
  require if path_of(portion, id).last() is some(end) { end.entry.kind == :sorted }
  claim is_sorted_in(portion, id)

  if portion.entry.id != id {
    prove every i in 0..portion.parts.size { is_sorted_in(portion.parts[i], id) } by {
      path_shows_sorted(portion.parts[i], id)
    }
  }
}

proof fn outside_keeps_setting(a: Portion, in_a: Setting, b: Portion, in_b: Setting, id: Int) {
  require a.entry.id != id, is_same_outside(a, b, id), is_sorted_in(a, id), is_like(in_a, in_b)
  claim is_like(in_a.enter(a.entry, a.parts), in_b.enter(b.entry, b.parts))
}

pub proof fn outside_has_like_setting(
  a: Portion,
  in_a: Setting,
  b: Portion,
  in_b: Setting,
  id: Int,
  outer_id: Int,
) {
  decreases size_of(a)

  require is_same_outside(a, b, id), is_sorted_in(a, id), is_like(in_a, in_b)
  require not is_inside(a, id, outer_id), times_in(a, outer_id) <= 1, times_in(b, outer_id) <= 1
  claim is_like(setting_of(a, in_a, outer_id), setting_of(b, in_b, outer_id))

  if a.entry.id != outer_id
      and a.parts.find_where(part => not is_inside(part, id, outer_id)) is some(at) {
    same_entries_are_inside(a.parts[at], b.parts[at], id, outer_id)
    outside_is_present(a.parts[at], id, outer_id)
    outside_is_present(b.parts[at], id, outer_id)
    only_way(a, at, outer_id)
    only_way(b, at, outer_id)
    outside_keeps_setting(a, in_a, b, in_b, id)
    outside_has_like_setting(
      a.parts[at],
      in_a.enter(a.entry, a.parts),
      b.parts[at],
      in_b.enter(b.entry, b.parts),
      id,
      outer_id,
    )
  }
}

pub proof fn weighing_stays_inside(
  a: Portion,
  in_a: Setting,
  weighed_a: Portion,
  b: Portion,
  in_b: Setting,
  weighed_b: Portion,
  id: Int,
) {
  decreases size_of(a)

  require is_same_outside(a, b, id), is_sorted_in(a, id), is_like(in_a, in_b)
  require is_weighing(a, in_a, weighed_a), is_weighing(b, in_b, weighed_b)
  claim is_same_outside(weighed_a, weighed_b, id)

  if a.entry.id != id {
    givers.like_settings_give_alike(in_a, in_b, a.entry, b.entry)
    outside_keeps_setting(a, in_a, b, in_b, id)
    prove every i in 0..a.parts.size {
      is_same_outside(weighed_a.parts[i], weighed_b.parts[i], id)
    } by {
      weighing_stays_inside(
        a.parts[i],
        in_a.enter(a.entry, a.parts),
        weighed_a.parts[i],
        b.parts[i],
        in_b.enter(b.entry, b.parts),
        weighed_b.parts[i],
        id,
      )
    }
  }
}
