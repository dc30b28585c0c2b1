// The exact multiplier of a path, and the proof that the estimate keeps to it. None of this runs.
import ../division { can_stand_for, rest_of, share_of, weight_above, weight_below }
import ../entry { Kg }
import ../estimate { handed_to, is_end }
import ../portion { Portion }
import ../shares { is_share }
import ../working { Step, is_step_to }
import ./paths { path_of, way_to }

pub spec data Fraction { above: Int, below: Int }

pub spec fn one() -> Fraction { Fraction { above: 1, below: 1 } }

pub spec fn Fraction.times(self, other: Fraction) -> Fraction {
  Fraction { above: @above * other.above, below: @below * other.below }
}

// Only a step into a sample has a multiplier, and that's made of its source's weights alone.
pub spec fn step_multiplier(source: Portion, part: Portion) -> Fraction {
  if part.entry.kind != :sample { return one() }
  Fraction { above: weight_above(source).units, below: weight_below(source).units }
}

pub spec fn path_multiplier(path: [Portion]) -> Fraction {
  if path.size < 2 { return one() }
  step_multiplier(path[0], path[1]).times(path_multiplier(path[1..]))
}

// The product of the fractions that are shown along a path.
pub spec fn shown_multiplier(steps: [Step]) -> Fraction {
  first = steps.first() else return one()
  scaling = first.scaling else return shown_multiplier(steps[1..])
  Fraction { above: scaling.rest.units, below: scaling.sampled.units }.times(
    shown_multiplier(steps[1..])
  )
}

// Whether `estimated` is `weight` × `multiplier`, to within this many milligrams.
pub spec fn is_product(estimated: Kg, weight: Kg, multiplier: Fraction, milligrams: Int) -> Bool {
  error = estimated.units * multiplier.below - weight.units * multiplier.above
  multiplier.below > 0 and error.abs() <= milligrams * multiplier.below
}

// What was weighed at the end of a branch.
pub spec fn weight_at(end: Portion) -> Kg {
  if end.entry.kind.is_tally() { end.entry.weight } else { end.left() }
}

// Whether a path leads to fish that may be multiplied.
pub spec fn ends_in_bulk(path: [Portion]) -> Bool {
  path.last() is some(end) and is_end(end) and end.entry.kind != :counted
}

// Each step rounds twice at most, and what's lost above is only ever shared out, never multiplied.
pub proof fn path_keeps_to_multiplier(
  portion: Portion,
  scaled: Kg,
  id: Int,
  so_far: Fraction,
  error: Int,
) {
  spec path = path_of(portion, id)

  require ends_in_bulk(path), can_stand_for(portion, scaled)
  require is_product(scaled, portion.bulk(), so_far, error)

  claim is_product(
    handed_to(portion, scaled, id),
    weight_at(path[path.size - 1]),
    so_far.times(path_multiplier(path)),
    error + 2 * path.size,
  )

  path_has_bulk(portion, id)
  if portion.entry.id == id {
    if not portion.entry.kind.is_tally() {
      division.rest_is_fair(portion, scaled)
      share_keeps_product(
        rest_of(portion, scaled),
        scaled,
        portion.left(),
        portion.bulk(),
        so_far,
        error,
      )
    }
  } else {
    if way_to(portion, id) is some(at) {
      spec part = portion.parts[at]
      spec step = step_multiplier(portion, part)
      prove path[1..] == path_of(part, id)
      path_has_bulk(part, id)
      division.share_is_fair(portion, scaled, at)
      step_keeps_product(portion, scaled, at, so_far, error)
      path_keeps_to_multiplier(
        part,
        share_of(portion, scaled, at),
        id,
        so_far.times(step),
        error + 2,
      )
      order_is_free(so_far, step, path_multiplier(path[1..]))
    }
  }
}

pub proof fn steps_show_multiplier(steps: [Step], path: [Portion]) {
  require steps.size == path.size > 0, path_multiplier(path).below != 0
  require every i in 1..path.size { is_step_to(steps[i], path[i - 1], path[i]) }
  claim shown_multiplier(steps[1..]) == path_multiplier(path)

  if path.size > 1 { steps_show_multiplier(steps[1..], path[1..]) }
}

pub proof fn plain_steps_show_one(steps: [Step]) {
  require steps.all(step => step.scaling is none)
  claim shown_multiplier(steps) == one()

  if steps.size > 0 { plain_steps_show_one(steps[1..]) }
}

proof fn path_has_bulk(portion: Portion, id: Int) {
  require ends_in_bulk(path_of(portion, id))
  claim portion.bulk() > 0

  prove portion.bulk()
      == portion.left() + portion.parts.sum(part => part.entry.weight - part.counted)
    or portion.entry.kind == :counted

  if portion.entry.id != id and way_to(portion, id) is some(at) {
    path_has_bulk(portion.parts[at], id)
  }
}

proof fn step_keeps_product(portion: Portion, scaled: Kg, at: Int, so_far: Fraction, error: Int) {
  require 0 <= at < portion.parts.size, can_stand_for(portion, scaled)

  spec part = portion.parts[at]

  require portion.bulk() > 0, part.bulk() > 0, is_product(scaled, portion.bulk(), so_far, error)

  spec share = share_of(portion, scaled, at)
  claim is_product(share, part.bulk(), so_far.times(step_multiplier(portion, part)), error + 2)

  division.rest_is_fair(portion, scaled)
  division.share_is_fair(portion, scaled, at)
  if part.entry.kind == :sample {
    spec rest = rest_of(portion, scaled)
    spec above = weight_above(portion)
    spec below = weight_below(portion)
    spec step = step_multiplier(portion, part)
    prove part.bulk() <= below <= above <= portion.bulk()
    share_keeps_product(rest, scaled, above, portion.bulk(), so_far, error)
    samples_stand_for_rest(rest, above, below, so_far, error + 1)
    share_keeps_product(share, rest, part.bulk(), below, so_far.times(step), error + 1)
  } else {
    prove part.bulk() <= portion.bulk()
    share_keeps_product(share, scaled, part.bulk(), portion.bulk(), so_far, error)
  }
}

proof fn share_keeps_product(
  share: Kg,
  total: Kg,
  weight: Kg,
  whole: Kg,
  multiplier: Fraction,
  error: Int,
) {
  require 0 < weight <= whole, is_share(share, total, weight, whole)
  require is_product(total, whole, multiplier, error)
  claim is_product(share, weight, multiplier, error + 1)

  spec below = multiplier.below
  spec carried = total.units * below - whole.units * multiplier.above
  spec rounded = share.units * whole.units - total.units * weight.units
  spec missed = share.units * below - weight.units * multiplier.above

  // A share misses by its own part of what the total missed by, and by its rounding.
  prove missed * whole.units == carried * weight.units + rounded * below
  errors_add(missed, carried, rounded, weight.units, whole.units, below, error * below)
}

proof fn errors_add(
  missed: Int,
  carried: Int,
  rounded: Int,
  weight: Int,
  whole: Int,
  below: Int,
  most: Int,
) {
  require 0 < weight <= whole, below > 0, carried.abs() <= most, rounded.abs() <= whole
  require missed * whole == carried * weight + rounded * below
  claim missed.abs() <= most + below
}

proof fn samples_stand_for_rest(rest: Kg, above: Kg, below: Kg, so_far: Fraction, error: Int) {
  require below > 0, is_product(rest, above, so_far, error)
  claim is_product(
    rest,
    below,
    so_far.times(Fraction { above: above.units, below: below.units }),
    error,
  )
}

proof fn order_is_free(a: Fraction, b: Fraction, c: Fraction) {
  claim a.times(b).times(c) == a.times(b.times(c))
}
