// Adds the findings up by species and fate.
import fields
import ./entry { Fate, Fish, Kg }
import ./estimate { Basis, Finding }

pub data Amount {
  weight: Kg,
  number: Fish,
  uncounted: Kg,  // `number` leaves out these fish, which have no count and no mean weight.
  has_worked_out_number: Bool = false,
  has_worked_out_weight: Bool = false,
}

// The unidentified catch has no species.
pub data Total { species: Text?, kept: Amount, discarded: Amount, unrecorded: Amount, all: Amount }

pub Amount is fields.Fields
pub Total is fields.Fields

// How the haul's weight is known.
pub data Balance { scaled: Kg, weighed: Kg, counted: Kg, unidentified: Kg }

// The two parts of a species that's both counted in full and sampled, which may be the same fish.
pub data Overlap { counted: Amount, scaled: Amount }

pub fn amount_of(findings: [Finding], is_wanted: pure fn(Finding) -> Bool) -> Amount {
  claim is_sum_of(result, findings.filter(is_wanted))

  Amount {
    weight: findings.sum(it => if is_wanted(it) { it.weight } else { 0 }),
    number: findings.sum(it => if is_wanted(it) { it.number else 0 } else { 0 }),
    uncounted: findings.sum(it => if is_wanted(it) and it.number is none { it.weight } else { 0 }),
    has_worked_out_number: findings.any(it => is_wanted(it) and it.is_number_worked_out()),
    has_worked_out_weight: findings.any(it => is_wanted(it) and it.is_weight_worked_out()),
  }
}

// Whether an amount has just these findings in it.
spec fn is_sum_of(amount: Amount, findings: [Finding]) -> Bool {
  amount.weight == findings.sum(it => it.weight)
    and amount.number == findings.sum(it => it.number else 0)
    and amount.uncounted == findings.sum(it => if it.number is none { it.weight } else { 0 })
    and amount.has_worked_out_number == findings.any(it => it.is_number_worked_out())
    and amount.has_worked_out_weight == findings.any(it => it.is_weight_worked_out())
}

// Adds up these findings, whatever their species, under one name.
pub fn total_of(species: Text?, findings: [Finding]) -> Total {
  claim result.species == species
  claim result.kept.weight + result.discarded.weight + result.unrecorded.weight == result.all.weight
  claim result.kept.number + result.discarded.number + result.unrecorded.number == result.all.number

  // Each weight, number and uncounted weight is under its own fate.
  claim is_sum_of(result.kept, findings.filter(it => it.record.fate == :kept))
  claim is_sum_of(result.discarded, findings.filter(it => it.record.fate == :discarded))
  claim is_sum_of(result.unrecorded, findings.filter(it => it.record.fate == :unrecorded))
  claim is_sum_of(result.all, findings)

  // A number never passes for the whole number while it leaves fish out.
  claim (result.all.uncounted == 0) == findings.all(it => it.number is not none)

  prove findings.filter(_ => true) == findings
  proof uncounted_fish_have_weight(findings)
  Total {
    species,
    kept: amount_of(findings, it => it.record.fate == :kept),
    discarded: amount_of(findings, it => it.record.fate == :discarded),
    unrecorded: amount_of(findings, it => it.record.fate == :unrecorded),
    all: amount_of(findings, _ => true),
  }
}

proof fn uncounted_fish_have_weight(findings: [Finding]) {
  spec uncounted = findings.sum(it => if it.number is none { it.weight } else { 0 })
  claim uncounted >= 0 and (uncounted == 0) == findings.all(it => it.number is not none)

  if findings.size > 0 { uncounted_fish_have_weight(findings[1..]) }
}

// One total for each species, heaviest first, and then the unidentified catch.
pub fn by_species(findings: [Finding]) -> List<Total> {
  claim result.sum(total => total.all.weight) == findings.sum(it => it.weight)
  claim every total in result {
    total == total_of(total.species, findings.filter(it => it.record.species == total.species))
  }

  // Each species that was found has exactly one row, and no other has any.
  claim result.all_distinct(total => total.species)
  claim every it in findings { result.any(total => total.species == it.record.species) }
  claim every total in result { findings.any(it => it.record.species == total.species) }

  groups = findings.group_by(it => it.record.species)
  proof sum_by_groups(findings, it => it.record.species, groups, it => it.weight.units)
  var totals = groups.map((species, group) => total_of(species, group))
  prove every total in totals {
    total == total_of(total.species, findings.filter(it => it.record.species == total.species))
  }

  prove every total in totals { findings.any(it => it.record.species == total.species) }
  totals.sort_by(total => (total.species is none, -total.all.weight.units))
  totals
}

pub fn overlap_of(species: Str, findings: [Finding]) -> Overlap? {
  spec counted_part =
    findings.filter(it => it.record.species == species and it.record.basis == :counted)
  spec scaled_part =
    findings.filter(it => it.record.species == species and it.record.basis == :sampled)
  claim (result is none) == (counted_part.is_empty() or scaled_part.is_empty())
  claim if result is some(overlap) {
    is_sum_of(overlap.counted, counted_part) and is_sum_of(overlap.scaled, scaled_part)
  }

  own = findings.filter(it => it.record.species == species)
  if not own.any(it => it.record.basis == :counted) { return none }
  if not own.any(it => it.record.basis == :sampled) { return none }
  Overlap {
    counted: amount_of(
      findings,
      it => it.record.species == species and it.record.basis == :counted,
    ),
    scaled: amount_of(findings, it => it.record.species == species and it.record.basis == :sampled),
  }
}

pub fn balance_of(findings: [Finding]) -> Balance {
  claim result.scaled + result.weighed + result.counted + result.unidentified
    == findings.sum(it => it.weight)

  // Weight with no species is unidentified, even in a sample. The rest goes by how it was found.
  spec named = findings.filter(it => it.record.species is not none)
  claim result.unidentified == findings.filter(it => it.record.species is none).sum(it => it.weight)
  claim result.scaled == named.filter(it => it.record.basis == :sampled).sum(it => it.weight)
  claim result.weighed == named.filter(it => it.record.basis == :weighed).sum(it => it.weight)
  claim result.counted == named.filter(it => it.record.basis == :counted).sum(it => it.weight)

  Balance {
    scaled: identified_weight(findings, :sampled),
    weighed: identified_weight(findings, :weighed),
    counted: identified_weight(findings, :counted),
    unidentified: amount_of(findings, it => it.record.species is none).weight,
  }
}

fn identified_weight(findings: [Finding], basis: Basis) -> Kg {
  amount_of(findings, it => it.record.species is not none and it.record.basis == basis).weight
}
