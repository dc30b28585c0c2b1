// Adds the findings up by species and fate.
import fields
import ./entry { Fate, Kg }
import ./estimate { Basis, Finding }

// `number` leaves out the fish that were weighed but not counted, whose weight is `uncounted`.
pub data Amount { weight: Kg, number: Int, uncounted: Kg }

// The unidentified catch has no species.
pub data Total { species: Text?, kept: Amount, discarded: Amount, unrecorded: Amount, all: Amount }

pub Amount is fields.Fields
pub Total is fields.Fields

// How the haul's weight is known.
pub data Balance { scaled: Kg, weighed: Kg, counted: Kg, unidentified: Kg }

pub fn amount_of(findings: [Finding], is_wanted: pure fn(Finding) -> Bool) -> Amount {
  Amount {
    weight: findings.sum(it => if is_wanted(it) { it.weight } else { 0 }),
    number: findings.sum(it => if is_wanted(it) { it.number else 0 } else { 0 }),
    uncounted: findings.sum(it => if is_wanted(it) and it.number is none { it.weight } else { 0 }),
  }
}

// Adds up these findings, whatever their species, under one name.
pub fn total_of(species: Text?, findings: [Finding]) -> Total {
  claim result.species == species
  claim result.all.weight == findings.sum(it => it.weight)
  claim result.kept.weight
    == findings.sum(it => if it.record.fate == :kept { it.weight } else { 0 })
  claim result.discarded.weight
    == findings.sum(it => if it.record.fate == :discarded { it.weight } else { 0 })
  claim result.kept.weight + result.discarded.weight + result.unrecorded.weight == result.all.weight
  claim result.all.number == findings.sum(it => it.number else 0)
  claim result.kept.number + result.discarded.number + result.unrecorded.number == result.all.number

  Total {
    species,
    kept: amount_of(findings, it => it.record.fate == :kept),
    discarded: amount_of(findings, it => it.record.fate == :discarded),
    unrecorded: amount_of(findings, it => it.record.fate == :unrecorded),
    all: amount_of(findings, _ => true),
  }
}

// One total for each species, heaviest first, and then the unidentified catch.
pub fn by_species(findings: [Finding]) -> List<Total> {
  claim result.sum(total => total.all.weight) == findings.sum(it => it.weight)
  claim every total in result {
    total == total_of(total.species, findings.filter(it => it.record.species == total.species))
  }

  groups = findings.group_by(it => it.record.species)
  proof sum_by_groups(findings, it => it.record.species, groups, it => it.weight.units)
  var totals = groups.map((species, group) => total_of(species, group))
  prove every total in totals {
    total == total_of(total.species, findings.filter(it => it.record.species == total.species))
  }

  totals.sort_by(total => (total.species is none, -total.all.weight.units))
  totals
}

pub fn balance_of(findings: [Finding]) -> Balance {
  claim result.scaled + result.weighed + result.counted + result.unidentified
    == findings.sum(it => it.weight)

  Balance {
    scaled: identified_weight(findings, :sampled),
    weighed: identified_weight(findings, :weighed),
    counted: identified_weight(findings, :counted),
    unidentified: amount_of(findings, it => it.record.species is none).weight,
  }
}

fn identified_weight(findings: [Finding], basis: Basis) -> Kg {
  amount_of(findings, it => it.record.species is not none and it.record.basis == basis).weight
}
