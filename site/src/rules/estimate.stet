// Scales what was weighed on deck up to the whole haul.
import ./division { can_stand_for, has_sample, rest_of, sampled_weight, share_of, share_out }
import ./entry { Count, Entry, Fate, Fish, Kg, max_weight, units_in_a_fish }
import ./means { Mean, Setting }
import ./portion { Portion }
import ./proofs/givers { givers_in, is_mean_due, setting_of }
import ./proofs/paths { nearest_fate, one_if, path_of, times_in, way_to }

part proofs/estimate

pub type Basis =
  | counted  // Animals that were counted in full.
  | weighed  // Fish that weren't in any sample, so that their weight is the real one.
  | sampled  // Fish in a sample, which stand for others.

// The end of a branch, as it was recorded. That's a tally, or else what's left of a portion that
// has no sample, which has that portion's id and no species.
pub data Record { id: Int, species: Text?, fate: Fate, basis: Basis, weight: Kg, count: Count? }

// What a record comes to in the whole haul.
pub type Finding {
  pub readonly record: Record,
  pub readonly weight: Kg,
  pub readonly number: Fish?,
  pub readonly mean: Mean?,  // The mean weight that was used, if any was.
}
  // Only a sample is ever multiplied.
  claim @record.basis == :sampled
    or (@weight == @record.weight
      and (@number == as_fish(@record.count) or @is_number_worked_out()))
  // Nobody is told of less than the observer saw for herself.
  claim 0 < @record.weight <= @weight <= max_weight
  // A count is scaled as its weight is, so finely that adding many of them up loses no fish. One
  // fish is 10,000 units, which the claims spell out so that they don't lean on the code's
  // constant.
  claim (@number is none) == (@record.count is none and @mean is none)
  claim if @number is some(number) and @record.count is some(count) {
    2 * (number.units * @record.weight.units - 10_000 * count * @weight.units).abs()
      <= @record.weight.units
  }
  // A tie is rounded up, so the weights leave no choice of number. (2a + b) / 2b is a ÷ b to the
  // nearest unit.
  claim if @number is some(number) and @record.count is some(count) {
    number.units
      == (20_000 * count * @weight.units + @record.weight.units) / (2 * @record.weight.units)
  }
  // Fish that weren't counted are their weight over their mean weight, just as finely.
  claim if @record.count is none and @number is some(number) and @mean is some(mean) {
    number.units
      == (20_000 * mean.count * @weight.units + mean.weight.units) / (2 * mean.weight.units)
  }

pub fn Finding.is_number_worked_out(self) -> Bool { @mean is not none and @record.count is none }

pub fn Finding.is_weight_worked_out(self) -> Bool {
  @mean is not none and @record.count is not none
}

// The number of fish on deck, whether they were counted or worked out.
pub fn Finding.number_on_deck(self) -> Fish? {
  if @record.count is some(count) {
    Fish.units(units_in_a_fish * count)
  } else {
    @mean?.fish_in(@record.weight)
  }
}

spec fn as_fish(count: Count?) -> Fish? { count.map(it => Fish.units(10_000 * it)) }

// What a portion takes over from those that it came through.
data Context { fate: Fate = :unrecorded, basis: Basis = :weighed }

fn Context.enter(self, entry: Entry) -> Context {
  claim if entry.kind != :counted {
    (result.basis == :sampled) == (entry.kind == :sample or @basis == :sampled)
  }

  basis = match entry.kind {
    :sample => Basis.sampled
    :counted => Basis.counted
    :sorted | :species => @basis
  }

  Context { fate: entry.fate_within(@fate), basis }
}

fn Context.tally(self, entry: Entry) -> Record {
  Record {
    id: entry.id,
    species: entry.name,
    fate: @fate,
    basis: @basis,
    weight: entry.weight,
    count: entry.count,
  }
}

fn Context.unidentified(self, portion: Portion) -> Record {
  Record {
    id: portion.entry.id,
    species: none,
    fate: @fate,
    basis: @basis,
    weight: portion.left(),
    count: none,
  }
}

// Each tally once, and what's left of each portion that no sample speaks for.
spec fn records_of(portion: Portion, outer: Context) -> [Record] {
  context = outer.enter(portion.entry)
  if portion.entry.kind.is_tally() { return [context.tally(portion.entry)] }
  below = portion.parts.flat_map(part => records_of(part, context))
  if has_sample(portion) or portion.left() == 0 {
    below
  } else {
    below + [context.unidentified(portion)]
  }
}

// These two read the tree directly, so that they share no slip with the records above.
spec fn animals_in(portion: Portion) -> [(Text?, Kg, Fish?)] {
  entry = portion.entry
  if entry.kind == :counted { return [(entry.name, entry.weight, as_fish(entry.count))] }
  portion.parts.flat_map(part => animals_in(part))
}

spec fn unsampled_in(portion: Portion) -> Kg {
  if portion.entry.kind.is_tally() { return 0 }
  is_sampled = portion.parts.any(part => part.entry.kind == :sample)
  own: Kg = if is_sampled { 0 } else { portion.left() }
  own + portion.parts.sum(part => unsampled_in(part))
}

spec fn animals_found(findings: [Finding]) -> [(Text?, Kg, Fish?)] {
  findings.flat_map(it => if it.record.basis == :counted {
    [(it.record.species, it.weight, it.number)]
  } else {
    []
  })
}

spec fn unidentified_weight(findings: [Finding]) -> Kg {
  findings.sum(it => if it.record.species is none { it.weight } else { 0 })
}

// A branch ends in a tally, or in what's left of a portion that has no sample.
pub spec fn is_end(portion: Portion) -> Bool {
  portion.entry.kind.is_tally() or (portion.left() > 0 and not has_sample(portion))
}

// How many branches end at an entry with this id.
pub spec fn ends_in(portion: Portion, id: Int) -> Int {
  one_if(portion.entry.id == id and is_end(portion)) + portion.parts.sum(part => ends_in(part, id))
}

// Whether this is the record for the end of a path. It shares nothing with `Context`.
pub spec fn is_record_of(record: Record, path: [Portion]) -> Bool {
  end = path.last() else return false
  is_as_weighed(record, end)
    and record.fate == nearest_fate(path)
    and record.basis == basis_of(path)
}

pub spec fn is_as_weighed(record: Record, end: Portion) -> Bool {
  entry = end.entry
  record.id == entry.id
    and is_end(end)
    and if entry.kind is :species | :counted {
      record.species == entry.name and record.weight == entry.weight and record.count == entry.count
    } else {
      record.species is none and record.weight == end.left() and record.count is none
    }
}

pub spec fn basis_of(path: [Portion]) -> Basis {
  if path.last()?.entry.kind == :counted { return :counted }
  if path.any(it => it.entry.kind == :sample) { :sampled } else { :weighed }
}

// The weight that's handed down a path to its end, if this portion's bulk stands for `scaled`.
pub spec fn handed_to(portion: Portion, scaled: Kg, id: Int) -> Kg {
  if portion.entry.id == id {
    return if portion.entry.kind.is_tally() {
      scaled + portion.counted
    } else {
      rest_of(portion, scaled)
    }
  }

  at = way_to(portion, id) else return 0
  handed_to(portion.parts[at], share_of(portion, scaled, at), id)
}

// Whether a finding has the mean weight that's handed down its path, if it needs one.
pub spec fn has_mean_due(finding: Finding, portion: Portion, setting: Setting) -> Bool {
  id = finding.record.id
  if times_in(portion, id) > 1 { return true }
  end = path_of(portion, id).last() else return false
  is_mean_due(finding.mean, end.entry, givers_in(setting_of(portion, setting, id), end.entry))
}

pub fn estimate(haul: Portion) -> List<Finding> {
  // No fish is counted twice, and none is lost.
  claim result.sum(finding => finding.weight) == haul.entry.weight
  claim result.map(finding => finding.record) == records_of(haul, Context {})

  // Each animal that was counted in full is there once, with just its own weight and count.
  claim animals_found(result) == animals_in(haul)

  // Fish that nobody sampled are never given a species.
  claim unidentified_weight(result) >= unsampled_in(haul)

  // Each end of a branch has one estimate, with what was weighed there and the nearest fate above.
  claim every id: Int {
    result.count(finding => finding.record.id == id) == ends_in(haul, id)
  }

  claim every finding in result {
    id = finding.record.id
    if times_in(haul, id) <= 1 { is_record_of(finding.record, path_of(haul, id)) }
  }

  // An estimate depends only on its path. promises.stet says what follows from that.
  claim every finding in result {
    id = finding.record.id
    if times_in(haul, id) <= 1 { finding.weight == handed_to(haul, haul.bulk(), id) }
  }

  claim every finding in result { has_mean_due(finding, haul, Setting {}) }

  findings_in(haul, haul.bulk(), Context {}, Setting {})
}

// `scaled` is the weight in the haul that this portion's bulk stands for.
fn findings_in(portion: Portion, scaled: Kg, outer: Context, setting: Setting) -> List<Finding> {
  proved require can_stand_for(portion, scaled) and outer.basis != :counted
  proved require outer.enter(portion.entry).basis == :sampled or scaled == portion.bulk()
  claim result.sum(finding => finding.weight) == scaled + portion.counted
  claim result.map(finding => finding.record) == records_of(portion, outer)
  claim animals_found(result) == animals_in(portion)
  claim unidentified_weight(result) >= unsampled_in(portion)
  claim every id: Int {
    result.count(finding => finding.record.id == id) == ends_in(portion, id)
  }

  claim every finding in result { is_traced(finding, portion, scaled, outer) }
  claim every finding in result { has_mean_due(finding, portion, setting) }

  context = outer.enter(portion.entry)
  if portion.entry.kind.is_tally() {
    mean = setting.mean_for(portion.entry)
    return [Finding(context.tally(portion.entry), scaled + portion.counted, mean)]
  }

  division = share_out(portion, scaled)
  inside = setting.enter(portion.entry, portion.parts)
  var findings = List<Finding>()
  for at, part in portion.parts {
    invariant findings.sum(finding => finding.weight)
      == division.shares[..at].sum() + portion.parts[..at].sum(done => done.counted)
    invariant findings.map(finding => finding.record)
      == portion.parts[..at].flat_map(done => records_of(done, context))
    invariant animals_found(findings) == portion.parts[..at].flat_map(done => animals_in(done))
    invariant unidentified_weight(findings) >= portion.parts[..at].sum(done => unsampled_in(done))
    invariant every id: Int {
      findings.count(finding => finding.record.id == id)
        == portion.parts[..at].sum(done => ends_in(done, id))
    }

    invariant every finding in findings { is_traced(finding, portion, scaled, outer) }
    invariant every finding in findings { has_mean_due(finding, portion, setting) }

    found = findings_in(part, division.shares[at], context, inside)
    prove every finding in found { is_traced(finding, portion, scaled, outer) } by {
      traced_from_source(finding, portion, scaled, at, outer)
    }

    prove every finding in found { has_mean_due(finding, portion, setting) } by {
      mean_is_from_source(finding, portion, setting, at)
    }

    findings.append(found)
  }

  prove findings.sum(finding => finding.weight) == division.shares.sum() + portion.counted
  if sampled_weight(portion) == 0 and portion.left() > 0 {
    findings.push(Finding(context.unidentified(portion), division.rest, none))
  }

  findings
}

fn Finding.new(take record: Record, weight: Kg, mean: Mean?) -> Finding {
  proved require 0 < record.weight <= weight <= max_weight
  proved require record.basis == :sampled or weight == record.weight
  claim result.record == record and result.weight == weight and result.mean == mean

  // Fish that were counted go by their own mean weight.
  size = if record.count is some(count) { Mean { weight: record.weight, count } } else { mean }
  Finding { record, weight, number: size?.fish_in(weight), mean }
}
