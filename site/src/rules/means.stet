// The mean weight of alike fish, which stands in for a figure that wasn't typed.
import ./entry { Count, Entry, Fate, Fish, Kg, milligrams_in_a_hundredth, units_in_a_fish }
import ./portion { Portion }
import ./proofs/givers { alike_in, givers_in, is_mean_due }

// It's kept as its two totals, so that it's never rounded.
pub data Mean { weight: Kg, count: Int } where weight > 0, count > 0

// All that a mean weight may come from, for the entries that were taken straight from one portion.
pub data Setting {
  fate: Fate = :unrecorded,
  parts: [Portion] = [],
  beside: [Portion] = [],  // For a sample, all of its source's parts. Its pool is among them.
}

// The setting inside one of this setting's parts.
pub fn Setting.enter(self, entry: Entry, parts: [Portion]) -> Setting {
  Setting {
    fate: entry.fate_within(@fate),
    parts,
    beside: if entry.kind == :sample { @parts } else { [] },
  }
}

// The setting that an entry is in, given the path to it from the haul.
pub fn Setting.at_end_of(path: [Portion]) -> Setting { Setting {}.after(path[..path.size - 1]) }

// The setting inside the last portion of a path that starts in this one.
fn Setting.after(self, path: [Portion]) -> Setting {
  first = path.first() else return self
  @enter(first.entry, first.parts).after(path[1..])
}

// The entries that give an entry its mean weight.
pub fn Setting.givers(self, entry: Entry) -> List<Entry> {
  claim if entry.kind.is_tally() { result == givers_in(self, entry) }

  own = alike_among(@parts, entry, @fate)
  if not own.is_empty() { return own }

  // A sample has no fate of its own, so this one applies throughout the pool.
  @beside.flat_map(part => if part.entry.kind == :sample {
    alike_among(part.parts, entry, @fate)
  } else {
    []
  })
}

fn alike_among(parts: [Portion], entry: Entry, fate: Fate) -> List<Entry> {
  claim if entry.kind.is_tally() { result == alike_in(parts, entry, fate) }

  parts.flat_map(part => if can_give(part.entry, entry, fate) { [part.entry] } else { [] })
}

fn can_give(giver: Entry, entry: Entry, fate: Fate) -> Bool {
  giver.is_weighed
    and giver.count is not none
    and giver.kind == entry.kind
    and giver.name == entry.name
    and giver.fate_within(fate) == entry.fate_within(fate)
}

// Returns none if the entry has no mean weight, or has no need of one.
pub fn Setting.mean_for(self, entry: Entry) -> Mean? {
  claim is_mean_due(result, entry, givers_in(self, entry))

  if not entry.lacks_a_figure() { return none }
  givers = @givers(entry)
  if givers.is_empty() { return none }
  Mean { weight: givers.sum(it => it.weight), count: givers.sum(it => it.count else 0) }
}

// The weight of one fish to the milligram, which is only for showing.
pub fn Mean.rounded(self) -> Kg { Kg.units(nearest(@weight.units, @count)) }

// The number of fish in a weight, to four decimals, with halves up.
pub fn Mean.fish_in(self, weight: Kg) -> Fish {
  Fish.units(nearest(units_in_a_fish * i128(@count) * weight.units, @weight.units))
}

// The weight of some fish, to the nearest 0.01 kg, with halves up.
pub fn Mean.weight_of(self, count: Count) -> Kg {
  // 0.01 kg is 10,000 mg. The claims spell that out, so that they don't lean on the code's
  // constant.
  spec excess = result.units * @count - count * @weight.units
  claim result.units % 10_000 == 0 and -5000 * @count < excess <= 5000 * @count
  claim result.units == 10_000 * ((2 * count * @weight.units + 10_000 * @count) / (20_000 * @count))

  hundredths = nearest(i128(count) * @weight.units, milligrams_in_a_hundredth * @count)
  Kg.units(milligrams_in_a_hundredth * hundredths)
}

// The whole number that's nearest to a fraction, with halves up. Division rounds down, so a half is
// added first, and doubling the top and the bottom keeps that half exact.
fn nearest(top: i128, bottom: Int) -> Int { Int((2 * top + bottom) / (2 * bottom)) }

expect [nearest(4, 3), nearest(5, 3), nearest(3, 2), nearest(6, 3)] == [1, 2, 2, 2]
