// A portion of the catch, with all that was taken from it. The haul itself is the first portion.
import json { Json }
import ./entry { Entry, Kg }
import ./proofs/paths { entries_in, is_within, path_of }

pub type Portion {
  pub readonly entry: Entry,
  pub readonly parts: List<Portion>,
  pub readonly counted: Kg,  // The weight of the animals counted in full here, however far down.
}
  // What's taken from a portion never outweighs it, whether singly or all together.
  claim @parts.sum(part => part.entry.weight) <= @entry.weight
  claim every part in @parts { part.entry.weight <= @entry.weight }
  claim if @entry.kind.is_tally() { @parts.is_empty() }
  claim @counted
    == if @entry.kind == :counted { @entry.weight } else { @parts.sum(part => part.counted) }
  claim 0 <= @counted <= @entry.weight

// A saved portion is read through `Portion.new`, so a file is held to the same rules as a person.
pub data SavedPortion { entry: Entry, parts: List<Portion> = [] }
pub SavedPortion is Json
pub Portion is Json

pub Portion is StandIn {
  fn stand_in(self) -> SavedPortion { SavedPortion { entry: @entry, parts: @parts } }

  fn from_stand_in(take value: SavedPortion) -> Portion? {
    Portion(value.entry, value.parts) catch _ { return none }
  }
}

pub type Misfit = outweighed(source: Entry, parts: List<Portion>) | tally_with_parts(tally: Entry)

pub fn Portion.new(take entry: Entry, take parts: List<Portion> = []) -> Portion {
  spec fits = old (parts.sum(part => part.entry.weight) <= entry.weight)
  claim succeeds == if entry.kind.is_tally() { parts.is_empty() } else { fits }
  claim if succeeds { result.entry == entry and result.parts == parts }

  if entry.kind.is_tally() and not parts.is_empty() { fail Misfit.tally_with_parts(entry) }
  taken = parts.sum(part => part.entry.weight)
  if taken > entry.weight { fail Misfit.outweighed(entry, parts) }
  counted = if entry.kind == :counted { entry.weight } else { parts.sum(part => part.counted) }
  Portion { entry, parts, counted }
}

// The weight that hasn't been taken from this portion.
pub fn Portion.left(self) -> Kg { @entry.weight - @parts.sum(part => part.entry.weight) }

// The weight that a multiplier may apply to, which is all but the animals counted in full.
pub fn Portion.bulk(self) -> Kg { @entry.weight - @counted }

// Every entry, from this portion's own down, with each one before its parts.
pub fn Portion.entries(self) -> List<Entry> {
  claim result == entries_in(self)

  var entries: List<Entry> = [@entry]
  spec var done = 0
  for part in @parts {
    invariant entries == [@entry] + @parts[..done].flat_map(it => entries_in(it))

    entries.append(part.entries())
    spec done += 1
  }

  entries
}

// The number of steps in the longest path from this portion.
pub fn Portion.depth(self) -> Int {
  claim result >= 0
  claim every steps: Int { (result <= steps) == is_within(self, steps) }

  @parts.map(part => part.depth() + 1).max() else 0
}

// The portions from this one down to the one with this id. It's empty if there's no such id.
pub fn Portion.path_to(self, id: Int) -> List<Portion> {
  claim result == path_of(self, id)

  if @entry.id == id { return [copy self] }
  for part in @parts {
    var path = part.path_to(id)
    if path.is_empty() { continue }
    path.insert(0, copy self)
    return path
  }

  []
}

// The portion with this id, which may be this one or any below it.
pub fn Portion.find(self, id: Int) -> Portion? { @path_to(id).last() }

// The portion that the one with this id was taken from.
pub fn Portion.source_of(self, id: Int) -> Portion? {
  path = @path_to(id)
  path.get(path.size - 2)
}
