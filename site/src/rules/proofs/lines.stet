// A haul as the lines of a notebook, for claims about what a change does. None of this runs.
import ../entry { Entry }
import ../portion { Portion }
import ./paths { one_if, only_way, path_of, times_in, way_to }

// An entry, and the portion that it was taken from. The haul itself has no source.
pub spec data Line { source_id: Int?, entry: Entry }

// How often a line is in a portion that was taken from this source.
pub spec fn copies(portion: Portion, source_id: Int?, line: Line) -> Int {
  one_if(line == Line { source_id, entry: portion.entry })
    + portion.parts.sum(part => copies(part, portion.entry.id, line))
}

// The id of the portion that the end of a path was taken from, or else the path's own source.
pub spec fn source_on(path: [Portion], outer_id: Int?) -> Int? {
  if path.size < 2 { outer_id } else { path[path.size - 2].entry.id }
}

// Whether `after` is `before` with `changed` in place of the portion that has its id.
pub spec fn is_replaced(before: Portion, changed: Portion, after: Portion) -> Bool {
  if before.entry.id == changed.entry.id { return after == changed }
  after.entry == before.entry
    and after.parts.size == before.parts.size
    and every i in 0..before.parts.size { is_replaced(before.parts[i], changed, after.parts[i]) }
}

pub proof fn absent_is_not_replaced(before: Portion, changed: Portion, after: Portion) {
  require is_replaced(before, changed, after), times_in(before, changed.entry.id) == 0
  claim after == before

  prove every i in 0..before.parts.size { after.parts[i] == before.parts[i] } by {
    absent_is_not_replaced(before.parts[i], changed, after.parts[i])
  }
}

pub proof fn one_part_is_replaced(before: Portion, changed: Portion, after: Portion, at: Int) {
  require is_replaced(before, changed, after), times_in(before, changed.entry.id) <= 1
  require way_to(before, changed.entry.id) == at
  claim after.parts.size == before.parts.size
    and after.parts == before.parts.with_item_at(at, after.parts[at])

  prove every i in 0..before.parts.size { i == at or after.parts[i] == before.parts[i] } by {
    absent_is_not_replaced(before.parts[i], changed, after.parts[i])
  }
}

pub proof fn replacing_swaps_lines(
  before: Portion,
  changed: Portion,
  after: Portion,
  outer_id: Int?,
  line: Line,
) {
  require is_replaced(before, changed, after), times_in(before, changed.entry.id) == 1

  spec path = path_of(before, changed.entry.id)
  spec source_id = source_on(path, outer_id)
  claim copies(after, outer_id, line) - copies(before, outer_id, line)
    == copies(changed, source_id, line) - copies(path[path.size - 1], source_id, line)

  if way_to(before, changed.entry.id) is some(at) {
    one_part_is_replaced(before, changed, after, at)
    replacing_swaps_lines(before.parts[at], changed, after.parts[at], before.entry.id, line)
    sum_with(before.parts, at, after.parts[at], part => copies(part, before.entry.id, line))
  }
}
