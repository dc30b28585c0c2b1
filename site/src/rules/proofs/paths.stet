// Words for claims about where an entry is in a haul. None of this runs.
import ../entry { Entry, Fate }
import ../portion { Portion }

pub spec fn one_if(condition: Bool) -> Int {
  if condition { 1 } else { 0 }
}

// How many entries have this id, from this portion's own down.
pub spec fn times_in(portion: Portion, id: Int) -> Int {
  claim result >= 0

  one_if(portion.entry.id == id) + portion.parts.sum(part => times_in(part, id))
}

// This shows that a recursion ends, where it also hands a setting down.
pub spec fn size_of(portion: Portion) -> Int {
  claim result >= 1 and every part in portion.parts { size_of(part) < result }

  1 + portion.parts.sum(part => size_of(part))
}

pub spec fn entries_in(portion: Portion) -> [Entry] {
  [portion.entry] + portion.parts.flat_map(part => entries_in(part))
}

// The position of the part that the way to an entry goes through.
pub spec fn way_to(portion: Portion, id: Int) -> Int? {
  claim if result is some(at) {
    0 <= at < portion.parts.size and 0 < times_in(portion.parts[at], id) <= times_in(portion, id)
  }

  claim (result is none) == (times_in(portion, id) == one_if(portion.entry.id == id))

  portion.parts.find_where(part => times_in(part, id) > 0)
}

// The portions from this one down to the one with this id.
pub spec fn path_of(portion: Portion, id: Int) -> [Portion] {
  claim (result.size > 0) == (times_in(portion, id) > 0)
  claim if result.size > 0 {
    result[0] == portion and result[result.size - 1].entry.id == id
  }

  if portion.entry.id == id { return [portion] }
  at = way_to(portion, id) else return []
  [portion] + path_of(portion.parts[at], id)
}

// Whether no path from this portion has more than this many steps.
pub spec fn is_within(portion: Portion, steps: Int) -> Bool {
  steps >= 0 and every part in portion.parts { is_within(part, steps - 1) }
}

// The fate that was recorded furthest down a path.
pub spec fn nearest_fate(path: [Portion]) -> Fate {
  claim (result == :unrecorded) == path.all(it => it.entry.fate == :unrecorded)
  claim every i in 0..path.size {
    is_last = every later in i + 1..path.size { path[later].entry.fate == :unrecorded }
    if is_last and path[i].entry.fate != :unrecorded { result == path[i].entry.fate }
  }

  first = path.first() else return :unrecorded
  below = nearest_fate(path[1..])
  if below == :unrecorded { first.entry.fate } else { below }
}

// If an id is used once, the way to it is through whichever part has it.
pub proof fn only_way(portion: Portion, at: Int, id: Int) {
  require 0 <= at < portion.parts.size
  require times_in(portion, id) <= 1, times_in(portion.parts[at], id) > 0
  claim portion.entry.id != id and way_to(portion, id) == at
  claim times_in(portion, id) == 1 and times_in(portion.parts[at], id) == 1
  claim every i, part in portion.parts { i == at or times_in(part, id) == 0 }
  claim path_of(portion, id) == [portion] + path_of(portion.parts[at], id)

  sum_without(portion.parts, at, part => times_in(part, id))
}

pub proof fn entries_have_each_id(portion: Portion, id: Int) {
  claim entries_in(portion).count(entry => entry.id == id) == times_in(portion, id)

  prove every part in portion.parts {
    entries_in(part).count(entry => entry.id == id) == times_in(part, id)
  } by {
    entries_have_each_id(part, id)
  }

  parts_have_each_id(portion.parts, id)
}

proof fn parts_have_each_id(parts: [Portion], id: Int) {
  require every part in parts {
    entries_in(part).count(entry => entry.id == id) == times_in(part, id)
  }

  claim parts.flat_map(part => entries_in(part)).count(entry => entry.id == id)
    == parts.sum(part => times_in(part, id))

  if parts.size > 0 { parts_have_each_id(parts[..parts.size - 1], id) }
}

// The path to a portion that another path goes through is the top of that path.
pub proof fn path_to_stop(portion: Portion, id: Int, stop: Int) {
  spec path = path_of(portion, id)

  require 0 <= stop < path.size, times_in(portion, path[stop].entry.id) <= 1

  claim path_of(portion, path[stop].entry.id) == path[..stop + 1]

  if stop > 0 and way_to(portion, id) is some(at) {
    spec stop_id = path[stop].entry.id
    path_to_stop(portion.parts[at], id, stop - 1)
    only_way(portion, at, stop_id)
  }
}

pub proof fn fate_of_longer_path(path: [Portion]) {
  require path.size > 0

  spec own = path[path.size - 1].entry.fate
  claim nearest_fate(path)
    == if own == :unrecorded { nearest_fate(path[..path.size - 1]) } else { own }

  if path.size > 1 { fate_of_longer_path(path[1..]) }
}

pub proof fn path_is_within(portion: Portion, id: Int, steps: Int) {
  require is_within(portion, steps)
  claim path_of(portion, id).size <= steps + 1

  if way_to(portion, id) is some(at) { path_is_within(portion.parts[at], id, steps - 1) }
}

// The end of a path is the only part of its source that has its id.
pub proof fn end_is_a_part(portion: Portion, id: Int) {
  spec path = path_of(portion, id)

  require path.size >= 2, times_in(portion, id) <= 1

  spec source = path[path.size - 2]
  claim way_to(source, id) is some(at)
    and source.parts[at] == path[path.size - 1]
    and source.parts.filter(part => part.entry.id != id) == source.parts.without(at)

  if way_to(portion, id) is some(at) {
    only_way(portion, at, id)
    if path.size > 2 {
      end_is_a_part(portion.parts[at], id)
    } else {
      prove every i, part in portion.parts { (part.entry.id == id) == (i == at) }
      filter_drops_one(portion.parts, at, id)
    }
  }
}

proof fn filter_drops_one(parts: [Portion], at: Int, id: Int) {
  require 0 <= at < parts.size, every i, part in parts { (part.entry.id == id) == (i == at) }
  claim parts.filter(part => part.entry.id != id) == parts.without(at)
}
