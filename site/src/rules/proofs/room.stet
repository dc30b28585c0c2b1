// When a haul has room for a change, for claims that a fair one isn't refused. None of this runs.
import ../entry { Kg }
import ../portion { Portion }
import ./lines { is_replaced, one_part_is_replaced }
import ./paths { is_within, only_way, path_of, times_in, way_to }

// Whether the end of a path could weigh this much, without outweighing what its source has to give.
pub spec fn could_weigh(path: [Portion], weight: Kg) -> Bool {
  path.size < 2 or weight - path[path.size - 1].entry.weight <= path[path.size - 2].left()
}

// Whether a part of this weight could be taken from the end of a path.
pub spec fn could_give(path: [Portion], weight: Kg) -> Bool {
  path.last() is some(source) and not source.entry.kind.is_tally() and weight <= source.left()
}

// Whether two paths are equally long, and end in the same entry with the same weight left.
pub spec fn has_same_room(a: [Portion], b: [Portion]) -> Bool {
  a.size == b.size
    and if a.last() is some(one) and b.last() is some(other) {
      one.entry == other.entry and one.left() == other.left()
    }
}

// Whether taking an entry away left the same room everywhere but in it and in its source.
pub spec fn keeps_room(before: Portion, after: Portion, id: Int) -> Bool {
  path = path_of(before, id)
  path.size >= 2 and every other: Int {
    if other != path[path.size - 2].entry.id and times_in(path[path.size - 1], other) == 0 {
      has_same_room(path_of(before, other), path_of(after, other))
    }
  }
}

pub proof fn stop_is_within(portion: Portion, id: Int, steps: Int) {
  spec path = path_of(portion, id)

  require is_within(portion, steps), path.size > 0

  claim is_within(path[path.size - 1], steps + 1 - path.size)

  if portion.entry.id != id and way_to(portion, id) is some(at) {
    stop_is_within(portion.parts[at], id, steps - 1)
  }
}

pub proof fn replacing_keeps_depth(before: Portion, changed: Portion, after: Portion, steps: Int) {
  require is_replaced(before, changed, after), times_in(before, changed.entry.id) == 1
  require is_within(before, steps)

  spec path = path_of(before, changed.entry.id)
  claim is_within(after, steps) == is_within(changed, steps + 1 - path.size)

  if way_to(before, changed.entry.id) is some(at) {
    one_part_is_replaced(before, changed, after, at)
    replacing_keeps_depth(before.parts[at], changed, after.parts[at], steps - 1)
  }
}

// A portion whose parts have been gone through is outweighed only if the changed one grew too much.
pub proof fn parts_fit(portion: Portion, changed: Portion, parts: [Portion]) {
  spec id = changed.entry.id

  require portion.entry.id != id, times_in(portion, id) <= 1, parts.size == portion.parts.size
  require every i, part in portion.parts {
    is_replaced(part, changed, parts[i]) and could_weigh(path_of(part, id), changed.entry.weight)
  }

  claim (parts.sum(part => part.entry.weight) <= portion.entry.weight)
    == could_weigh(path_of(portion, id), changed.entry.weight)

  if way_to(portion, id) is some(at) {
    only_way(portion, at, id)
    prove parts.map(part => part.entry.weight)
      == portion.parts.map(part => part.entry.weight).with_item_at(at, parts[at].entry.weight)
    prove parts.sum(part => part.entry.weight) - parts[at].entry.weight
      == portion.parts.sum(part => part.entry.weight) - portion.parts[at].entry.weight
  } else {
    prove every part in portion.parts { times_in(part, id) == 0 }
    prove parts.map(part => part.entry.weight) == portion.parts.map(part => part.entry.weight)
  }
}

pub proof fn losing_a_part_keeps_room(source: Portion, at: Int, changed: Portion, id: Int) {
  require 0 <= at < source.parts.size, source.entry.id != id, times_in(source.parts[at], id) == 0
  require changed.entry == source.entry, changed.parts == source.parts.without(at)
  claim has_same_room(path_of(source, id), path_of(changed, id))
}

pub proof fn replacing_keeps_room(before: Portion, changed: Portion, after: Portion, id: Int) {
  require is_replaced(before, changed, after), times_in(before, changed.entry.id) == 1

  spec path = path_of(before, changed.entry.id)
  spec replaced = path[path.size - 1]

  require changed.entry == replaced.entry,
    has_same_room(path_of(replaced, id), path_of(changed, id))

  claim after.entry == before.entry and has_same_room(path_of(before, id), path_of(after, id))

  if way_to(before, changed.entry.id) is some(at) {
    only_way(before, at, changed.entry.id)
    one_part_is_replaced(before, changed, after, at)
    replacing_keeps_room(before.parts[at], changed, after.parts[at], id)
    sum_with(before.parts, at, after.parts[at], part => part.entry.weight.units)
    prove every i, part in before.parts {
      (times_in(part, id) > 0) == (times_in(after.parts[i], id) > 0)
    }

    prove way_to(after, id) == way_to(before, id)
  }
}
