// The lemmas behind the claims on a haul's changes.
part of notes

// No two entries of a haul have the same id.
pub proof fn id_is_unique(notes: Notes, id: Int) {
  claim times_in(notes.root, id) <= 1

  spec entries = notes.root.entries()
  distinct_ids_count_once(entries, id)
  paths.entries_have_each_id(notes.root, id)
}

pub proof fn depth_is_limited(notes: Notes) { claim is_within(notes.root, max_steps) }

proof fn distinct_ids_count_once(entries: [Entry], id: Int) {
  require entries.all_distinct(entry => entry.id)
  claim entries.count(entry => entry.id == id) <= 1

  if entries.size > 0 { distinct_ids_count_once(entries[..entries.size - 1], id) }
}

proof fn source_is_above(notes: Notes, id: Int) {
  spec path = path_of(notes.root, id)

  require path.size >= 2

  spec source = path[path.size - 2]
  spec others = source.parts.filter(part => part.entry.id != id)
  claim path_of(notes.root, source.entry.id) == path[..path.size - 1]
  claim paths.way_to(source, id) is some(at)
    and source.parts[at] == path[path.size - 1]
    and others == source.parts.without(at)
  claim others.sum(part => part.entry.weight) <= source.entry.weight
  claim not source.entry.kind.is_tally()

  id_is_unique(notes, id)
  paths.path_to_stop(notes.root, id, path.size - 2)
  paths.end_is_a_part(notes.root, id)
  if paths.way_to(source, id) is some(at) {
    sum_without(source.parts, at, part => part.entry.weight.units)
  }
}

// Whether `changed` is the source of the end of this path, without that end.
spec fn is_source_without(changed: Portion, path: [Portion], id: Int) -> Bool {
  path.size >= 2
    and changed.entry == path[path.size - 2].entry
    and changed.parts == path[path.size - 2].parts.filter(part => part.entry.id != id)
}

proof fn source_can_lose(notes: Notes, id: Int, changed: Portion) {
  spec path = path_of(notes.root, id)

  require is_source_without(changed, path, id)

  spec source = path[path.size - 2]
  spec above = path_of(notes.root, source.entry.id)
  claim could_weigh(above, changed.entry.weight) and is_within(changed, max_steps + 1 - above.size)
  claim every line: Line {
    copies(changed, source_on(above, none), line) - copies(source, source_on(above, none), line)
      == -copies(path[path.size - 1], source.entry.id, line)
  }

  source_is_above(notes, id)
  depth_is_limited(notes)
  room.stop_is_within(notes.root, source.entry.id, max_steps)
}

proof fn others_keep_their_room(notes: Notes, id: Int, changed: Portion, rest: Notes) {
  spec path = path_of(notes.root, id)

  require is_source_without(changed, path, id), is_replaced(notes.root, changed, rest.root)

  claim keeps_room(notes.root, rest.root, id)

  spec source = path[path.size - 2]
  source_is_above(notes, id)
  id_is_unique(notes, source.entry.id)
  if paths.way_to(source, id) is some(at) {
    prove every other: Int {
      if other != source.entry.id and times_in(path[path.size - 1], other) == 0 {
        room.has_same_room(path_of(notes.root, other), path_of(rest.root, other))
      }
    } by {
      room.losing_a_part_keeps_room(source, at, changed, other)
      room.replacing_keeps_room(notes.root, changed, rest.root, other)
    }
  }
}

proof fn replacing_is_inside(before: Notes, changed: Portion, after: Notes) {
  require is_replaced(before.root, changed, after.root),
    times_in(before.root, changed.entry.id) == 1
  claim after.is_corrected_inside(before, changed.entry)

  spec path = path_of(before.root, changed.entry.id)
  spec was = path[path.size - 1].entry
  spec is_alike = changed.entry.kind == was.kind and changed.entry.weight == was.weight
  prove every id: Int {
    if is_inside(before.root, id, changed.entry.id) and (id != changed.entry.id or is_alike) {
      is_same_outside(before.root, after.root, id)
    }
  } by {
    neighbors.replacing_stays_inside(before.root, changed, after.root, id)
  }
}

proof fn changes_join(first: Notes, second: Notes, third: Notes, from_id: Int, to_id: Int) {
  require second.is_changed_around(first, from_id, from_id)
  require third.is_changed_around(second, to_id, to_id)
  claim third.is_changed_around(first, from_id, to_id)

  prove every id: Int {
    if is_inside(first.root, id, from_id) and is_inside(first.root, id, to_id) {
      is_same_outside(first.root, third.root, id)
    }
  } by {
    neighbors.same_entries_are_inside(first.root, second.root, id, to_id)
    neighbors.sameness_carries_on(first.root, second.root, third.root, id)
  }
}
