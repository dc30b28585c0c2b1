// A whole haul, and the changes that can be made to it. Each gives a new haul, or fails with the
// reason and leaves the old one as it was.
import json { Json }
import ./entry { Entry, Fate, Weight }
import ./lines { Line, copies, is_replaced, source_on }
import ./neighbors { is_inside, is_same_outside }
import ./paths { is_within, nearest_fate, one_if, path_of, times_in }
import ./portion { Misfit, Portion }
import ./room { could_give, could_weigh, keeps_room }

pub const haul_id = 0

// A real haul has five or six steps. A limit keeps a saved one shallow enough to read back.
pub const max_steps = 16

pub type Haul { pub readonly root: Portion } where is_well_formed(root)
pub Haul is Json

pub type Refusal = misfit(Misfit) | missing | into_itself | too_deep | is_the_haul

fn is_well_formed(root: Portion) -> Bool {
  ids = root.entries().map(entry => entry.id)
  root.entry.id == haul_id
    and root.entry.kind == :sorted
    and root.depth() <= max_steps
    and Set.of(ids).size == ids.size
}

// No two entries of a haul have the same id.
pub proof fn id_is_unique(haul: Haul, id: Int) {
  claim times_in(haul.root, id) <= 1

  spec entries = haul.root.entries()
  prove entries.map(entry => entry.id).all_distinct(it => it)
  distinct_ids_count_once(entries, id)
  paths.entries_have_each_id(haul.root, id)
}

pub proof fn depth_is_limited(haul: Haul) { claim is_within(haul.root, max_steps) }

proof fn distinct_ids_count_once(entries: [Entry], id: Int) {
  require entries.all_distinct(entry => entry.id)
  claim entries.count(entry => entry.id == id) <= 1

  if entries.size > 0 { distinct_ids_count_once(entries[..entries.size - 1], id) }
}

pub fn Haul.new(name: Str, weight: Weight, fate: Fate = :unrecorded) -> Haul {
  entry = Entry { id: haul_id, kind: :sorted, name, weight, fate }
  Haul { root: Portion(entry) catch _ { panic("a portion with no parts always fits") } }
}

// How often the haul has this line.
pub spec fn Haul.copies_of(self, line: Line) -> Int { copies(@root, none, line) }

// The line that an entry is on.
pub spec fn Haul.line_of(self, id: Int) -> Line {
  require times_in(@root, id) > 0

  path = path_of(@root, id)
  Line { source_id: source_on(path, none), entry: path[path.size - 1].entry }
}

// Whether the haul is `before` with one line struck out and another written, and no other change.
spec fn Haul.is_rewritten(self, before: Haul, struck: Line, written: Line) -> Bool {
  every line: Line {
    @copies_of(line) == before.copies_of(line) - one_if(line == struck) + one_if(line == written)
  }
}

// Whether a portion could be taken from a source, for its weight and for the length of its paths.
pub spec fn Haul.has_room_for(self, source_id: Int, part: Portion) -> Bool {
  path = path_of(@root, source_id)
  could_give(path, part.entry.weight) and is_within(part, max_steps - path.size)
}

// Whether the haul differs from `before` only inside each portion that has both of these entries.
spec fn Haul.is_changed_around(self, before: Haul, id: Int, other_id: Int) -> Bool {
  every outer_id: Int {
    if is_inside(before.root, outer_id, id) and is_inside(before.root, outer_id, other_id) {
      is_same_outside(before.root, @root, outer_id)
    }
  }
}

// The same for a correction, which is inside its own portion too if the kind and weight stay.
spec fn Haul.is_corrected_inside(self, before: Haul, entry: Entry) -> Bool {
  was = path_of(before.root, entry.id).last() else return false
  is_alike = entry.kind == was.entry.kind and entry.weight == was.entry.weight
  every outer_id: Int {
    if is_inside(before.root, outer_id, entry.id) and (outer_id != entry.id or is_alike) {
      is_same_outside(before.root, @root, outer_id)
    }
  }
}

pub fn Haul.name(self) -> Str { @root.entry.name }

pub fn Haul.find(self, id: Int) -> Portion? { @root.path_to(id).last() }

// The portion that this one was taken from.
pub fn Haul.source_of(self, id: Int) -> Portion? {
  path = @root.path_to(id)
  path.get(path.size - 2)
}

// The fate that was recorded for an entry, or else for the nearest portion that it came through.
pub fn Haul.fate_of(self, id: Int) -> Fate {
  claim result == nearest_fate(path_of(@root, id))

  @root.path_to(id).map(it => it.entry.fate).last_where(fate => fate != :unrecorded)
    else :unrecorded
}

// The id that the next entry to be added will get.
pub fn Haul.next_id(self) -> Int {
  claim times_in(@root, result) == 0

  prove every id: Int {
    @root.entries().count(entry => entry.id == id) == times_in(@root, id)
  } by {
    paths.entries_have_each_id(@root, id)
  }

  (@root.entries().map(entry => entry.id).max() else haul_id) + 1
}

// Takes something new from a portion. The entry's own id is ignored.
pub fn Haul.adding(self, source_id: Int, entry: Entry) -> Haul fails Refusal {
  spec path = path_of(@root, source_id)
  claim succeeds == (could_give(path, entry.weight) and path.size <= max_steps)

  // There's one new line, with an id of its own, and every other is as it was.
  spec added = Line { source_id, entry: Entry { ..entry, id: @next_id() } }
  claim if succeeds {
    every line: Line {
      result.copies_of(line) == @copies_of(line) + one_if(line == added)
    }
  }

  claim if succeeds { result.is_changed_around(self, source_id, source_id) }

  @attaching(source_id, fit(Entry { ..entry, id: @next_id() }, []))
}

// Puts this entry in place of the one with its id, and keeps all that was taken from that.
pub fn Haul.correcting(self, entry: Entry) -> Haul fails Refusal {
  // It has to fit both its source and its parts.
  spec path = path_of(@root, entry.id)
  claim succeeds
    == (path.last() is some(was)
      and (entry.id != haul_id or entry.kind == :sorted)
      and could_weigh(path, entry.weight)
      and was.parts.sum(part => part.entry.weight) <= entry.weight
      and (was.parts.is_empty() or not entry.kind.is_tally()))

  claim if succeeds {
    was = @line_of(entry.id)
    result.is_rewritten(self, was, Line { ..was, entry })
  }

  claim if succeeds { result.is_corrected_inside(self, entry) }

  if entry.id == haul_id and entry.kind != :sorted { fail Refusal.is_the_haul }
  portion = @find(entry.id) else fail Refusal.missing
  proof room.stop_is_within(@root, entry.id, max_steps)
  @replacing(fit(entry, portion.parts))
}

// Removes an entry, with all that was taken from it.
pub fn Haul.removing(self, id: Int) -> Haul fails Refusal {
  claim succeeds == (id != haul_id and times_in(@root, id) > 0)

  // The lines of that portion go, and every other is as it was.
  claim if succeeds {
    @find(id) is some(removed) and every line: Line {
      result.copies_of(line) == @copies_of(line) - copies(removed, @line_of(id).source_id, line)
    }
  }

  claim if succeeds and @source_of(id) is some(from) {
    result.is_changed_around(self, from.entry.id, from.entry.id)
  }

  claim if succeeds { keeps_room(@root, result.root, id) }

  if id == haul_id { fail Refusal.is_the_haul }
  source = @source_of(id) else fail Refusal.missing
  proof source_is_above(self, id)
  changed = fit(source.entry, source.parts.filter(part => part.entry.id != id))
  proof source_can_lose(self, id, changed)
  rest = @replacing(changed)
  proof others_keep_their_room(self, id, changed, rest)
  rest
}

// Wires an entry to another source. It leaves the old one first, so it's never in two places.
pub fn Haul.moving(self, id: Int, source_id: Int) -> Haul fails Refusal {
  // It can stay where it is, or go to any portion that has room and isn't its own or inside it.
  claim succeeds
    == (id != haul_id
      and @find(id) is some(portion)
      and (@line_of(id).source_id == source_id
        or (times_in(portion, source_id) == 0 and @has_room_for(source_id, portion))))

  // Only that entry's source changes, so no entry is lost, repeated or altered.
  claim if succeeds {
    was = @line_of(id)
    result.is_rewritten(self, was, Line { ..was, source_id })
  }

  claim if succeeds and @source_of(id) is some(from) {
    result.is_changed_around(self, from.entry.id, source_id)
  }

  rest = @removing(id)
  prove every outer_id: Int { is_same_outside(@root, @root, outer_id) } by {
    neighbors.is_same_as_itself(@root, outer_id)
  }

  if @source_of(id)?.entry.id == source_id { return self }
  moved = @find(id) else fail Refusal.missing
  if not moved.path_to(source_id).is_empty() { fail Refusal.into_itself }
  rewired = rest.attaching(source_id, moved)
  proof if @source_of(id) is some(from) {
    changes_join(self, rest, rewired, from.entry.id, source_id)
  }

  rewired
}

fn Haul.attaching(self, source_id: Int, part: Portion) -> Haul fails Refusal {
  claim if succeeds {
    every line: Line {
      result.copies_of(line) == @copies_of(line) + copies(part, source_id, line)
    }
  }

  claim succeeds == @has_room_for(source_id, part)
  claim if succeeds { result.is_changed_around(self, source_id, source_id) }

  source = @find(source_id) else fail Refusal.missing
  proof room.stop_is_within(@root, source_id, max_steps)
  @replacing(fit(source.entry, source.parts + [part]))
}

fn Haul.replacing(self, changed: Portion) -> Haul fails Refusal {
  proved require times_in(@root, changed.entry.id) > 0
  spec path = path_of(@root, changed.entry.id)
  spec source_id = source_on(path, none)
  claim if succeeds { is_replaced(@root, changed, result.root) }
  claim if succeeds { result.is_corrected_inside(self, changed.entry) }
  claim if succeeds {
    every line: Line {
      result.copies_of(line) - @copies_of(line)
        == copies(changed, source_id, line) - copies(path[path.size - 1], source_id, line)
    }
  }

  claim succeeds
    == (could_weigh(path, changed.entry.weight) and is_within(changed, max_steps + 1 - path.size))

  proof id_is_unique(self, changed.entry.id)
  root = replace_in(@root, changed)
  proof room.replacing_keeps_depth(@root, changed, root, max_steps)
  prove every line: Line {
    copies(root, none, line) - @copies_of(line)
      == copies(changed, source_id, line) - copies(path[path.size - 1], source_id, line)
  } by {
    lines.replacing_swaps_lines(@root, changed, root, none, line)
  }

  if root.depth() > max_steps { fail Refusal.too_deep }
  replaced = Haul { root }
  proof replacing_is_inside(self, changed, replaced)
  replaced
}

fn replace_in(portion: Portion, changed: Portion) -> Portion fails Refusal {
  spec id = changed.entry.id
  proved require times_in(portion, id) <= 1
  claim succeeds == could_weigh(path_of(portion, id), changed.entry.weight)
  claim if succeeds { is_replaced(portion, changed, result) }

  if portion.entry.id == changed.entry.id { return copy changed }
  proof if paths.way_to(portion, id) is some(at) { paths.only_way(portion, at, id) }
  parts = portion.parts.map(part => replace_in(part, changed))
  proof room.parts_fit(portion, changed, parts)
  fit(portion.entry, parts)
}

fn fit(take entry: Entry, take parts: List<Portion>) -> Portion fails Refusal {
  Portion(entry, parts) catch misfit { fail Refusal.misfit(misfit) }
}

proof fn source_is_above(haul: Haul, id: Int) {
  spec path = path_of(haul.root, id)

  require path.size >= 2

  spec source = path[path.size - 2]
  spec others = source.parts.filter(part => part.entry.id != id)
  claim path_of(haul.root, source.entry.id) == path[..path.size - 1]
  claim paths.way_to(source, id) is some(at)
    and source.parts[at] == path[path.size - 1]
    and others == source.parts.without(at)
  claim others.sum(part => part.entry.weight) <= source.entry.weight
  claim not source.entry.kind.is_tally()

  id_is_unique(haul, id)
  id_is_unique(haul, source.entry.id)
  paths.path_to_stop(haul.root, id, path.size - 2)
  paths.end_is_a_part(haul.root, id)
  if paths.way_to(source, id) is some(at) {
    sum_without(source.parts, at, part => part.entry.weight.units)
  }
}

// Whether `changed` is the source of the end of this path, without that end.
spec fn is_source_without(changed: Portion, path: [Portion], id: Int) -> Bool {
  path.size >= 2
    and changed.entry == path[path.size - 2].entry
    and changed.parts == path[path.size - 2].parts.filter(part => part.entry.id != id)
}

proof fn source_can_lose(haul: Haul, id: Int, changed: Portion) {
  spec path = path_of(haul.root, id)

  require is_source_without(changed, path, id)

  spec source = path[path.size - 2]
  spec above = path_of(haul.root, source.entry.id)
  claim could_weigh(above, changed.entry.weight) and is_within(changed, max_steps + 1 - above.size)
  claim every line: Line {
    copies(changed, source_on(above, none), line) - copies(source, source_on(above, none), line)
      == -copies(path[path.size - 1], source.entry.id, line)
  }

  source_is_above(haul, id)
  depth_is_limited(haul)
  room.stop_is_within(haul.root, source.entry.id, max_steps)
}

proof fn others_keep_their_room(haul: Haul, id: Int, changed: Portion, rest: Haul) {
  spec path = path_of(haul.root, id)

  require is_source_without(changed, path, id), is_replaced(haul.root, changed, rest.root)

  claim keeps_room(haul.root, rest.root, id)

  spec source = path[path.size - 2]
  source_is_above(haul, id)
  id_is_unique(haul, source.entry.id)
  if paths.way_to(source, id) is some(at) {
    prove every other: Int {
      if other != source.entry.id and times_in(path[path.size - 1], other) == 0 {
        room.has_same_room(path_of(haul.root, other), path_of(rest.root, other))
      }
    } by {
      room.losing_a_part_keeps_room(source, at, changed, other)
      room.replacing_keeps_room(haul.root, changed, rest.root, other)
    }
  }
}

proof fn replacing_is_inside(before: Haul, changed: Portion, after: Haul) {
  require is_replaced(before.root, changed, after.root),
    times_in(before.root, changed.entry.id) == 1
  claim after.is_corrected_inside(before, changed.entry)

  spec was =
    path_of(before.root, changed.entry.id)[path_of(before.root, changed.entry.id).size - 1].entry
  spec is_alike = changed.entry.kind == was.kind and changed.entry.weight == was.weight
  prove every id: Int {
    if is_inside(before.root, id, changed.entry.id) and (id != changed.entry.id or is_alike) {
      is_same_outside(before.root, after.root, id)
    }
  } by {
    neighbors.replacing_stays_inside(before.root, changed, after.root, id)
  }
}

proof fn changes_join(first: Haul, second: Haul, third: Haul, from_id: Int, to_id: Int) {
  require second.is_changed_around(first, from_id, from_id)
  require third.is_changed_around(second, to_id, to_id)
  claim third.is_changed_around(first, from_id, to_id)

  prove every id: Int {
    if is_inside(first.root, id, from_id) and is_inside(first.root, id, to_id) {
      is_same_outside(first.root, third.root, id)
    }
  } by {
    neighbors.same_entries_are_inside(first.root, second.root, id, to_id)
    neighbors.sameness_carries_on(first.root, second.root, third.root, id)
  }
}
