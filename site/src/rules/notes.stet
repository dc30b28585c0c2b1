// A haul just as it was typed, and the changes that can be made to it. Each gives new notes, or
// fails with the reason and leaves the old ones as they were.
import json { Json }
import ./entry { Entry, Fate, Weight }
import ./haul { Refusal, haul_id, max_steps }
import ./portion { Portion }
import ./proofs/lines { Line, copies, is_replaced, source_on }
import ./proofs/neighbors { is_inside, is_same_outside }
import ./proofs/paths { is_within, one_if, path_of, times_in }
import ./proofs/room { could_give, could_weigh, keeps_room }

part proofs/notes

pub type Notes { pub readonly root: Portion } where is_well_formed(root)
pub Notes is Json

fn is_well_formed(root: Portion) -> Bool {
  ids = root.entries().map(entry => entry.id)
  root.entry.id == haul_id
    and root.entry.kind == :sorted
    and root.depth() <= max_steps
    and Set.of(ids).size == ids.size
}

pub fn Notes.new(name: Str, weight: Weight, fate: Fate) -> Notes {
  entry = Entry { id: haul_id, kind: :sorted, name, weight, fate }
  Notes { root: Portion(entry) catch _ { panic("a portion with no parts always fits") } }
}

// The id that the next entry to be added will get.
pub fn Notes.next_id(self) -> Int {
  claim times_in(@root, result) == 0

  prove every id: Int {
    @root.entries().count(entry => entry.id == id) == times_in(@root, id)
  } by {
    paths.entries_have_each_id(@root, id)
  }

  (@root.entries().map(entry => entry.id).max() else haul_id) + 1
}

// The same haul, with its entries numbered from the top down.
pub fn Notes.renumbered(self) -> Notes {
  var next_id = haul_id
  Notes { root: numbered_from(edit next_id, @root) }
}

fn numbered_from(edit next_id: Int, portion: Portion) -> Portion {
  entry = Entry { ..portion.entry, id: next_id }
  next_id += 1
  var parts = List<Portion>()
  for part in portion.parts { parts.push(numbered_from(edit next_id, part)) }
  Portion(entry, parts) catch _ { panic("the weights are as they were") }
}

// Takes something new from a portion. The entry's own id is ignored.
pub fn Notes.adding(self, source_id: Int, entry: Entry) -> Notes fails Refusal {
  spec path = path_of(@root, source_id)
  claim succeeds == (could_give(path, entry.weight) and path.size <= max_steps)

  // There's one new line, with an id of its own, and every other is as it was.
  spec added = Line { source_id, entry: Entry { ..entry, id: @next_id() } }
  claim if succeeds {
    every line: Line {
      result.copies_of(line) == @copies_of(line) + one_if(line == added)
    }
  }

  // This and the like claims below are what `neighbors_are_untouched` asks of two hauls.
  claim if succeeds { result.is_changed_around(self, source_id, source_id) }

  @attaching(source_id, fit(Entry { ..entry, id: @next_id() }, []))
}

// Puts this entry in place of the one with its id, and keeps all that was taken from that.
pub fn Notes.correcting(self, entry: Entry) -> Notes fails Refusal {
  // It has to fit both its source and its parts.
  spec path = path_of(@root, entry.id)
  claim succeeds
    == (path.last() is some(was)
      and (entry.id != haul_id or entry.kind == :sorted)
      and could_weigh(path, entry.weight)
      and was.parts.sum(part => part.entry.weight) <= entry.weight
      and (was.parts.is_empty() or not entry.kind.is_tally()))

  // Only that entry changes, and it keeps its source.
  claim if succeeds {
    was = @line_of(entry.id)
    result.is_rewritten(self, was, Line { ..was, entry })
  }

  claim if succeeds { result.is_corrected_inside(self, entry) }

  if entry.id == haul_id and entry.kind != :sorted { fail Refusal.is_the_haul }
  portion = @root.find(entry.id) else fail Refusal.missing
  proof room.stop_is_within(@root, entry.id, max_steps)
  @replacing(fit(entry, portion.parts))
}

// Removes an entry, with all that was taken from it.
pub fn Notes.removing(self, id: Int) -> Notes fails Refusal {
  claim succeeds == (id != haul_id and times_in(@root, id) > 0)

  // The lines of that portion go, and every other is as it was.
  claim if succeeds {
    @root.find(id) is some(removed) and every line: Line {
      result.copies_of(line) == @copies_of(line) - copies(removed, @line_of(id).source_id, line)
    }
  }

  claim if succeeds and @root.source_of(id) is some(from) {
    result.is_changed_around(self, from.entry.id, from.entry.id)
  }

  claim if succeeds { keeps_room(@root, result.root, id) }

  if id == haul_id { fail Refusal.is_the_haul }
  source = @root.source_of(id) else fail Refusal.missing
  proof source_is_above(self, id)
  changed = fit(source.entry, source.parts.filter(part => part.entry.id != id))
  proof source_can_lose(self, id, changed)
  rest = @replacing(changed)
  proof others_keep_their_room(self, id, changed, rest)
  rest
}

// Wires an entry to another source. It leaves the old one first, so it's never in two places.
pub fn Notes.moving(self, id: Int, source_id: Int) -> Notes fails Refusal {
  // It can stay where it is, or go to any portion outside itself that has room for it.
  claim succeeds
    == (id != haul_id
      and @root.find(id) is some(portion)
      and (@line_of(id).source_id == source_id
        or (times_in(portion, source_id) == 0 and @has_room_for(source_id, portion))))

  // Only that entry's source changes, so no entry is lost, repeated or altered.
  claim if succeeds {
    was = @line_of(id)
    result.is_rewritten(self, was, Line { ..was, source_id })
  }

  claim if succeeds and @root.source_of(id) is some(from) {
    result.is_changed_around(self, from.entry.id, source_id)
  }

  rest = @removing(id)
  prove every outer_id: Int { is_same_outside(@root, @root, outer_id) } by {
    neighbors.is_same_as_itself(@root, outer_id)
  }

  if @root.source_of(id)?.entry.id == source_id { return self }
  moved = @root.find(id) else fail Refusal.missing
  if not moved.path_to(source_id).is_empty() { fail Refusal.into_itself }
  rewired = rest.attaching(source_id, moved)
  proof if @root.source_of(id) is some(from) {
    changes_join(self, rest, rewired, from.entry.id, source_id)
  }

  rewired
}

fn Notes.attaching(self, source_id: Int, part: Portion) -> Notes fails Refusal {
  claim if succeeds {
    every line: Line {
      result.copies_of(line) == @copies_of(line) + copies(part, source_id, line)
    }
  }

  claim succeeds == @has_room_for(source_id, part)
  claim if succeeds { result.is_changed_around(self, source_id, source_id) }

  source = @root.find(source_id) else fail Refusal.missing
  proof room.stop_is_within(@root, source_id, max_steps)
  @replacing(fit(source.entry, source.parts + [part]))
}

fn Notes.replacing(self, changed: Portion) -> Notes fails Refusal {
  proved require times_in(@root, changed.entry.id) > 0
  spec path = path_of(@root, changed.entry.id)
  spec source_id = source_on(path, none)
  claim if succeeds { is_replaced(@root, changed, result.root) }
  claim if succeeds { result.is_corrected_inside(self, changed.entry) }
  claim if succeeds {
    every line: Line {
      result.copies_of(line) - @copies_of(line)
        == copies(changed, source_id, line) - copies(path[path.size - 1], source_id, line)
    }
  }

  claim succeeds
    == (could_weigh(path, changed.entry.weight) and is_within(changed, max_steps + 1 - path.size))

  proof id_is_unique(self, changed.entry.id)
  root = replace_in(@root, changed)
  proof room.replacing_keeps_depth(@root, changed, root, max_steps)
  prove every line: Line {
    copies(root, none, line) - @copies_of(line)
      == copies(changed, source_id, line) - copies(path[path.size - 1], source_id, line)
  } by {
    lines.replacing_swaps_lines(@root, changed, root, none, line)
  }

  if root.depth() > max_steps { fail Refusal.too_deep }
  replaced = Notes { root }
  proof replacing_is_inside(self, changed, replaced)
  replaced
}

fn replace_in(portion: Portion, changed: Portion) -> Portion fails Refusal {
  spec id = changed.entry.id
  proved require times_in(portion, id) <= 1
  claim succeeds == could_weigh(path_of(portion, id), changed.entry.weight)
  claim if succeeds { is_replaced(portion, changed, result) }

  if portion.entry.id == changed.entry.id { return copy changed }
  parts = portion.parts.map(part => replace_in(part, changed))
  proof room.parts_fit(portion, changed, parts)
  fit(portion.entry, parts)
}

fn fit(take entry: Entry, take parts: List<Portion>) -> Portion fails Refusal {
  Portion(entry, parts) catch misfit { fail Refusal.misfit(misfit) }
}

// How often the haul has this line.
pub spec fn Notes.copies_of(self, line: Line) -> Int { copies(@root, none, line) }

// The line that an entry is on.
pub spec fn Notes.line_of(self, id: Int) -> Line {
  require times_in(@root, id) > 0

  path = path_of(@root, id)
  Line { source_id: source_on(path, none), entry: path[path.size - 1].entry }
}

// Whether the haul is `before` with one line struck out and another written, and no other change.
spec fn Notes.is_rewritten(self, before: Notes, struck: Line, written: Line) -> Bool {
  every line: Line {
    @copies_of(line) == before.copies_of(line) - one_if(line == struck) + one_if(line == written)
  }
}

// Whether a portion could be taken from a source, for its weight and for the length of its paths.
pub spec fn Notes.has_room_for(self, source_id: Int, part: Portion) -> Bool {
  path = path_of(@root, source_id)
  could_give(path, part.entry.weight) and is_within(part, max_steps - path.size)
}

// Whether the haul differs from `before` only inside each portion that has both of these entries.
spec fn Notes.is_changed_around(self, before: Notes, id: Int, other_id: Int) -> Bool {
  every outer_id: Int {
    if is_inside(before.root, outer_id, id) and is_inside(before.root, outer_id, other_id) {
      is_same_outside(before.root, @root, outer_id)
    }
  }
}

// The same for a correction, which is inside its own portion too if the kind and weight stay.
spec fn Notes.is_corrected_inside(self, before: Notes, entry: Entry) -> Bool {
  was = path_of(before.root, entry.id).last() else return false
  is_alike = entry.kind == was.entry.kind and entry.weight == was.entry.weight
  every outer_id: Int {
    if is_inside(before.root, outer_id, entry.id) and (outer_id != entry.id or is_alike) {
      is_same_outside(before.root, @root, outer_id)
    }
  }
}
