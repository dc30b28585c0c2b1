// A whole haul, and the changes that can be made to it. Each gives a new haul, or fails with the
// reason and leaves the old one as it was.
import json { Json }
import ./entry { Entry, Fate, Weight }
import ./lines { Line, copies, is_replaced, source_on }
import ./paths { is_within, nearest_fate, one_if, path_of, times_in }
import ./portion { Misfit, Portion }

pub const haul_id = 0

// A real haul has five or six steps. A limit keeps a saved one shallow enough to read back.
pub const max_steps = 16

pub type Haul { pub readonly root: Portion } where is_well_formed(root)
pub Haul is Json

pub type Refusal = misfit(Misfit) | missing | into_itself | too_deep | is_the_haul

fn is_well_formed(root: Portion) -> Bool {
  ids = root.entries().map(entry => entry.id)
  root.entry.id == haul_id
    and root.entry.kind == :sorted
    and root.depth() <= max_steps
    and Set.of(ids).size == ids.size
}

// No two entries of a haul have the same id.
pub proof fn id_is_unique(haul: Haul, id: Int) {
  claim times_in(haul.root, id) <= 1

  spec entries = haul.root.entries()
  prove entries.map(entry => entry.id).all_distinct(it => it)
  distinct_ids_count_once(entries, id)
  paths.entries_have_each_id(haul.root, id)
}

pub proof fn depth_is_limited(haul: Haul) { claim is_within(haul.root, max_steps) }

proof fn distinct_ids_count_once(entries: [Entry], id: Int) {
  require entries.all_distinct(entry => entry.id)
  claim entries.count(entry => entry.id == id) <= 1

  if entries.size > 0 { distinct_ids_count_once(entries[..entries.size - 1], id) }
}

pub fn Haul.new(name: Str, weight: Weight, fate: Fate = :unrecorded) -> Haul {
  entry = Entry { id: haul_id, kind: :sorted, name, weight, fate }
  Haul { root: Portion(entry) catch _ { panic("a portion with no parts always fits") } }
}

// How often the haul has this line.
pub spec fn Haul.copies_of(self, line: Line) -> Int { copies(@root, none, line) }

// The line that an entry is on.
pub spec fn Haul.line_of(self, id: Int) -> Line {
  require times_in(@root, id) > 0

  path = path_of(@root, id)
  Line { source_id: source_on(path, none), entry: path[path.size - 1].entry }
}

// Whether the haul is `before` with one line struck out and another written, and no other change.
spec fn Haul.is_rewritten(self, before: Haul, struck: Line, written: Line) -> Bool {
  every line: Line {
    @copies_of(line) == before.copies_of(line) - one_if(line == struck) + one_if(line == written)
  }
}

pub fn Haul.name(self) -> Str { @root.entry.name }

pub fn Haul.find(self, id: Int) -> Portion? { @root.path_to(id).last() }

// The portion that this one was taken from.
pub fn Haul.source_of(self, id: Int) -> Portion? {
  path = @root.path_to(id)
  path.get(path.size - 2)
}

// The fate that was recorded for an entry, or else for the nearest portion that it came through.
pub fn Haul.fate_of(self, id: Int) -> Fate {
  claim result == nearest_fate(path_of(@root, id))

  @root.path_to(id).map(it => it.entry.fate).last_where(fate => fate != :unrecorded)
    else :unrecorded
}

// The id that the next entry to be added will get.
pub fn Haul.next_id(self) -> Int {
  claim times_in(@root, result) == 0

  prove every id: Int {
    @root.entries().count(entry => entry.id == id) == times_in(@root, id)
  } by {
    paths.entries_have_each_id(@root, id)
  }

  (@root.entries().map(entry => entry.id).max() else haul_id) + 1
}

// Takes something new from a portion. The entry's own id is ignored.
pub fn Haul.adding(self, source_id: Int, entry: Entry) -> Haul fails Refusal {
  // There's one new line, with an id of its own, and every other is as it was.
  spec added = Line { source_id, entry: Entry { ..entry, id: @next_id() } }
  claim if succeeds {
    every line: Line {
      result.copies_of(line) == @copies_of(line) + one_if(line == added)
    }
  }

  @attaching(source_id, fit(Entry { ..entry, id: @next_id() }, []))
}

// Puts this entry in place of the one with its id, and keeps all that was taken from that.
pub fn Haul.correcting(self, entry: Entry) -> Haul fails Refusal {
  claim if succeeds {
    was = @line_of(entry.id)
    result.is_rewritten(self, was, Line { ..was, entry })
  }

  if entry.id == haul_id and entry.kind != :sorted { fail Refusal.is_the_haul }
  portion = @find(entry.id) else fail Refusal.missing
  @replacing(fit(entry, portion.parts))
}

// Removes an entry, with all that was taken from it.
pub fn Haul.removing(self, id: Int) -> Haul fails Refusal {
  // The lines of that portion go, and every other is as it was.
  claim if succeeds {
    @find(id) is some(removed) and every line: Line {
      result.copies_of(line) == @copies_of(line) - copies(removed, @line_of(id).source_id, line)
    }
  }

  if id == haul_id { fail Refusal.is_the_haul }
  source = @source_of(id) else fail Refusal.missing
  proof {
    id_is_unique(self, id)
    id_is_unique(self, source.entry.id)
    paths.path_to_stop(@root, id, path_of(@root, id).size - 2)
    paths.end_is_a_part(@root, id)
  }

  prove every line: Line {
    source.parts
        .filter(part => part.entry.id != id)
        .sum(part => copies(part, source.entry.id, line))
      == source.parts.sum(part => copies(part, source.entry.id, line))
        - copies(path_of(@root, id)[path_of(@root, id).size - 1], source.entry.id, line)
  }

  @replacing(fit(source.entry, source.parts.filter(part => part.entry.id != id)))
}

// Wires an entry to another source. It leaves the old one first, so it's never in two places.
pub fn Haul.moving(self, id: Int, source_id: Int) -> Haul fails Refusal {
  // Only that entry's source changes, so no entry is lost, repeated or altered.
  claim if succeeds {
    was = @line_of(id)
    result.is_rewritten(self, was, Line { ..was, source_id })
  }

  rest = @removing(id)
  if @source_of(id)?.entry.id == source_id { return self }
  moved = @find(id) else fail Refusal.missing
  if not moved.path_to(source_id).is_empty() { fail Refusal.into_itself }
  rest.attaching(source_id, moved)
}

fn Haul.attaching(self, source_id: Int, part: Portion) -> Haul fails Refusal {
  claim if succeeds {
    every line: Line {
      result.copies_of(line) == @copies_of(line) + copies(part, source_id, line)
    }
  }

  source = @find(source_id) else fail Refusal.missing
  @replacing(fit(source.entry, source.parts + [part]))
}

fn Haul.replacing(self, changed: Portion) -> Haul fails Refusal {
  proved require times_in(@root, changed.entry.id) > 0
  spec path = path_of(@root, changed.entry.id)
  spec source_id = source_on(path, none)
  claim if succeeds {
    every line: Line {
      result.copies_of(line) - @copies_of(line)
        == copies(changed, source_id, line) - copies(path[path.size - 1], source_id, line)
    }
  }

  root = replace_in(@root, changed)
  proof id_is_unique(self, changed.entry.id)
  prove every line: Line {
    copies(root, none, line) - @copies_of(line)
      == copies(changed, source_id, line) - copies(path[path.size - 1], source_id, line)
  } by {
    lines.replacing_swaps_lines(@root, changed, root, none, line)
  }

  if root.depth() > max_steps { fail Refusal.too_deep }
  Haul { root }
}

fn replace_in(portion: Portion, changed: Portion) -> Portion fails Refusal {
  claim if succeeds { is_replaced(portion, changed, result) }

  if portion.entry.id == changed.entry.id { return copy changed }
  fit(portion.entry, portion.parts.map(part => replace_in(part, changed)))
}

fn fit(take entry: Entry, take parts: List<Portion>) -> Portion fails Refusal {
  Portion(entry, parts) catch misfit { fail Refusal.misfit(misfit) }
}
