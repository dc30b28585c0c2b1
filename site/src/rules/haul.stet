// A whole haul, and the changes that can be made to it. Each gives a new haul, or fails with the
// reason and leaves the old one as it was.
import json { Json }
import ./entry { Entry, Fate, Weight }
import ./means { Setting }
import ./notes { Notes }
import ./portion { Misfit, Portion }
import ./proofs/paths { is_within, nearest_fate, path_of, times_in }
import ./proofs/weights { can_be_weighed, is_weighing }
import ./weighing { restated, weigh }

part proofs/haul

pub const haul_id = 0

// A real haul has five or six steps. A limit keeps a saved one shallow enough to read back.
pub const max_steps = 16

// A change is made to the notes, and `root` is the same tree with its weights worked out.
pub type Haul { pub readonly notes: Notes, pub readonly root: Portion }
  // No haul can exist with a worked-out weight that's out of date.
  claim is_weighing(@notes.root, Setting {}, @root)

// Only the notes are saved.
pub Haul is Json

pub Haul is StandIn {
  fn stand_in(self) -> Notes { @notes }

  fn from_stand_in(take value: Notes) -> Haul? {
    Haul.of(value) catch _ { return none }
  }
}

pub type Refusal =
  | misfit(Misfit)
  | missing
  | into_itself
  | too_deep
  | is_the_haul
  | no_mean(animals: List<Entry>)
  | too_heavy(source: Entry, milligrams_taken: i128, animals: List<Entry>)

pub fn Haul.of(take typed: Notes) -> Haul fails Refusal {
  claim succeeds == can_be_weighed(typed.root, Setting {})
  claim if succeeds { result.notes == typed }

  Haul { root: weigh(typed.root), notes: typed }
}

pub fn Haul.new(name: Str, weight: Weight, fate: Fate = :unrecorded) -> Haul {
  Haul.of(Notes(name, weight, fate)) catch _ { panic("there's nothing to work out") }
}

pub fn Haul.name(self) -> Str { @root.entry.name }

pub fn Haul.find(self, id: Int) -> Portion? { @root.find(id) }

pub fn Haul.source_of(self, id: Int) -> Portion? { @root.source_of(id) }

// The fate that was recorded for an entry, or else for the nearest portion that it came through.
pub fn Haul.fate_of(self, id: Int) -> Fate {
  claim result == nearest_fate(path_of(@root, id))

  @root.path_to(id).map(it => it.entry.fate).last_where(fate => fate != :unrecorded)
    else :unrecorded
}

// The id that the next entry to be added will get.
pub fn Haul.next_id(self) -> Int {
  claim times_in(@root, result) == 0

  id = @notes.next_id()
  proof id_is_unique(self, id)
  id
}

// Each change below is just the one that notes.stet makes. It's refused if that is, or if the notes
// that it ends with can't be weighed.

// Takes something new from a portion. The entry's own id is ignored.
pub fn Haul.adding(self, source_id: Int, entry: Entry) -> Haul fails Refusal {
  claim succeeds
    == (@notes.adding(source_id, entry.as_typed()) returns typed
      and can_be_weighed(typed.root, Setting {}))
  claim if succeeds {
    @notes.adding(source_id, entry.as_typed()) returns typed and result.notes == typed
  }

  Haul.of(@notes.adding(source_id, entry.as_typed()) catch refusal {
    fail restated(refusal, @notes.root)
  })
}

// Puts this entry in place of the one with its id, and keeps all that was taken from that.
pub fn Haul.correcting(self, entry: Entry) -> Haul fails Refusal {
  claim succeeds
    == (@notes.correcting(entry.as_typed()) returns typed
      and can_be_weighed(typed.root, Setting {}))
  claim if succeeds {
    @notes.correcting(entry.as_typed()) returns typed and result.notes == typed
  }

  Haul.of(@notes.correcting(entry.as_typed()) catch refusal { fail restated(refusal, @notes.root) })
}

// Removes an entry, with all that was taken from it.
pub fn Haul.removing(self, id: Int) -> Haul fails Refusal {
  claim succeeds == (@notes.removing(id) returns typed and can_be_weighed(typed.root, Setting {}))
  claim if succeeds { @notes.removing(id) returns typed and result.notes == typed }

  Haul.of(@notes.removing(id))
}

// Wires an entry to another source.
pub fn Haul.moving(self, id: Int, source_id: Int) -> Haul fails Refusal {
  claim succeeds
    == (@notes.moving(id, source_id) returns typed and can_be_weighed(typed.root, Setting {}))
  claim if succeeds {
    @notes.moving(id, source_id) returns typed and result.notes == typed
  }

  Haul.of(@notes.moving(id, source_id) catch refusal { fail restated(refusal, @notes.root) })
}
