// The portions whose cards are folded away in the diagram.
import ./rules/folds { still_folded }
import ./rules/logbook { Sheet }
import ./state

pub var folded = Set<Int>()

// The haul that the ids in `folded` were last checked against.
var seen: Sheet? = none

task follow_haul {
  restart on state.sheet_id, state.haul

  @folded = if @seen is some(earlier) and earlier.id == state.sheet_id {
    still_folded(@folded, earlier.haul.root, state.haul.root)
  } else {
    Set<Int>()
  }

  @seen = Sheet { id: state.sheet_id, haul: state.haul }
}

pub fn toggle(id: Int) {
  if @folded.has(id) { _ = @folded.swap_remove(id) } else { @folded.add(id) }
}
