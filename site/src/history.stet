// Undo and Redo, each step of which is a whole logbook.
import extra/undo
import ./rules/logbook { Logbook }
import ./saving { Outdated }

var steps = undo.History<Logbook>.new(max_steps: 200)

pub live can_undo = @steps.can_undo()
pub live can_redo = @steps.can_redo()

// Saves a change as one step of Undo.
pub fn save_step<R: Owned>(make_change: pure fn(edit Logbook) -> R) -> R {
  // The step is recorded first, so that it's cleared with the rest if the tab has to catch up.
  @steps.record(saving.book)
  saving.catch_up_and_save(make_change)
}

pub fn clear() { @steps.clear() }

pub fn step_back() fails Outdated {
  var book = copy saving.book
  if @steps.undo(edit book) { restore(book) }
}

pub fn step_forward() fails Outdated {
  var book = copy saving.book
  if @steps.redo(edit book) { restore(book) }
}

// A haul that this changes or brings back is opened, so that she sees it. One that it takes away
// can't be, so a new haul may be undone, or a deletion redone, out of sight.
fn restore(book: Logbook) fails Outdated {
  seen = copy saving.book
  if not saving.catch_up_and_save(it => it.restore(seen, book)) { fail Outdated {} }
  if book.changed_since(seen) is some(id) { saving.open(id) }
}
