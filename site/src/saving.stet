// Keeps the logbook in the browser, with the id of the open haul, and catches up with what other
// tabs save there. unread.stet deals with a saved text that's damaged.
import storage
import ./history
import ./places
import ./rules/haul { Haul }
import ./rules/logbook { Logbook }
import ./unread

// This stands in until the first change is saved.
live earlier = storage.slot(
  places.logbook_key,
  unread.spared_in(places.earlier) else Logbook.of_examples(),
  from_text: logbook.read,
  to_text: logbook.to_text,
  area: places.earlier.area,
)

// An Undo from before another tab's change would erase that change.
live saved = storage.slot(
  places.logbook_key,
  unread.spared_in(places.current) else @earlier.value,
  from_text: logbook.read,
  to_text: logbook.to_text,
  area: places.current.area,
  shows_notice: false,
  on.outside_change: history.clear(),
)

// Nothing reads this, but it listens for as long as it's declared. `saved` hears other tabs too,
// but not while it has unsaved changes, and not when a damaged text comes or is dismissed.
live other_tabs = storage.watch(places.logbook_key, on.outside_change: catch_up())

// The logbook as this tab shows it, with any changes that couldn't be saved.
pub live book = @saved.value

// Each save is of the whole logbook, so one that works leaves nothing unsaved.
pub live is_unsaved = @saved.has_failed

// Each tab has its own open haul, and starts on the one that was opened last.
live last_opened = storage.slot("last-opened", 1, shows_notice: false)
pub var open_id = @last_opened.value

// What this tab's unsaved changes were made to, and the text that was saved then.
data Base { book: Logbook, text: Text? }

var base: Base? = none

// The names of the hauls whose unsaved changes gave way to another tab's.
pub var lost_names = List<Text>()

pub fn open(id: Int) {
  @open_id = id
  @last_opened.set(id)
}

// A tab that's frozen misses what others save. A change that would erase that isn't made, and the
// tab is brought up to date instead.
pub data Outdated {}

// This is how her own changes are saved. A frozen tab may not have heard of another's save, or of
// damage, and it mustn't save over that work or over the hauls that were spared.
pub fn catch_up_and_save<R: Owned>(make_change: pure fn(edit Logbook) -> R) -> R {
  @saved.read_again()
  if @saved.is_unreadable or needs_merging() { catch_up() }

  // The id is otherwise saved only as a haul is opened. If there was no room then, a reload would
  // open another haul than the one that she's changing now.
  if @last_opened.has_failed { @last_opened.set(@open_id) }
  save_without_catching_up(make_change)
}

// Only for a tab that has just caught up, or is doing so.
fn save_without_catching_up<R: Owned>(make_change: pure fn(edit Logbook) -> R) -> R {
  if not @saved.has_failed {
    @base = Base { book: @saved.value, text: places.current.text() }
  }

  @saved.change(make_change)
}

// Takes in all that has happened to the saved logbook since this tab last looked.
pub fn catch_up() {
  // Damage is looked for first. The slots fall back on the hauls that it spared, and a merge would
  // set the text aside before this tab had seen that it was the logbook.
  unread.search_again()

  // A slot that has unsaved changes takes no other tab's value, and won't save over one. So they're
  // merged before it reads.
  if needs_merging() { merge_unsaved_changes() }
  @saved.read_again()

  // Only now can it be told which of the spared hauls the logbook lacks.
  unread.add_spared_hauls()
}

// Whether the saved text has changed under this tab's unsaved changes.
fn needs_merging() -> Bool { @saved.has_failed and places.current.text() != @base?.text }

fn merge_unsaved_changes() {
  mine = copy @saved.value
  before = copy (@base?.book else panic("a save has failed"))
  text = places.current.text()

  // A text that's damaged or gone says nothing of what another tab did.
  theirs = logbook.read(text else "") else before
  merged = logbook.merge(before, mine, theirs)
  if merged.new_ids.get(mine.sheet(@open_id).id) is some(id) { @open_id = id }
  @lost_names += merged.lost.filter(name => not @lost_names.has(name))
  history.clear()
  @base = Base { book: theirs, text }
  @saved.set(merged.book)
}

pub fn forget_lost_names() { @lost_names.clear() }

// Adds those of these hauls that the logbook lacks. It's a step of catching up, and not of Undo.
pub fn add_missing(hauls: [Haul]) {
  missing = hauls.filter(haul => not @book.sheets.any(it => it.haul == haul))
  if missing.is_empty() { return }
  save_without_catching_up(book => {
    for haul in missing { _ = book.add(haul) }
  })

  history.clear()
}
