// The logbook, the haul that's open in it, and all that follows from that.
import storage
import extra/undo
import ./folding
import ./places
import ./rules/estimate { estimate }
import ./rules/haul { Haul }
import ./rules/layout { lay_out }
import ./rules/logbook { Logbook }
import ./rules/totals { balance_of, by_species, total_of }
import ./screen
import ./unread

var history = undo.History<Logbook>.new(max_steps: 200)

// This stands in until the first change is saved.
live earlier = storage.slot(
  places.logbook_key,
  unread.spared_in(places.earlier) else Logbook.of_examples(),
  from_text: logbook.read,
  to_text: logbook.to_text,
  area: places.earlier.area,
)

// An Undo from before another tab's change would erase that change.
live saved = storage.slot(
  places.logbook_key,
  unread.spared_in(places.current) else @earlier.value,
  from_text: logbook.read,
  to_text: logbook.to_text,
  area: places.current.area,
  shows_notice: false,
  on.outside_change: @history.clear(),
)

// Each tab has its own open haul, and starts on the one that was opened last.
live last_opened = storage.slot("last-opened", 1, shows_notice: false)
var open_id = @last_opened.value

live sheet = @saved.value.sheet(@open_id)

// Each save is of the whole logbook, so one that works leaves nothing unsaved.
pub live is_unsaved = @saved.has_failed

// What this tab's unsaved changes were made to, and the text that was saved then.
data Base { book: Logbook, text: Text? }

var base: Base? = none

// The names of the hauls whose unsaved changes gave way to another tab's.
pub var lost = List<Text>()

pub live sheets = @saved.value.sheets
pub live sheet_id = @sheet.id
pub live can_undo = @history.can_undo()
pub live can_redo = @history.can_redo()

pub live haul = @sheet.haul
pub live findings = estimate(@haul.root)

pub live layout = lay_out(
  @haul.root,
  @findings,
  least_width: if screen.is_narrow { 0.0 } else { 900.0 },
  folded: folding.folded,
)

pub live species_totals = by_species(@findings)
pub live grand_total = total_of(none, @findings)
pub live balance = balance_of(@findings)

live other_tabs = storage.watch(places.logbook_key, on.outside_change: recover())

task recover_at_start { add_spared_hauls() }

fn recover() {
  unread.search_again()
  catch_up()
  @saved.read_again()
  add_spared_hauls()
}

fn is_behind() -> Bool { @saved.has_failed and places.current.text() != @base?.text }

// A slot that has unsaved changes takes no other tab's value, and won't save over one.
fn catch_up() {
  if not is_behind() { return }
  (mine, before, text) =
    (copy @saved.value, copy (@base?.book else panic("a save has failed")), places.current.text())

  // A text that's damaged or gone says nothing of what another tab did.
  theirs = logbook.read(text else "") else before
  merged = logbook.merge(before, mine, theirs)
  if merged.new_ids.get(@sheet_id) is some(id) { @open_id = id }
  @lost += merged.lost.filter(name => not @lost.has(name))
  @history.clear()
  @base = Base { book: theirs, text }
  @saved.set(merged.book)
}

pub fn dismiss_lost() { @lost.clear() }

// A page that opens on a damaged logbook already has the hauls that were spared. This adds them in
// a tab that had read an older one, and from a text that an earlier version of the page set aside.
fn add_spared_hauls() {
  for damaged in copy unread.texts {
    if unread.is_recovered(damaged) { continue }
    spared = damaged.salvage.book?.sheets.map(it => it.haul) else []
    missing = spared.filter(haul => not @sheets.any(it => it.haul == haul))
    if not missing.is_empty() {
      write(book => {
        for haul in missing { _ = book.add(haul) }
      })

      @history.clear()
    }

    unread.note_recovered(damaged, is_saved: not @saved.has_failed)
  }
}

pub fn dismiss(digest: Str) {
  recover()
  unread.discard(digest, @saved.value)

  // A slot that had no room to save still holds the text, and sets it aside when it next does.
  if @saved.has_failed {
    save(_ => {})
    unread.discard(digest, @saved.value)
  }
}

// A frozen tab may not have heard of another's save, or of damage. It mustn't save over the hauls
// that were spared.
fn save<R: Owned>(make_change: pure fn(edit Logbook) -> R) -> R {
  @saved.read_again()
  if @saved.is_unreadable or is_behind() { recover() }
  if @last_opened.has_failed { @last_opened.set(@open_id) }
  write(make_change)
}

fn write<R: Owned>(make_change: pure fn(edit Logbook) -> R) -> R {
  if not @saved.has_failed {
    @base = Base { book: @saved.value, text: places.current.text() }
  }

  @saved.change(make_change)
}

pub fn open(id: Int) {
  @open_id = id
  @last_opened.set(id)
}

pub fn add_haul(haul: Haul) {
  @history.record(@saved.value)
  open(save(it => it.add(haul)))
}

// A tab that's frozen misses what others save. A change that would erase that isn't made, and the
// tab is brought up to date instead.
pub data Outdated {}

pub fn change_to(changed: Haul) fails Outdated {
  if changed == @haul { return }
  seen = copy @sheet
  @history.record(@saved.value)
  if not save(it => it.put(seen, changed)) { fail Outdated {} }
}

pub fn delete_open_haul() fails Outdated {
  seen = copy @sheet
  @history.record(@saved.value)
  if not save(it => it.remove(seen)) { fail Outdated {} }
}

pub fn step_back() fails Outdated {
  var book = copy @saved.value
  if @history.undo(edit book) { restore(book) }
}

pub fn step_forward() fails Outdated {
  var book = copy @saved.value
  if @history.redo(edit book) { restore(book) }
}

// The haul that changes is opened, so that nothing is undone out of sight.
fn restore(book: Logbook) fails Outdated {
  seen = copy @saved.value
  if not save(it => it.restore(seen, book)) { fail Outdated {} }
  if book.changed_since(seen) is some(id) { open(id) }
}
