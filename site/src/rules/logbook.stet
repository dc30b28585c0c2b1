// All of the hauls that are kept in this browser.
import json { Json }
import ./examples
import ./haul { Haul }

pub data Sheet { key id: Int, haul: Haul }
pub Sheet is Json

// There's always a haul to show.
pub type Logbook { pub readonly sheets: List<Sheet>, next_id: Int } where not sheets.is_empty()
pub Logbook is Json

pub fn Logbook.of_examples() -> Logbook {
  Logbook {
    sheets: [
      Sheet { id: 1, haul: examples.sorted_trawl() },
      Sheet { id: 2, haul: examples.unsorted_tow() },
    ],
    next_id: 3,
  }
}

pub fn Logbook.of_sheets(take sheets: List<Sheet>) -> Logbook? {
  next_id = (try sheets.map(it => it.id).max()) + 1
  Logbook { sheets, next_id }
}

// A field that isn't known counts as damage, since it may be a misspelled one that holds her work.
// So does an id that two hauls share or would come to share, since only one could be opened.
pub fn read(text: Str) -> Logbook? {
  book = json.decode_strict<Logbook>(text) catch _ { return none }
  ids = book.sheets.map(it => it.id)
  if Set.of(ids).size == ids.size and ids.all(id => id < book.next_id) { book } else { none }
}

pub fn to_text(logbook: Logbook) -> Text {
  json.encode_deep(logbook) catch _ { panic("a haul's depth is limited") }
}

// The sheet with this id, or the first if that has gone.
pub fn Logbook.sheet(self, id: Int) -> Sheet {
  @sheets.first_where(it => it.id == id) else @sheets[0]
}

// Returns the new sheet's id.
pub fn Logbook.add(edit self, haul: Haul) -> Int {
  claim @sheets == old @sheets + [Sheet { id: result, haul }]

  @sheets.push(Sheet { id: @next_id, haul })
  @next_id += 1
  @next_id - 1
}

// A tab may have missed what another has saved. So each change below is given what the tab has
// `seen`, and returns false if the logbook no longer has that.
pub fn Logbook.put(edit self, seen: Sheet, haul: Haul) -> Bool {
  claim result == (old @sheets).has(seen)
  claim if result { @sheets.has(Sheet { id: seen.id, haul }) } else { self == old self }
  claim @keeps_all_but(seen, old self)

  at = @sheets.find(seen) else return false
  @sheets[at].haul = haul
  true
}

// The last sheet stays.
pub fn Logbook.remove(edit self, seen: Sheet) -> Bool {
  claim result == (old @sheets.size > 1 and (old @sheets).has(seen))
  claim if result { @sheets.size == old @sheets.size - 1 } else { self == old self }
  claim @keeps_all_but(seen, old self)

  at = @sheets.find(seen) else return false
  if @sheets.size == 1 { return false }
  _ = @sheets.remove(at)
  true
}

pub fn Logbook.restore(edit self, seen: Logbook, take book: Logbook) -> Bool {
  claim result == (old self == seen)
  claim self == if result { old book } else { old self }

  if self != seen { return false }
  self = book
  true
}

spec fn Logbook.keeps_all_but(self, seen: Sheet, earlier: Logbook) -> Bool {
  every sheet in earlier.sheets { sheet == seen or @sheets.has(sheet) }
}

// The sheet that an Undo or a Redo has changed or brought back.
pub fn Logbook.changed_since(self, earlier: Logbook) -> Int? {
  @sheets.first_where(sheet => not earlier.sheets.has(sheet))?.id
}

// `lost` names the hauls whose changes weren't kept, and `new_ids` has the ids that a tab's new
// hauls were given.
pub data Merged { book: Logbook, lost: List<Text>, new_ids: Map<Int, Int> }

// A tab has changed `base` to `mine` and couldn't save that, and another has since saved `theirs`.
// Each haul keeps the changes of the tab that made any, and the other tab's if both did.
pub fn merge(base: Logbook, mine: Logbook, theirs: Logbook) -> Merged {
  // The other tab's work is never written over.
  claim every sheet in theirs.sheets { base.sheets.has(sheet) or result.book.sheets.has(sheet) }

  // A haul that this tab has added or changed is kept as it is, or else is named.
  claim every sheet in mine.sheets {
    base.sheets.has(sheet)
      or result.book.sheets.any(it => it.haul == sheet.haul)
      or result.lost.has(sheet.haul.name())
  }

  // A new haul is always kept, unless it took the id of a haul that was just undone. It then counts
  // as a change to that haul.
  claim every sheet in mine.sheets {
    base.sheets.any(it => it.id == sheet.id) or result.book.sheets.any(it => it.haul == sheet.haul)
  }

  // A haul that the other tab has left alone is always kept.
  claim every sheet in mine.sheets {
    every was in base.sheets {
      if was.id == sheet.id and theirs.sheets.has(was) { result.book.sheets.has(sheet) }
    }
  }

  kept = theirs.sheets.flat_map(saved => what_becomes_of(saved, base, mine))
  new = mine.sheets.filter(it => not base.has_id(it.id) and not theirs.sheets.has(it))
  if kept.is_empty() and new.is_empty() {
    // Between them, the tabs have deleted every haul. There has to be one, so the saved ones stay.
    Merged { book: theirs, lost: lost_from(theirs.sheets, base, mine), new_ids: Map() }
  } else {
    (book, new_ids) = joined(kept, new, theirs.next_id)
    Merged { book, lost: lost_from(kept, base, mine), new_ids }
  }
}

// A haul that the other tab added or changed stays as it was saved. One that it left alone is as
// this tab has it, and so is gone if this tab deleted it.
fn what_becomes_of(saved: Sheet, base: Logbook, mine: Logbook) -> List<Sheet> {
  if base.sheets.has(saved) { mine.sheets.filter(it => it.id == saved.id) } else { [saved] }
}

// The names of the hauls that this tab changed or deleted to no effect.
fn lost_from(kept: [Sheet], base: Logbook, mine: Logbook) -> List<Text> {
  claim every sheet in mine.sheets {
    if base.has_id(sheet.id) and not base.sheets.has(sheet) {
      kept.has(sheet) or result.has(sheet.haul.name())
    }
  }

  changed = mine.sheets.filter(it => base.has_id(it.id) and not base.sheets.has(it))
  undeleted = kept.filter(it => base.has_id(it.id) and not mine.has_id(it.id))
  (changed.filter(it => not kept.has(it)) + undeleted).map(it => Text(it.haul.name()))
}

// The new hauls go last and are numbered afresh, since the other tab may have used their ids.
fn joined(kept: [Sheet], new: [Sheet], next_id: Int) -> (Logbook, Map<Int, Int>) {
  require not kept.is_empty() or not new.is_empty()
  claim every sheet in kept { result.0.sheets.has(sheet) }
  claim every sheet in new { result.0.sheets.any(it => it.haul == sheet.haul) }

  renumbered = List.filled_by(new.size, at => Sheet { id: next_id + at, haul: new[at].haul })
  var new_ids = Map<Int, Int>()
  for at, sheet in new { new_ids[sheet.id] = renumbered[at].id }
  (Logbook { sheets: kept + renumbered, next_id: next_id + new.size }, new_ids)
}

fn Logbook.has_id(self, id: Int) -> Bool { @sheets.any(it => it.id == id) }
