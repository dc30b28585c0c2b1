// All of the hauls that are kept in this browser.
import json { Json }
import ./examples
import ./haul { Haul }

pub data Sheet { key id: Int, haul: Haul }
pub Sheet is Json

// There's always a haul to show.
pub type Logbook { pub readonly sheets: List<Sheet>, next_id: Int } where not sheets.is_empty()
pub Logbook is Json

pub fn Logbook.of_examples() -> Logbook {
  Logbook {
    sheets: [
      Sheet { id: 1, haul: examples.sorted_trawl() },
      Sheet { id: 2, haul: examples.unsorted_tow() },
    ],
    next_id: 3,
  }
}

pub fn Logbook.of_sheets(take sheets: List<Sheet>) -> Logbook? {
  next_id = (try sheets.map(it => it.id).max()) + 1
  Logbook { sheets, next_id }
}

// A field that isn't known counts as damage, since it may be a misspelled one that holds her work.
// So does an id that two hauls share or would come to share, since only one could be opened.
pub fn read(text: Str) -> Logbook? {
  book = json.decode_strict<Logbook>(text) catch _ { return none }
  ids = book.sheets.map(it => it.id)
  if Set.of(ids).size == ids.size and ids.all(id => id < book.next_id) { book } else { none }
}

pub fn to_text(logbook: Logbook) -> Text {
  json.encode_deep(logbook) catch _ { panic("a haul's depth is limited") }
}

// The sheet with this id, or the first if that has gone.
pub fn Logbook.sheet(self, id: Int) -> Sheet {
  @sheets.first_where(it => it.id == id) else @sheets[0]
}

// Returns the new sheet's id.
pub fn Logbook.add(edit self, haul: Haul) -> Int {
  claim @sheets == old @sheets + [Sheet { id: result, haul }]

  @sheets.push(Sheet { id: @next_id, haul })
  @next_id += 1
  @next_id - 1
}

// A tab may have missed what another has saved. So each change below is given what the tab has
// `seen`, and returns false if the logbook no longer has that.
pub fn Logbook.put(edit self, seen: Sheet, haul: Haul) -> Bool {
  claim result == (old @sheets).has(seen)
  claim if result { @sheets.has(Sheet { id: seen.id, haul }) } else { self == old self }
  claim @keeps_all_but(seen, old self)

  at = @sheets.find(seen) else return false
  @sheets[at].haul = haul
  true
}

// The last sheet stays.
pub fn Logbook.remove(edit self, seen: Sheet) -> Bool {
  claim result == (old @sheets.size > 1 and (old @sheets).has(seen))
  claim if result { @sheets.size == old @sheets.size - 1 } else { self == old self }
  claim @keeps_all_but(seen, old self)

  at = @sheets.find(seen) else return false
  if @sheets.size == 1 { return false }
  _ = @sheets.remove(at)
  true
}

pub fn Logbook.restore(edit self, seen: Logbook, take book: Logbook) -> Bool {
  claim result == (old self == seen)
  claim self == if result { old book } else { old self }

  if self != seen { return false }
  self = book
  true
}

spec fn Logbook.keeps_all_but(self, seen: Sheet, earlier: Logbook) -> Bool {
  every sheet in earlier.sheets { sheet == seen or @sheets.has(sheet) }
}

// The sheet that an Undo or a Redo has changed or brought back.
pub fn Logbook.changed_since(self, earlier: Logbook) -> Int? {
  @sheets.first_where(sheet => not earlier.sheets.has(sheet))?.id
}
