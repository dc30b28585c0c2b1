// All of the hauls that are kept in this browser.
import json { Json }
import ./examples
import ./haul { Haul }

pub data Sheet { key id: Int, haul: Haul }
pub Sheet is Json

// There's always a haul to show.
pub type Logbook { pub readonly sheets: List<Sheet>, next_id: Int } where not sheets.is_empty()
pub Logbook is Json

pub fn Logbook.of_examples() -> Logbook {
  Logbook {
    sheets: [
      Sheet { id: 1, haul: examples.sorted_trawl() },
      Sheet { id: 2, haul: examples.unsorted_tow() },
    ],
    next_id: 3,
  }
}

pub fn to_text(logbook: Logbook) -> Text {
  json.encode_deep(logbook) catch _ { panic("a haul's depth is limited") }
}

// The sheet with this id, or the first if that has gone.
pub fn Logbook.sheet(self, id: Int) -> Sheet {
  @sheets.first_where(it => it.id == id) else @sheets[0]
}

// Returns the new sheet's id.
pub fn Logbook.add(edit self, haul: Haul) -> Int {
  @sheets.push(Sheet { id: @next_id, haul })
  @next_id += 1
  @next_id - 1
}

pub fn Logbook.put(edit self, id: Int, haul: Haul) {
  if @sheets.find_where(it => it.id == id) is some(at) { @sheets[at].haul = haul }
}

// The last sheet stays.
pub fn Logbook.remove(edit self, id: Int) {
  if @sheets.size > 1 and @sheets.find_where(it => it.id == id) is some(at) {
    _ = @sheets.remove(at)
  }
}

// The sheet that an Undo or a Redo has changed or brought back.
pub fn Logbook.changed_since(self, earlier: Logbook) -> Int? {
  @sheets.first_where(sheet => not earlier.sheets.has(sheet))?.id
}
