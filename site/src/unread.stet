// The saved texts that couldn't be read as a logbook. Each stays in the browser until it's
// dismissed.
//
// A slot copies such a text to "logbook.unread", "logbook.unread.2" and so on before it saves over
// it, and doesn't save if there's no room for the copy. So all that's needed here is to find them.
import codec
import json { Json }
import page { StorageArea }
import sha256
import storage
import ./rules/logbook { Logbook }
import ./rules/salvage { Salvage, salvage }

pub data Unread { key digest: Text, text: Text, salvage: Salvage, places: List<Place> }
pub data Place { area: StorageArea, key: Text }

pub var texts = search()

// The texts whose readable hauls have been put in the logbook, by any tab and by this one. Doing
// that twice would bring back a haul that she has since corrected or deleted.
data Recovered is Json { digests: List<Text> = [] }

live recovered = storage.slot("recovered", Recovered {}, area: :unsent, shows_notice: false)
var recovered_here = Set<Text>()

fn search() -> List<Unread> {
  var places = Map<Text, List<Place>>()
  for area in [StorageArea.unsent, :local] {
    for key in Storage.keys(area) {
      if key != "logbook" and not key.starts_with("logbook.unread") { continue }
      text = Storage.get(area, key) else continue
      if logbook.read(text) is none { places.get_or_insert(text, []).push(Place { area, key }) }
    }
  }

  places.map((text, found_in) => Unread {
    digest: codec.hex(sha256.sha256(text)),
    text,
    salvage: salvage(text),
    places: found_in,
  })
}

pub fn search_again() {
  @texts = search()
  @recovered.read_again()
}

// What can be read of the logbook in an area, if that's damaged.
pub fn spared_in(area: StorageArea) -> Logbook? {
  @texts.first_where(it => it.places.has(Place { area, key: "logbook" }))?.salvage.book
}

// While the text is still the logbook, each tab has its own copy of the hauls to put right.
pub fn is_recovered(unread: Unread) -> Bool {
  is_logbook = unread.places.has(Place { area: :unsent, key: "logbook" })
  @recovered_here.has(unread.digest)
    or (not is_logbook and @recovered.value.digests.has(unread.digest))
}

pub fn note_recovered(unread: Unread, is_saved: Bool) {
  @recovered_here.add(unread.digest)
  if is_saved and not @recovered.value.digests.has(unread.digest) {
    @recovered.change(it => it.digests.push(unread.digest))
  }
}

// Deletes the text from wherever it is now. Where it's still the logbook, `book` takes its place.
pub fn discard(digest: Str, book: Logbook) {
  search_again()
  area: StorageArea = if Storage.get(:unsent, "logbook") is none { :local } else { :unsent }
  in_use = Place { area, key: "logbook" }
  for place in @texts.first_where(it => it.digest == digest)?.places else [] {
    replacement = if place == in_use { logbook.to_text(book) } else { none }
    _ = Storage.set(place.area, place.key, replacement)
  }

  search_again()
}
