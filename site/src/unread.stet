// The saved texts that couldn't be read as a logbook. Each stays in the browser until it's
// dismissed.
import codec
import json { Json }
import sha256
import storage
import ./places { Place }
import ./rules/logbook { Logbook }
import ./rules/salvage { Salvage, salvage }

pub data Unread { key digest: Text, text: Text, salvage: Salvage, places: List<Place> }

pub var texts = search()

// The texts whose readable hauls have been put in the logbook, by any tab and by this one. Doing
// that twice would bring back a haul that she has since corrected or deleted.
data Recovered is Json { digests: List<Text> = [] }

live recovered =
  storage.slot("recovered", Recovered {}, area: places.current.area, shows_notice: false)

var recovered_here = Set<Text>()

fn search() -> List<Unread> {
  var found = Map<Text, List<Place>>()
  for place in places.all() {
    text = place.text() else continue
    if logbook.read(text) is none { found.get_or_insert(text, []).push(place) }
  }

  found.map((text, found_in) => Unread {
    digest: codec.hex(sha256.sha256(text)),
    text,
    salvage: salvage(text),
    places: found_in,
  })
}

pub fn search_again() {
  @texts = search()
  @recovered.read_again()
}

// What can be read of the logbook in a place, if that's damaged.
pub fn spared_in(place: Place) -> Logbook? {
  @texts.first_where(it => it.places.has(place))?.salvage.book
}

// While the text is still the logbook, each tab has its own copy of the hauls to put right.
pub fn is_recovered(unread: Unread) -> Bool {
  is_logbook = unread.places.has(places.current)
  @recovered_here.has(unread.digest)
    or (not is_logbook and @recovered.value.digests.has(unread.digest))
}

pub fn note_recovered(unread: Unread, is_saved: Bool) {
  @recovered_here.add(unread.digest)
  if is_saved and not @recovered.value.digests.has(unread.digest) {
    @recovered.change(it => it.digests.push(unread.digest))
  }
}

// Deletes the text from wherever it is now. Where it's still the logbook, `book` takes its place.
pub fn discard(digest: Str, book: Logbook) {
  search_again()
  in_use = places.in_use()
  for place in @texts.first_where(it => it.digest == digest)?.places else [] {
    replacement = if place == in_use { logbook.to_text(book) } else { none }
    _ = Storage.set(place.area, place.key, replacement)
  }

  search_again()
}
