// Recovery from damage. A saved text that can't be read as a logbook stays in the browser until
// it's dismissed, and the hauls that can be read from it are added to the logbook, once.
import codec
import json { Json }
import sha256
import storage
import ./places { Place }
import ./rules/logbook { Logbook }
import ./rules/salvage { Salvage, salvage }
import ./saving

pub data Unread { key digest: Text, text: Text, salvage: Salvage, places: List<Place> }

pub var texts = search()

// The texts whose readable hauls have been put in the logbook, by any tab and by this one. Doing
// that twice would bring back a haul that she has since corrected or deleted.
data Recovered is Json { digests: List<Text> = [] }

live recovered =
  storage.slot("recovered", Recovered {}, area: places.current.area, shows_notice: false)

var recovered_here = Set<Text>()

fn search() -> List<Unread> {
  var found = Map<Text, List<Place>>()
  for place in places.all() {
    text = place.text() else continue
    if logbook.read(text) is none { found.get_or_insert(text, []).push(place) }
  }

  found.map((text, found_in) => Unread {
    digest: codec.hex(sha256.sha256(text)),
    text,
    salvage: salvage(text),
    places: found_in,
  })
}

pub fn search_again() {
  @texts = search()
  @recovered.read_again()
}

// What can be read of the logbook in a place, if that's damaged.
pub fn spared_in(place: Place) -> Logbook? {
  @texts.first_where(it => it.places.has(place))?.salvage.book
}

task recover_at_start { add_spared_hauls() }

// A page that opens on a damaged logbook already has the hauls that were spared. This adds them in
// a tab that had read an older one, and from a text that an earlier version of the page set aside.
pub fn add_spared_hauls() {
  for unread in copy @texts {
    if is_recovered(unread) { continue }
    saving.add_missing(unread.salvage.book?.sheets.map(it => it.haul) else [])
    note_recovered(unread)
  }
}

// While the text is still the logbook, each tab has its own copy of the hauls to put right.
fn is_recovered(unread: Unread) -> Bool {
  is_logbook = unread.places.has(places.current)
  @recovered_here.has(unread.digest)
    or (not is_logbook and @recovered.value.digests.has(unread.digest))
}

// Other tabs are told only if the hauls were saved, since they can't see them otherwise.
fn note_recovered(unread: Unread) {
  @recovered_here.add(unread.digest)
  if not saving.is_unsaved and not @recovered.value.digests.has(unread.digest) {
    @recovered.change(it => it.digests.push(unread.digest))
  }
}

// Deletes a text for good, once the logbook has the hauls that it spared.
pub fn dismiss_text(digest: Str) {
  saving.catch_up()
  delete_copies(digest)

  // A slot that had no room to save still holds the text, and sets it aside when it next does.
  if saving.is_unsaved {
    saving.catch_up_and_save(_ => {})
    delete_copies(digest)
  }
}

// Deletes the text from wherever it is now. Where it's still the logbook, the one that this tab
// shows takes its place.
fn delete_copies(digest: Str) {
  book = copy saving.book
  search_again()
  in_use = places.in_use()
  for place in @texts.first_where(it => it.digest == digest)?.places else [] {
    replacement = if place == in_use { logbook.to_text(book) } else { none }
    _ = Storage.set(place.area, place.key, replacement)
  }

  search_again()
}
