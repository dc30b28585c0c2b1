import ./builders { halibut_tow, on_scale }
import ./changes { Change, haul_after }

fn hauls_in(book: Logbook?) -> List<Haul> { book?.sheets.map(it => it.haul) else [] }

// The first haul's name looks like the marks that the saved text is cut at.
fn book_with(haul: Haul) -> Logbook {
  var book =
    Logbook.of_sheets([Sheet { id: 7, haul: Haul(`]}},"haul":é`, 5) }]) else panic("it has a sheet")
  _ = book.add(haul)
  _ = book.add(Haul("Last", 777))
  book
}

test "a text that's cut anywhere gives just the hauls that end before the cut" (
  changes: List<Change>,
  at: u16,
) {
  book = book_with(haul_after(changes, none))
  text = logbook.to_text(book)
  cut = text.first_bytes(Int(at) * 7919 % text.size)
  whole = book.sheets.filter(it => cut.contains(json.encode_deep(it.haul)))
  expect (salvage(cut).book?.sheets else []) == whole
}

test "a wrong character anywhere costs at most the haul that it's in" {
  book = book_with(haul_after([], none))
  (text, wrong) = (logbook.to_text(book), each(`"`, "}", ",", "0", "x"))
  for at in 0..text.size {
    var bytes = text.into_bytes()
    bytes[at] = wrong[0]
    damaged = bytes.utf8() else continue

    // Another letter in a name, or another digit, can't be told from what she wrote.
    if logbook.read(damaged) is some(read) {
      expect hauls_in(read).map(it => it.root.entries().size) == [1, 3, 1]
      continue
    }

    found = salvage(damaged)
    hauls = hauls_in(found.book)
    expect hauls.size >= 2 and hauls.all(haul => hauls_in(book).has(haul))
    if found.is_count_sure { expect hauls.size + found.lost == 3 }
    expect found.book.map(logbook.to_text).map(it => logbook.read(it) is not none) == true
  }
}

test "a text with no haul in it gives none" {
  text = each("", "[", "null", `{"sheets":[]}`, `{"sheets":7}`, "[".repeat(20_000))
  expect salvage(text).book is none and salvage(text).lost == 0
}

test "a weight whose field is damaged isn't taken for one that was left empty" {
  haul = halibut_tow().adding(0, on_scale("Halibut", 17, 1))
  text = logbook.to_text(book_with(haul))
  damaged = text.replace(`"weight":17`, `"wxight":17`)
  expect logbook.read(damaged) is none and salvage(damaged).lost == 1
  expect hauls_in(salvage(text.replace("777", "7x7")).book).has(haul)
}
