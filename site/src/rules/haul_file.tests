import ./builders { halibut_tow }
import ./changes { Change, attempt, haul_after }
import ./estimate { estimate }
import ./examples
import ./reports { paths_csv }
import ./totals { by_species }

test "a haul's file reads back, unless it's been changed to break a rule" {
  text = write(examples.sorted_trawl())
  expect read(text) == examples.sorted_trawl()
  expect read(text.replace("22.500000", "22.510000")) is none
  expect read(text.replace("22.500000", "22.499000")) is none
  expect read(text.replace(`"id":5,`, `"id":9223372036854775807,`)) is none
}

test "a file can't give a species two rows, or pass one off as the unidentified catch" {
  text = write(examples.sorted_trawl())
  for (written, spelling) in [
    ("cod", "Cod"), ("Cod ", "Cod"), ("Flapper  skate", "Flapper skate"),
  ] {
    expected = json.decode<Haul>(text.replace(`"Saithe"`, json.encode(spelling)))
    expect read(text.replace(`"Saithe"`, json.encode(written))) == expected
  }

  for name in ["Unidentified", "unidentified", "\u{200b}"] {
    expect read(text.replace(`"Saithe"`, json.encode(name))) is none
  }
}

test "a file whose names look alike opens with one row for them" {
  text = write(examples.sorted_trawl())
  for char in names.unseen_chars() {
    name = if char.is_space() { "Flapper{char}skate" } else { "Flap{char}per skate" }
    haul = read(text.replace(`"Saithe"`, json.encode(name))) else panic("{name} was refused")
    expect by_species(estimate(haul.root)).size == 9
  }
}

test "whatever ids a file opens with, it opens again after any work, with the same figures" (
  changes: List<Change>,
) {
  id = each(2, 999_999_999, 1_000_000_000, 1_000_000_001, Int(2).pow(53), Int.max_value() - 1)
  start = haul_after([], none)
  text = write(start).replace(`"id":2,`, "\"id\":{id},")
  var haul = read(text) else panic("a file with the id {id} was refused")
  expect paths_csv(haul) == paths_csv(start)

  for change in changes {
    haul = attempt(haul, change) else continue
    reopened = read(write(haul)) else panic("the page's own file was refused")
    expect paths_csv(reopened) == paths_csv(haul)
  }
}

test "a file has no worked-out weight, and isn't opened unless one can be worked out and fits" {
  text = write(halibut_tow())
  expect read(text) == halibut_tow() and not text.contains("213")
  expect read(text.replace("64.000000", "90"))?.find(4)?.entry.weight == 300
  expect read(text.replace(`"Halibut","count"`, `"halibut ","count"`)) == halibut_tow()

  for (from, to) in [
    ("64.000000", "2400"),
    (`"weight":64.000000,`, ""),
    (`"Halibut","count"`, `"Skate","count"`),
    (`"weight":50.000000,"count"`, `"count"`),
    (`"count":10,`, ""),
  ] {
    expect text.contains(from) and read(text.replace(from, to)) is none
    expect json.try_decode<Haul>(text.replace(from, to)) is none
  }
}
