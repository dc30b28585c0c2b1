fn read(draft: Draft) -> Entry { draft.read(7, "Basket 2", ["Cod"]) }

fn weight_of(typed: Str) -> Kg { read(Draft { kind: :sample, weight: typed }).weight }

test "a weight is read as people write it" {
  expect ["36", " 36.5 ", "12,5", ".25", "7.", "1,250", "1,250.75"].map(it => weight_of(it))
    == [36, 36.5, 12.5, 0.25, 7, 1250, 1250.75]
}

test "anything else is refused, and not guessed at" {
  typed = each(
    "",
    ".",
    "0",
    "-3",
    "+3",
    "1e3",
    "ten",
    "1.250",
    "0,250",
    "1,2,3",
    "1.2.3",
    "1.250,5",
    "1000000.01",
    "99999999999999999999",
  )
  expect weight_of(typed) fails Problem { field: :weight, .. }
}

test "a portion with no name gets the usual one, but a species has to be named" {
  expect read(Draft { kind: :sample, name: "  ", weight: "5" }).name == "Basket 2"
  expect read(Draft { kind: :species, name: "  ", weight: "5" }) fails Problem { field: :name, .. }
  expect read(Draft { kind: :species, name: "unidentified", weight: "5" }) fails Problem {
    field: :name,
    ..,
  }
}

test "a known species keeps its spelling" {
  expect read(Draft { kind: :species, name: " cOD ", weight: "5" }).name == "Cod"
  expect read(Draft { kind: :species, name: "Poor   cod", weight: "5" }).name == "Poor cod"
}

test "only animals that are counted in full need a count" {
  draft = Draft { kind: :species, name: "Cod", weight: "5" }
  expect read(draft).count is none
  expect read(Draft { ..draft, count: "1,200" }).count == 1200
  expect read(Draft { ..draft, count: "2.5" }) fails Problem { field: :count, .. }
  expect read(Draft { ..draft, kind: :counted }) fails Problem { field: :count, .. }
}

test "only animals that are counted in full may have no weight, and their form shows none" {
  draft = Draft { kind: :counted, name: "Cod", count: "2" }
  expect not read(Draft { ..draft, weight: " " }).is_weighed and Draft.of(read(draft)) == draft
  expect read(Draft { ..draft, weight: "0.01" }).is_weighed
  expect read(Draft { ..draft, weight: "0" }) fails Problem { field: :weight, .. }
  expect read(Draft { ..draft, count: "" }) fails Problem { field: :count, .. }
  kind = each(Kind.sorted, :sample, :species)
  expect read(Draft { ..draft, kind }) fails Problem { field: :weight, .. }
}

test "what was left in a hidden field is dropped" {
  entry = read(Draft { kind: :sample, weight: "5", count: "many", fate: :kept })
  expect entry.count is none and entry.fate == :unrecorded
}

test "a weight that the page wrote reads back the same" (hundredths: u32) {
  weight = Kg.units((Int(hundredths) % 100_000_000 + 1) * 10_000)
  expect weight_of(figures.recorded(weight)) == weight
}

test "no typing makes the form panic" (draft: Draft) {
  _ = read(draft) catch _ { return }
}

test "whatever species the form records, a haul's file may have" (typed: List<Text>) {
  var known = List<Text>()
  for name in typed + [" poor  COD", "Poor cod", "Poor cod\u{a0}"] {
    entry = Draft { kind: :species, name, weight: "5" }.read(7, "", known) catch _ { continue }
    known.push(entry.name)
  }

  expect names.respelled(known) == known
}

test "names that look alike are read alike, whatever unseen characters they have" {
  for char in names.unseen_chars() {
    inner = if char.is_space() { "Poor{char}cod" } else { "Po{char}or {char} cod" }
    for name in [inner, "{char}Poor cod{char}"] {
      draft = Draft { kind: :species, name, weight: "5" }
      expect draft.read(7, "", ["Poor cod"]).name == "Poor cod"
      first = draft.read(7, "", []).name
      expect Draft { ..draft, name: "Poor cod" }.read(7, "", [first]).name == first
    }

    for name in ["{char}", "Unidentified{char}"] {
      expect read(Draft { kind: :species, name, weight: "5" }) fails Problem { field: :name, .. }
    }

    expect read(Draft { kind: :sample, name: "{char}", weight: "5" }).name == "Basket 2"
  }
}
