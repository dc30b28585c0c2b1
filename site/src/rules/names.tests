import ./examples { sorted_trawl }

// Each character that shows as a space, or doesn't show at all.
pub fn unseen_chars() -> List<Char> {
  List
    .filled_by(0x10000, code => code)
    .filter_map(code => Char.of(code))
    .filter(char => char.is_space() or unicode.is_default_ignorable(char))
}

test "a usual name says what the portion is, and is new to the haul" {
  (haul, hold, basket) = (sorted_trawl(), 3, 4)
  expect usual_name(haul, hold, :sample, :unrecorded) == "Basket 4"
  expect usual_name(haul, basket, :sample, :unrecorded) == "Subsample 1"
  expect usual_name(haul, hold, :sorted, :discarded) == "Discards"
}

test "the haul's species are known first, and each just once" {
  known = known_species(sorted_trawl(), 1)
  expect known[..4] == ["Atlantic halibut", "Haddock", "Cod", "Saithe"]
  expect known.count(it => it == "Haddock") == 1
}

test "species that begin with what's typed are suggested first" {
  expect suggestions(["Blue shark", "Cod", "Hake", "Haddock"], "ha")
    == ["Hake", "Haddock", "Blue shark"]
}
