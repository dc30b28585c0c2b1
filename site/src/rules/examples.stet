// The hauls that the page opens with. Their figures are made up.
import ./entry { Count, Entry, Fate, Kind, Weight }
import ./haul { Haul, haul_id }

// The crew sorted this one into kept and discarded, and part of it was never seen.
pub fn sorted_trawl() -> Haul {
  var haul = Haul("North Sea trawl", 8400)
  _ = note(edit haul, haul_id, :counted, "Porbeagle shark", 96, count: 1, fate: :discarded)
  _ = note(edit haul, haul_id, :counted, "Atlantic halibut", 64, count: 3, fate: :kept)

  hold = note(edit haul, haul_id, :sorted, "To the hold", 5600, fate: :kept)
  first = note(edit haul, hold, :sample, "Basket 1", 36)
  _ = note(edit haul, first, :species, "Haddock", 22.5, count: 41)
  _ = note(edit haul, first, :species, "Cod", 13.5, count: 6)
  second = note(edit haul, hold, :sample, "Basket 2", 34)
  _ = note(edit haul, second, :species, "Haddock", 20, count: 38)
  _ = note(edit haul, second, :species, "Saithe", 14, count: 8)

  chute = note(edit haul, haul_id, :sorted, "Discard chute", 2180, fate: :discarded)
  _ = note(edit haul, chute, :counted, "Flapper skate", 20, count: 1)
  third = note(edit haul, chute, :sample, "Basket 3", 54)
  _ = note(edit haul, third, :species, "Spurdog", 9, count: 4)
  small = note(edit haul, third, :sample, "Small fish", 7.5)
  _ = note(edit haul, small, :species, "Whiting", 4.5, count: 31)
  _ = note(edit haul, small, :species, "Haddock", 2, count: 17)
  _ = note(edit haul, small, :species, "Dab", 1, count: 14)

  _ = note(edit haul, haul_id, :sorted, "Spilled at rail", 460, fate: :discarded)
  haul
}

// This one was sampled before it was sorted, and a skate came up in one of the baskets.
pub fn unsorted_tow() -> Haul {
  var haul = Haul("Bering Sea tow", 42_000, fate: :kept)
  _ = note(edit haul, haul_id, :counted, "Salmon shark", 138, count: 1, fate: :discarded)
  _ = note(edit haul, haul_id, :counted, "Chinook salmon", 50, count: 14, fate: :discarded)

  early = note(edit haul, haul_id, :sample, "Early basket", 52)
  _ = note(edit haul, early, :species, "Walleye pollock", 46.5, count: 68)
  _ = note(edit haul, early, :species, "Pacific cod", 4.1, count: 1)
  _ = note(edit haul, early, :species, "Jellyfish", 1.4, fate: :discarded)

  late = note(edit haul, haul_id, :sample, "Late basket", 60)
  _ = note(edit haul, late, :counted, "Alaska skate", 12, count: 1, fate: :discarded)
  _ = note(edit haul, late, :species, "Walleye pollock", 45.2, count: 63)
  _ = note(edit haul, late, :species, "Rock sole", 2.3, count: 6, fate: :discarded)
  haul
}

// Adds an entry, and returns its id.
fn note(
  edit haul: Haul,
  source_id: Int,
  kind: Kind,
  name: Str,
  weight: Weight,
  count: Count? = none,
  fate: Fate = :unrecorded,
) -> Int {
  id = haul.next_id()
  haul = haul.adding(source_id, Entry { id, kind, name, weight, count, fate }) catch _ {
    panic("the example doesn't add up")
  }

  id
}
