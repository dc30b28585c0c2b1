import ./builders { animals, basket, fish, heap }
import ./estimate { estimate }

fn mixed_findings() -> List<Finding> {
  kept = heap(600, [basket(30, [fish("Cod", 30, 10)])], fate: :kept)
  discards = heap(200, [basket(20, [fish("Cod", 5, 12), fish("Dab", 10, none)])], fate: :discarded)
  estimate(heap(2000, [kept, discards, animals("Cod", 25, 1), fish("Ling", 7, 2, fate: :kept)]))
}

test "species come heaviest first, and the unidentified catch last" {
  totals = by_species(mixed_findings())
  expect totals.map(it => (it.species else "?", it.all.weight))
    == [("Cod", 675), ("Dab", 100), ("Ling", 7), ("?", 1218)]
}

test "a species is split by fate" {
  cod = by_species(mixed_findings())[0]
  expect cod.kept == Amount { weight: 600, number: 200, uncounted: 0 }
  expect cod.discarded == Amount { weight: 50, number: 120, uncounted: 0 }
  expect cod.unrecorded == Amount { weight: 25, number: 1, uncounted: 0 }
  expect cod.all == Amount { weight: 675, number: 321, uncounted: 0 }
}

test "fish that weren't counted add weight but no number" {
  expect by_species(mixed_findings())[1].all == Amount { weight: 100, number: 0, uncounted: 100 }
}

test "the balance says how each kilogram is known" {
  expect balance_of(mixed_findings())
    == Balance { scaled: 750, weighed: 7, counted: 25, unidentified: 1218 }
}

test "weight that wasn't counted stays under its own fate" {
  tallies = [
    fish("Cod", 1, 3, fate: :kept),
    heap(2, [fish("Cod", 2, none, fate: :kept)]),
    fish("Cod", 4, 5, fate: :discarded),
    fish("Cod", 8, none),
  ]
  [cod] = by_species(estimate(heap(150, [basket(15, tallies)]))) else panic("it's all cod")
  expect cod.kept == Amount { weight: 30, number: 30, uncounted: 20 }
  expect cod.discarded == Amount { weight: 40, number: 50, uncounted: 0 }
  expect cod.unrecorded == Amount { weight: 80, number: 0, uncounted: 80 }
  expect cod.all == Amount { weight: 150, number: 80, uncounted: 100 }
}

test "an overlap has all that was counted and all that was scaled, and not what was weighed whole" {
  sorted_out = heap(8, [fish("Cod", 2, none, fate: :kept), animals("Cod", 5, 1)])
  sample = basket(25, [fish("Cod", 3, 4), sorted_out])
  haul = heap(250, [sample, animals("Cod", 38, 2, fate: :kept), fish("Cod", 7, 9)])
  expect overlap_of("Cod", estimate(haul)) == Overlap {
    counted: Amount { weight: 43, number: 3, uncounted: 0 },
    scaled: Amount { weight: 50, number: 40, uncounted: 20 },
  }
}

test "there's no overlap without both parts of one species" {
  sample = basket(20, [fish("Dab", 3, 4), animals("Ling", 5, 1)])
  whole = [fish("Dab", 7, 9), fish("Ling", 7, 9), animals("Ling", 6, 1)]
  findings = estimate(heap(250, [sample] + whole))
  expect overlap_of(each("Dab", "Ling", "Cod"), findings) is none
}

test "a worked-out number marks its own fate and the total, and no other fate" {
  counted = [fish("Cod", 1, 3), fish("Cod", 4, 5, fate: :discarded)]
  haul = heap(70, [basket(7, counted + [fish("Cod", 2, none)])], fate: :kept)
  [cod] = by_species(estimate(haul)) else panic("it's all cod")
  expect cod.kept == Amount { weight: 30, number: 90, uncounted: 0, has_worked_out_number: true }
  expect cod.discarded == Amount { weight: 40, number: 50, uncounted: 0 }
  expect cod.all == Amount { weight: 70, number: 140, uncounted: 0, has_worked_out_number: true }
}
