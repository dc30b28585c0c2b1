import ./entry { Entry }
import ./examples { sorted_trawl }
import ./haul { Haul }

const hold = 3
const basket_1 = 4
const basket_2 = 7
const chute = 10
const spilled = 18

fn folded_after(change: Haul) -> List<Int> {
  folded = Set.of([hold, basket_1, basket_2, chute])
  kept = still_folded(folded, sorted_trawl().root, change.root)
  [hold, basket_1, basket_2, chute].filter(id => kept.has(id))
}

test "what's added or rewired unfolds each portion that it's now in, and no other" {
  ling = Entry { id: 0, kind: :species, name: "Ling", weight: 1 }
  expect folded_after(sorted_trawl().adding(hold, ling)) == [basket_1, basket_2, chute]
  expect folded_after(sorted_trawl().removing(5).adding(basket_1, ling)) == [basket_2, chute]
  expect folded_after(sorted_trawl().moving(basket_2, chute)) == [hold, basket_1, basket_2]
}

test "a correction unfolds nothing, and nor does taking something out" {
  cod = Entry { id: 6, kind: :species, name: "Cod", weight: 1 }
  expect folded_after(sorted_trawl().correcting(cod).removing(5)).size == 4
  expect folded_after(sorted_trawl().moving(basket_2, spilled)).size == 4
}

test "a portion that has gone, or has nothing left to hide, isn't folded" {
  expect folded_after(sorted_trawl().removing(basket_2).removing(5).removing(6)) == [hold, chute]
}
