import test_tabs { BrowserTab, css, open_tab }
import ../rules/entry { Entry }
import ../rules/haul { Haul }
import ../steps { add, open_with, rows, total_for }

with test_tabs

// Each warning, after the name of the row that carries it.
fn warnings(tab: BrowserTab) -> List<Text> {
  tab.click("Totals")
  tab.texts(css(".totals tr:has(.overlap) :is(.species, .overlap)"))
}

test "a skate that's both counted in full and in a basket is added up, with a warning" {
  tab = open_tab("/")
  expect warnings(tab).is_empty()
  add(tab, "Basket 3, 54 kg", "Record a species", "Flapper skate", "20", count: "1")
  expect warnings(tab) == [
    "Flapper skate",
    "20.0 kg (1 fish) was counted in full and 800.0 kg (40 fish) was scaled up. Check that they aren't the same fish.",
  ]
  expect tab.texts(css(".totals tr:has(.overlap) td.sum")) == ["820.0 kg 41 fish"]

  tab.click("Undo")
  expect warnings(tab).is_empty()
}

test "a warning says when fish weren't counted, and goes with the part that was counted in full" {
  tab = open_tab("/")
  add(tab, "Basket 3, 54 kg", "Record a species", "atlantic Halibut", "2")
  expect warnings(tab) == [
    "Atlantic halibut",
    "64.0 kg (3 fish) was counted in full and 80.0 kg (not counted) was scaled up. Check that they aren't the same fish.",
  ]

  tab.click("Atlantic halibut, 64 kg")
  tab.click("Remove")
  expect warnings(tab).is_empty()
}

test "a species that's counted in full and weighed whole has no warning" {
  tab = open_tab("/")
  add(tab, "Spilled at rail, 460 kg", "Record a species", "Atlantic halibut", "10", count: "1")
  expect total_for(tab, "Atlantic halibut") == "64.0 kg 3 fish | 10.0 kg 1 fish | 74.0 kg 4 fish"
  expect warnings(tab).is_empty()
}

test "a skate that's counted in a sorted part of a basket changes the cod beside it" {
  tab = open_with(
    Haul("Tow", 1000, fate: :kept)
      .adding(0, Entry { id: 1, kind: :sample, name: "Basket", weight: 31 })
      .adding(1, Entry { id: 2, kind: :species, name: "Cod", weight: 18 })
      .adding(1, Entry { id: 3, kind: :sorted, name: "Rest", weight: 13 })
      .adding(3, Entry { id: 4, kind: :counted, name: "Skate", weight: 12, count: 1 })
  )
  expect rows(tab) == [
    "Cod | 936.0 kg not counted | – | 936.0 kg not counted",
    "Skate | 12.0 kg 1 fish | – | 12.0 kg 1 fish",
    "Unidentified | 52.0 kg not counted | – | 52.0 kg not counted",
  ]
  expect warnings(tab).is_empty()
}
