import test_tabs { BrowserTab, css, open_tab, wait }
import ./steps { open_haul, pull }

with test_tabs

fn folds(tab: BrowserTab) -> List<Text> { tab.texts(css(".node:has(.hides) :is(.name, .hides)")) }

test "a click folds and unfolds a portion, which keeps the folds inside it" {
  tab = open_tab("/")
  tab.click("Fold Small fish")
  tab.click("Fold Discard chute")
  expect folds(tab) == ["Discard chute", "Hides 7 entries"] and not tab.is_visible("Spurdog, 9 kg")
  tab.click("Unfold Discard chute, which hides 7 entries")
  expect folds(tab) == ["Small fish", "Hides 3 entries"] and tab.is_visible("Spurdog, 9 kg")
  expect tab.is_disabled("Undo") and not tab.is_visible("Fold Spilled at rail")
}

test "a folded portion unfolds when a card is dropped on it, and a folded card moves whole" {
  tab = open_tab("/")
  tab.click("Fold Basket 2")
  tab.click("Fold Discard chute")
  wait(1s)
  pull(tab, "Basket 2, 34 kg", "Discard chute, 2,180 kg")
  tab.pointer_up()
  expect folds(tab) == ["Basket 2", "Hides 2 entries"] and tab.is_visible("Spurdog, 9 kg")

  tab.click("Fold To the hold")
  tab.click("Undo")
  expect folds(tab) == ["Basket 2", "Hides 2 entries"]
}

test "a hidden card has its details, and adding to it unfolds the way there" {
  tab = open_tab("/")
  tab.click("Fold North Sea trawl")
  tab.click("Outline")
  tab.click(css("[role=treeitem]", text: "Spurdog 9 kg"))
  expect tab.texts(css(".outcome p")) == ["9 kg × 40 = 360.0 kg", "4 fish × 40 = 160 fish"]
  expect folds(tab) == ["North Sea trawl", "Hides 18 entries"]

  tab.click("Go to Basket 3")
  tab.click("Record a species")
  tab.type("Species name", "Ling")
  tab.type("Weight in kg", "1")
  tab.click("Add")
  expect folds(tab).is_empty() and tab.is_visible("Ling, 1 kg")
}

test "a fold isn't carried to another haul" {
  tab = open_tab("/")
  tab.click("Fold To the hold")
  open_haul(tab, "Bering Sea tow (42,000 kg)")
  expect folds(tab).is_empty() and tab.is_visible("Fold Early basket")
}
