import test_tabs { css, open_tab }
import ./steps { multipliers, total_for }

with test_tabs

test "a sample is added and taken back with the keys alone" {
  tab = open_tab("/")
  tab.press_in("Unidentified in Spilled at rail", "enter")
  tab.press("t")
  expect tab.is_focused("Name") and tab.value("Name") == ""
  tab.type("Weight in kg", "46")
  tab.press("enter")
  expect multipliers(tab).last() == "×10"

  tab.press("ctrl+z")
  expect multipliers(tab).last() == "×6"
  tab.press("ctrl+shift+z")
  expect multipliers(tab).last() == "×10"
}

test "Delete removes the picked card, but not while it's being corrected" {
  tab = open_tab("/")
  tab.click("Cod, 13.5 kg")
  tab.press("c")
  tab.press_in("Cancel", "delete")
  tab.click("Cancel")
  expect tab.is_disabled("Undo")

  tab.press("delete")
  expect total_for(tab, "Cod") is none
}

test "a second Delete doesn't go on to remove the portion that the first card came from" {
  tab = open_tab("/")
  tab.click("Cod, 13.5 kg")
  tab.press("delete")
  tab.press("delete")
  expect tab.is_visible("Basket 1, 36 kg")
}

test "the help opens and closes" {
  tab = open_tab("/")
  tab.click("How it works")
  expect tab.is_visible("No fish is counted twice")
  tab.press("escape")
  expect not tab.is_visible("No fish is counted twice")
}

test "Delete on the haul's own card says that it can't be removed" {
  tab = open_tab("/")
  tab.click("North Sea trawl, 8,400 kg")
  tab.press("delete")
  expect tab.has_text(css(".toast"), "can't be removed") and tab.is_disabled("Undo")
}
