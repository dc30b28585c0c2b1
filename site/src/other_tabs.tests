// Several tabs on one logbook, with room to save.
import test_tabs { css, open_tab, wait }
import ./mishaps { Write, make, miss_work }
import ./steps { add, correct_weight, delete_haul, fill_in, haul_name, multipliers, open_haul }

with test_tabs

test "two tabs share their work, and neither can undo or overfill the other's" {
  (first, second) = (open_tab("/"), open_tab("/"))
  correct_weight(first, "To the hold, 5,600 kg", "4900")
  fill_in(first, "Spilled at rail, 460 kg", "Take a sample", "Tote", "300")
  add(second, "Spilled at rail, 460 kg", "Take a sample", "Bin", "200")
  first.click("Add")
  expect first.has_text(css("#problem"), "That's 40 kg too much.")
  first.click("Cancel")
  expect multipliers(first) == ["×70", "×70", "×40", "×6", "×2.3"] and first.is_disabled("Undo")
}

test "a form closes if another tab deletes its haul" {
  (first, second) = (open_tab("/"), open_tab("/"))
  first.click("Take from North Sea trawl")
  delete_haul(second)
  wait(1s)
  expect first.count(css("dialog")) == 0 and haul_name(first) == "Bering Sea tow"
}

test "a tab that missed another's basket doesn't erase it with a correction" {
  tab = open_tab("/")
  miss_work(tab)
  correct_weight(tab, "To the hold, 5,600 kg", "4900")
  expect tab.has_text(css("#problem"), "Another tab had changed your hauls")
  expect tab.is_focused("Weight in kg") and tab.attribute("Weight in kg", "aria-invalid") == "true"

  tab.click("Save")
  tab.reload()
  expect tab.is_visible("Bin, 23 kg") and tab.is_visible("To the hold, 4,900 kg")
}

test "a tab that missed another's new haul doesn't erase it with Undo" {
  tab = open_tab("/")
  correct_weight(tab, "To the hold, 5,600 kg", "4900")
  miss_work(tab)
  tab.click("Undo")
  expect tab.has_text(css(".toast"), "Another tab had changed your hauls")
  tab.reload()
  tab.click("Hauls")
  expect tab.is_visible("Haul 1 (1,000 kg)")
}

test "a tab that missed work on other hauls can still change its own" {
  tab = open_tab("/")
  open_haul(tab, "Bering Sea tow (42,000 kg)")
  miss_work(tab)
  correct_weight(tab, "Late basket, 60 kg", "61")
  expect tab.is_visible("Late basket, 61 kg") and tab.is_disabled("Undo")
  open_haul(tab, "North Sea trawl (8,400 kg)")
  expect tab.is_visible("Bin, 23 kg")
}

test "nothing that a tab can do erases work that it hasn't seen" {
  set_time_limit(120s)
  write = each(Write.all)
  tab = open_tab("/")
  correct_weight(tab, "To the hold, 5,600 kg", "4900")
  correct_weight(tab, "To the hold, 4,900 kg", "4200")
  tab.click("Undo")
  miss_work(tab)
  make(tab, write)

  // Nor does an Undo afterwards.
  tab.press("escape")
  tab.press("ctrl+z")
  tab.reload()
  open_haul(tab, "Haul 1 (1,000 kg)")
  open_haul(tab, "North Sea trawl (8,400 kg)")
  expect tab.is_visible("Bin, 23 kg")
}
