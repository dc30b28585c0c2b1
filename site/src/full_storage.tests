// One tab, with no room to save.
import test_tabs { BrowserTab, css, open_tab, wait }
import ./mishaps { Write, is_warned, ling, make, record_ling, work_shown }
import ./steps {
  add, correct_weight, fill_in, haul_name, multipliers, new_haul, open_haul, total_for,
}

with test_tabs

fn dismiss_all(tab: BrowserTab) {
  while tab.count("Dismiss") > 0 { tab.click("Dismiss") }
}

test "work and Undo go on while storage is full, and are saved once there's room" {
  tab = open_tab("/")
  correct_weight(tab, "To the hold, 5,600 kg", "4900")
  tab.set_storage_full(true)
  add(tab, "Spilled at rail, 460 kg", "Take a sample", "Bin", "23")
  add(tab, "Spilled at rail, 460 kg", "Take a sample", "Tote", "23")
  tab.click("Undo")
  expect tab.has_text(css("[role=alert]"), "couldn't be saved")

  tab.set_storage_full(false)
  correct_weight(tab, "To the hold, 4,900 kg", "4200")
  tab.reload()
  expect multipliers(tab) == ["×60", "×60", "×40", "×6", "×20"]
}

test "a new haul that isn't saved has a warning, whatever was dismissed, until there's room" {
  tab = open_tab("/")
  tab.set_storage_full(true)
  record_ling(tab)
  expect is_warned(tab)
  dismiss_all(tab)
  new_haul(tab, "Dawn tow", "700")
  expect is_warned(tab)

  tab.set_storage_full(false)
  add(tab, "Dawn tow, 700 kg", "Take a sample", "", "20")
  expect not is_warned(tab)
  tab.reload()
  expect haul_name(tab) == "Dawn tow" and tab.is_visible("Basket 1, 20 kg")
  open_haul(tab, "North Sea trawl (8,400 kg)")
  expect total_for(tab, "Ling") == ling
}

test "every kind of change leaves a warning until it's saved, and then all that shows is saved" {
  set_time_limit(120s)
  write = each(Write.all)
  tab = open_tab("/")
  tab.set_storage_full(true)
  correct_weight(tab, "To the hold, 5,600 kg", "4900")
  correct_weight(tab, "To the hold, 4,900 kg", "4200")
  correct_weight(tab, "To the hold, 4,200 kg", "3500")
  tab.click("Undo")
  dismiss_all(tab)
  make(tab, write)
  wait(1m)
  expect is_warned(tab)

  tab.set_storage_full(false)
  tab.click("Undo")
  expect not is_warned(tab)
  shown = work_shown(tab)
  tab.reload()
  expect work_shown(tab) == shown
}

test "a form that stays open has the warning too" {
  tab = open_tab("/")
  tab.set_storage_full(true)
  fill_in(tab, "Basket 3, 54 kg", "Record a species", "Ling", "2")
  tab.click("Add and go on")
  expect tab.texts(css("dialog [role=alert]")) == ["Your changes couldn't be saved on this device."]
}

test "unsaved work outlasts a saved text that's damaged or cleared, and a damaged one is kept" {
  set_time_limit(120s)
  tab = open_tab("/")
  new_haul(tab, "Dawn tow", "600")
  tab.set_storage_full(true)
  add(tab, "Dawn tow, 600 kg", "Take a sample", "", "20")
  tab.set_storage_full(false)
  text: Text? = each(some("["), none)
  tab.store(:unsent, "logbook", text, is_heard: each(true, false))
  correct_weight(tab, "Basket 1, 20 kg", "25")
  expect not is_warned(tab) and tab.stored(:unsent, "logbook.unread") == text
  tab.reload()
  expect tab.is_visible("Basket 1, 25 kg")
}

test "the warning goes when Redo brings back what's saved, though storage is still full" {
  tab = open_tab("/")
  record_ling(tab)
  tab.set_storage_full(true)
  tab.click("Undo")
  expect is_warned(tab)
  tab.click("Redo")
  expect not is_warned(tab)
  tab.reload()
  expect total_for(tab, "Ling") == ling
}
