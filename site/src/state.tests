// Ordinary use of one tab, and what it finds saved when it opens.
import test_tabs { BrowserTab, css, open_blank_tab, open_tab }
import ./rules/builders { mixed_tow }
import ./rules/logbook { Logbook }
import ./steps {
  add, correct_weight, delete_haul, haul_name, hauls, multipliers, new_haul, open_haul, rows,
  total_for,
}

with test_tabs

fn open_with_earlier(text: Str) -> BrowserTab {
  tab = open_blank_tab()
  tab.store(:local, "logbook", text)
  tab.visit("/")
  tab
}

test "a haul is drawn from nothing, and is still there after a reload" {
  tab = open_tab("/")
  new_haul(tab, "", "1,000", fate: "Kept")
  expect rows(tab) == ["Unidentified | 1,000.0 kg not counted | – | 1,000.0 kg not counted"]

  add(tab, "Haul 1, 1,000 kg", "Count animals in full", "Blue shark", "100", count: "2")
  add(tab, "Haul 1, 1,000 kg", "Take a sample", "", "30")
  add(tab, "Basket 1, 30 kg", "Record a species", "Hake", "30", count: "45")
  tab.reload()
  expect rows(tab) == [
    "Hake | 900.0 kg 1,350 fish | – | 900.0 kg 1,350 fish",
    "Blue shark | 100.0 kg 2 fish | – | 100.0 kg 2 fish",
  ]
}

test "in the second example, the skate from a basket comes off both sides of the fraction" {
  tab = open_tab("/")
  tab.click("Cod, 13.5 kg")
  open_haul(tab, "Bering Sea tow (42,000 kg)")
  expect tab.count(css(".node.dimmed")) == 0
  expect total_for(tab, "Alaska skate") == "– | 12.0 kg 1 fish | 12.0 kg 1 fish"
  expect total_for(tab, "Walleye pollock")
    == "38,330.6 kg 54,758 fish | – | 38,330.6 kg 54,758 fish"
  expect total_for(tab, "Unidentified") == "209.0 kg not counted | – | 209.0 kg not counted"

  tab.click("Late basket, 60 kg")
  expect tab.texts(css(".path .sum")) == ["42,000 − 188 − 12 kg over 112 − 12 kg = ×418"]
}

test "Undo opens the haul that it changes" {
  tab = open_tab("/")
  correct_weight(tab, "To the hold, 5,600 kg", "4900")
  open_haul(tab, "Bering Sea tow (42,000 kg)")
  tab.click("Undo")
  expect haul_name(tab) == "North Sea trawl" and multipliers(tab)[0] == "×80"
}

test "a deleted haul comes back with Undo, and the last one can't be deleted" {
  tab = open_tab("/")
  delete_haul(tab)
  expect haul_name(tab) == "Bering Sea tow"
  tab.click("Hauls")
  expect tab.is_disabled("Delete this haul")
  tab.press("escape")
  tab.click("Undo")
  expect haul_name(tab) == "North Sea trawl"
}

// A test can't kill the browser, so this takes away all that's in the area that a kill can undo.
test "work outlasts a browser that's killed" {
  tab = open_tab("/")
  add(tab, "Spilled at rail, 460 kg", "Take a sample", "Bin", "23")
  for key in tab.stored_keys(:local) { tab.store(:local, key, none, is_heard: false) }
  tab.reload()
  expect tab.is_visible("Bin, 23 kg")
}

test "the hauls that an earlier version of the page saved are carried over" {
  var book = Logbook.of_examples()
  _ = book.add(mixed_tow())
  tab = open_with_earlier(logbook.to_text(book))
  correct_weight(tab, "To the hold, 5,600 kg", "4900")
  tab.reload()
  expect multipliers(tab)[0] == "×70"
  open_haul(tab, "Mixed tow (2,000 kg)")
  expect multipliers(tab) == ["×20"]
}

test "the page says so if an earlier version's logbook can't be read, and leaves it as it is" {
  tab = open_with_earlier("[")
  expect tab.has_text(css("[role=alert].warning"), "None of your saved hauls could be read")
  correct_weight(tab, "To the hold, 5,600 kg", "4900")
  expect tab.count(css("[role=alert].warning")) == 1 and tab.stored(:local, "logbook") == "["
}

test "a saved logbook that breaks a rule isn't shown, and the page says so" {
  tab = open_tab("/")
  correct_weight(tab, "To the hold, 5,600 kg", "4900")
  text = tab.stored(:unsent, "logbook") else panic("the change was saved")
  tab.store(:unsent, "logbook", text.replace("4900", "49"))
  tab.reload()
  expect tab.has_text(css("[role=alert].warning"), "couldn't be read")
    and haul_name(tab) == "Bering Sea tow"
  expect hauls(tab) == ["Bering Sea tow (42,000 kg)"]
}
