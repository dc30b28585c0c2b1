import random
import test_tabs { BrowserTab, css, open_blank_tab, open_tab, wait }
import ./rules/builders { mixed_tow }
import ./rules/entry { Entry }
import ./steps {
  add, correct_weight, delete_haul, fill_in, haul_name, hauls, multipliers, new_haul, open_file,
  open_haul, rows, total_for,
}

with test_tabs

test "a haul is drawn from nothing, and is still there after a reload" {
  tab = open_tab("/")
  new_haul(tab, "", "1,000", fate: "Kept")
  expect rows(tab) == ["Unidentified | 1,000.0 kg not counted | – | 1,000.0 kg not counted"]

  add(tab, "Haul 1, 1,000 kg", "Count animals in full", "Blue shark", "100", count: "2")
  add(tab, "Haul 1, 1,000 kg", "Take a sample", "", "30")
  add(tab, "Basket 1, 30 kg", "Record a species", "Hake", "30", count: "45")
  tab.reload()
  expect rows(tab) == [
    "Hake | 900.0 kg 1,350 fish | – | 900.0 kg 1,350 fish",
    "Blue shark | 100.0 kg 2 fish | – | 100.0 kg 2 fish",
  ]
}

test "in the second example, the skate from a basket comes off both sides of the fraction" {
  tab = open_tab("/")
  tab.click("Cod, 13.5 kg")
  open_haul(tab, "Bering Sea tow (42,000 kg)")
  expect tab.count(css(".node.dimmed")) == 0
  expect total_for(tab, "Alaska skate") == "– | 12.0 kg 1 fish | 12.0 kg 1 fish"
  expect total_for(tab, "Walleye pollock")
    == "38,330.6 kg 54,758 fish | – | 38,330.6 kg 54,758 fish"
  expect total_for(tab, "Unidentified") == "209.0 kg not counted | – | 209.0 kg not counted"

  tab.click("Late basket, 60 kg")
  expect tab.texts(css(".path .sum")) == ["42,000 − 188 − 12 kg over 112 − 12 kg = ×418"]
}

test "Undo opens the haul that it changes" {
  tab = open_tab("/")
  correct_weight(tab, "To the hold, 5,600 kg", "4900")
  open_haul(tab, "Bering Sea tow (42,000 kg)")
  tab.click("Undo")
  expect haul_name(tab) == "North Sea trawl" and multipliers(tab)[0] == "×80"
}

test "a deleted haul comes back with Undo, and the last one can't be deleted" {
  tab = open_tab("/")
  delete_haul(tab)
  expect haul_name(tab) == "Bering Sea tow"
  tab.click("Hauls")
  expect tab.is_disabled("Delete this haul")
  tab.press("escape")
  tab.click("Undo")
  expect haul_name(tab) == "North Sea trawl"
}

test "two tabs share their work, and neither can undo or overfill the other's" {
  (first, second) = (open_tab("/"), open_tab("/"))
  correct_weight(first, "To the hold, 5,600 kg", "4900")
  fill_in(first, "Spilled at rail, 460 kg", "Take a sample", "Tote", "300")
  add(second, "Spilled at rail, 460 kg", "Take a sample", "Bin", "200")
  first.click("Add")
  expect first.has_text(css("#problem"), "That's 40 kg too much.")
  first.click("Cancel")
  expect multipliers(first) == ["×70", "×70", "×40", "×6", "×2.3"] and first.is_disabled("Undo")
}

test "a form closes if another tab deletes its haul" {
  (first, second) = (open_tab("/"), open_tab("/"))
  first.click("Take from North Sea trawl")
  delete_haul(second)
  wait(1s)
  expect first.count(css("dialog")) == 0 and haul_name(first) == "Bering Sea tow"
}

test "a saved logbook that breaks a rule isn't shown, and the page says so" {
  tab = open_tab("/")
  correct_weight(tab, "To the hold, 5,600 kg", "4900")
  text = tab.stored(:unsent, "logbook") else panic("the change was saved")
  tab.store(:unsent, "logbook", text.replace("4900", "49"))
  tab.reload()
  expect tab.has_text(css("[role=alert].warning"), "couldn't be read")
    and haul_name(tab) == "Bering Sea tow"
  expect hauls(tab) == ["Bering Sea tow (42,000 kg)"]
}

// A tab that's frozen, or in the back/forward cache, doesn't hear what another one saves.
fn miss_work(tab: BrowserTab) {
  var book = Logbook.of_examples()
  (trawl, spilled_id) = (copy book.sheet(1), 18)
  bin = Entry { id: 0, kind: :sample, name: "Bin", weight: 23 }
  expect book.put(trawl, trawl.haul.adding(spilled_id, bin))
  _ = book.add(Haul("Haul 1", 1000))
  tab.store(:unsent, "logbook", logbook.to_text(book), is_heard: false)
}

test "a tab that missed another's basket doesn't erase it with a correction" {
  tab = open_tab("/")
  miss_work(tab)
  correct_weight(tab, "To the hold, 5,600 kg", "4900")
  expect tab.has_text(css("#problem"), "Another tab had changed your hauls")

  tab.click("Save")
  tab.reload()
  expect tab.is_visible("Bin, 23 kg") and tab.is_visible("To the hold, 4,900 kg")
}

test "a tab that missed another's new haul doesn't erase it with Undo" {
  tab = open_tab("/")
  correct_weight(tab, "To the hold, 5,600 kg", "4900")
  miss_work(tab)
  tab.click("Undo")
  expect tab.has_text(css(".toast"), "Another tab had changed your hauls")
  tab.reload()
  tab.click("Hauls")
  expect tab.is_visible("Haul 1 (1,000 kg)")
}

test "a tab that missed work on other hauls can still change its own" {
  tab = open_tab("/")
  open_haul(tab, "Bering Sea tow (42,000 kg)")
  miss_work(tab)
  correct_weight(tab, "Late basket, 60 kg", "61")
  expect tab.is_visible("Late basket, 61 kg") and tab.is_disabled("Undo")
  open_haul(tab, "North Sea trawl (8,400 kg)")
  expect tab.is_visible("Bin, 23 kg")
}

type Write = add | correct | rewire | remove | new_haul | open_file | delete_haul | undo | redo

fn make(tab: BrowserTab, write: Write) {
  match write {
    :add => add(tab, "Basket 3, 54 kg", "Record a species", "Ling", "2")
    :correct => correct_weight(tab, "Basket 3, 54 kg", "57")
    :rewire => tab.drag("Basket 2, 34 kg", "Spilled at rail, 460 kg")
    :remove => {
      tab.click("Spilled at rail, 460 kg")
      tab.click("Remove")
    }
    :new_haul => new_haul(tab, "", "5")
    :open_file => open_file(tab, mixed_tow())
    :delete_haul => delete_haul(tab)
    :undo => tab.click("Undo")
    :redo => tab.click("Redo")
  }
}

test "nothing that a tab can do erases work that it hasn't seen" {
  set_time_limit(120s)
  write = each(Write.all)
  tab = open_tab("/")
  correct_weight(tab, "To the hold, 5,600 kg", "4900")
  correct_weight(tab, "To the hold, 4,900 kg", "4200")
  tab.click("Undo")
  miss_work(tab)
  make(tab, write)

  // Nor does an Undo afterwards.
  tab.press("escape")
  tab.press("ctrl+z")
  tab.reload()
  open_haul(tab, "Haul 1 (1,000 kg)")
  open_haul(tab, "North Sea trawl (8,400 kg)")
  expect tab.is_visible("Bin, 23 kg")
}

// A test can't kill the browser, so this takes away all that's in the area that a kill can undo.
test "work outlasts a browser that's killed" {
  tab = open_tab("/")
  add(tab, "Spilled at rail, 460 kg", "Take a sample", "Bin", "23")
  for key in tab.stored_keys(:local) { tab.store(:local, key, none, is_heard: false) }
  tab.reload()
  expect tab.is_visible("Bin, 23 kg")
}

fn open_with_earlier(text: Str) -> BrowserTab {
  tab = open_blank_tab()
  tab.store(:local, "logbook", text)
  tab.visit("/")
  tab
}

test "the hauls that an earlier version of the page saved are carried over" {
  var book = Logbook.of_examples()
  _ = book.add(mixed_tow())
  tab = open_with_earlier(logbook.to_text(book))
  correct_weight(tab, "To the hold, 5,600 kg", "4900")
  tab.reload()
  expect multipliers(tab)[0] == "×70"
  open_haul(tab, "Mixed tow (2,000 kg)")
  expect multipliers(tab) == ["×20"]
}

test "the page says so if an earlier version's logbook can't be read, and leaves it as it is" {
  tab = open_with_earlier("[")
  expect tab.has_text(css("[role=alert].warning"), "None of your saved hauls could be read")
  correct_weight(tab, "To the hold, 5,600 kg", "4900")
  expect tab.count(css("[role=alert].warning")) == 1 and tab.stored(:local, "logbook") == "["
}

test "work and Undo go on while storage is full, and are saved once there's room" {
  tab = open_tab("/")
  correct_weight(tab, "To the hold, 5,600 kg", "4900")
  tab.set_storage_full(true)
  add(tab, "Spilled at rail, 460 kg", "Take a sample", "Bin", "23")
  add(tab, "Spilled at rail, 460 kg", "Take a sample", "Tote", "23")
  tab.click("Undo")
  expect tab.has_text(css("[role=alert]"), "couldn't be saved")

  tab.set_storage_full(false)
  correct_weight(tab, "To the hold, 4,900 kg", "4200")
  tab.reload()
  expect multipliers(tab) == ["×60", "×60", "×40", "×6", "×20"]
}

fn is_warned(tab: BrowserTab) -> Bool { tab.screen().contains("couldn't be saved") }

fn dismiss_all(tab: BrowserTab) {
  while tab.count("Dismiss") > 0 { tab.click("Dismiss") }
}

fn record_ling(tab: BrowserTab) { add(tab, "Basket 3, 54 kg", "Record a species", "Ling", "2") }

const ling = "– | 80.0 kg not counted | 80.0 kg not counted"

test "a new haul that isn't saved has a warning, whatever was dismissed, until there's room" {
  tab = open_tab("/")
  tab.set_storage_full(true)
  record_ling(tab)
  expect is_warned(tab)
  dismiss_all(tab)
  new_haul(tab, "Dawn tow", "700")
  expect is_warned(tab)

  tab.set_storage_full(false)
  add(tab, "Dawn tow, 700 kg", "Take a sample", "", "20")
  expect not is_warned(tab)
  tab.reload()
  expect haul_name(tab) == "Dawn tow" and tab.is_visible("Basket 1, 20 kg")
  open_haul(tab, "North Sea trawl (8,400 kg)")
  expect total_for(tab, "Ling") == ling
}

// The hauls in the menu, and the cards of the open one.
fn work_shown(tab: BrowserTab) -> List<Text> { hauls(tab) + tab.texts(css(".node")) }

test "every kind of change leaves a warning until it's saved, and then all that shows is saved" {
  set_time_limit(120s)
  write = each(Write.all)
  tab = open_tab("/")
  tab.set_storage_full(true)
  correct_weight(tab, "To the hold, 5,600 kg", "4900")
  correct_weight(tab, "To the hold, 4,900 kg", "4200")
  correct_weight(tab, "To the hold, 4,200 kg", "3500")
  tab.click("Undo")
  dismiss_all(tab)
  make(tab, write)
  wait(1m)
  expect is_warned(tab)

  tab.set_storage_full(false)
  tab.click("Undo")
  expect not is_warned(tab)
  shown = work_shown(tab)
  tab.reload()
  expect work_shown(tab) == shown
}

test "a form that stays open has the warning too" {
  tab = open_tab("/")
  tab.set_storage_full(true)
  fill_in(tab, "Basket 3, 54 kg", "Record a species", "Ling", "2")
  tab.click("Add and go on")
  expect tab.texts(css("dialog [role=alert]")) == ["Your changes couldn't be saved on this device."]
}

// The first tab has some ling that it couldn't save, and there's room again.
fn tabs_after_a_failure() -> (BrowserTab, BrowserTab) {
  (first, second) = (open_tab("/"), open_tab("/"))
  first.set_storage_full(true)
  record_ling(first)
  first.set_storage_full(false)
  (first, second)
}

fn losses(tab: BrowserTab) -> List<Text> { tab.texts(css(".lost b")) }

test "a tab whose save failed catches up with another's new haul, and saves its own work too" {
  (first, second) = tabs_after_a_failure()
  new_haul(second, "Night tow", "700")
  new_haul(first, "Dawn tow", "600")
  all: List<Text> = [
    "North Sea trawl (8,400 kg)",
    "Bering Sea tow (42,000 kg)",
    "Night tow (700 kg)",
    "Dawn tow (600 kg)",
  ]
  expect work_shown(first).starts_with(all) and not is_warned(first) and losses(first).is_empty()
  first.reload()
  expect work_shown(first).starts_with(all)
  open_haul(first, all[0])
  expect total_for(first, "Ling") == ling
}

test "a haul that another tab has changed meanwhile keeps that work, and the page names it" {
  (first, second) = tabs_after_a_failure()
  correct_weight(second, "To the hold, 5,600 kg", "4900")
  new_haul(first, "Dawn tow", "600")
  wait(1m)
  expect losses(first) == ["North Sea trawl lost changes."] and not is_warned(first)
  first.click("Dismiss")
  expect losses(first).is_empty()

  first.reload()
  open_haul(first, "Dawn tow (600 kg)")
  open_haul(first, "North Sea trawl (8,400 kg)")
  expect first.is_visible("To the hold, 4,900 kg") and total_for(first, "Ling") is none
}

test "whatever a frozen tab with unsaved work does next, it catches up and erases nothing" {
  set_time_limit(120s)
  write = each(Write.all)
  tab = open_tab("/")
  tab.set_storage_full(true)
  new_haul(tab, "Dawn tow", "600")
  open_haul(tab, "North Sea trawl (8,400 kg)")
  correct_weight(tab, "To the hold, 5,600 kg", "4900")
  correct_weight(tab, "To the hold, 4,900 kg", "4200")
  tab.click("Undo")
  tab.set_storage_full(false)
  miss_work(tab)
  make(tab, write)
  expect losses(tab) == ["North Sea trawl lost changes."] and not is_warned(tab)

  tab.press("escape")
  tab.press("ctrl+z")
  tab.reload()
  for haul in ["Haul 1 (1,000 kg)", "Dawn tow (600 kg)", "North Sea trawl (8,400 kg)"] {
    open_haul(tab, haul)
  }

  expect tab.is_visible("Bin, 23 kg")
}

// Something that a tab put in a haul, by a name that nothing else has.
data Mark { name: Text, haul: Text, tab: BrowserTab, is_saved: Bool }

test "as two tabs work and storage fills and empties, all of it is saved or named as lost" {
  set_time_limit(120s)
  var rng = random.new(each(1..=4)), marks = List<Mark>()
  tabs = [open_tab("/"), open_tab("/")]
  for tab in tabs { open_haul(tab, "Bering Sea tow (42,000 kg)") }
  for step in 10..22 {
    (tab, is_full) = (tabs[rng.below(2)], rng.below(2) == 0)
    for it in tabs { it.set_storage_full(is_full) }
    if rng.below(3) == 0 {
      new_haul(tab, "Mark {step}", "700")
    } else {
      if rng.below(2) == 0 { open_haul(tab, "Bering Sea tow (42,000 kg)") }
      tab.press_in("Take from {haul_name(tab)}", "enter")
      tab.type("Name", "Mark {step}")
      tab.type("Weight in kg", "1")
      tab.press("enter")
    }

    expect tab.count(css("dialog")) == 0 and is_warned(tab) == is_full
    marks.push(Mark { name: "Mark {step}", haul: haul_name(tab), tab, is_saved: not is_full })
  }

  for tab in tabs { tab.set_storage_full(false) }
  for tab in tabs { new_haul(tab, "Last tow", "5") }
  book = logbook.read(tabs[0].stored(:unsent, "logbook") else "") else panic("it was saved")
  for mark in marks {
    homes = book.sheets.filter(it => it.haul.root.entries().any(entry => entry.name == mark.name))
    is_told = losses(mark.tab).has("{mark.haul} lost changes.")
    expect homes.map(it => Text(it.haul.name())) == [mark.haul]
      or (homes.is_empty() and is_told and not mark.is_saved)
  }

  for tab in tabs {
    expect not is_warned(tab) and work_shown(tab).count(it => it == "Last tow (5 kg)") == 2
  }
}

test "a tab that catches up while storage is still full stays on its new haul, and saves it later" {
  tab = open_tab("/")
  tab.set_storage_full(true)
  new_haul(tab, "Dawn tow", "600")
  var book = Logbook.of_examples()
  _ = book.add(Haul("Night tow", 700))
  tab.store(:unsent, "logbook", logbook.to_text(book))
  expect is_warned(tab) and haul_name(tab) == "Dawn tow"
  expect work_shown(tab)[2..4] == ["Night tow (700 kg)", "Dawn tow (600 kg)"]

  tab.set_storage_full(false)
  add(tab, "Dawn tow, 600 kg", "Take a sample", "", "20")
  shown = work_shown(tab)
  tab.reload()
  expect work_shown(tab) == shown and tab.is_visible("Basket 1, 20 kg")
}

test "a frozen tab says that an entry wasn't added, even if catching up closes the form" {
  tab = open_tab("/")
  tab.set_storage_full(true)
  new_haul(tab, "Dawn tow", "600")
  tab.set_storage_full(false)
  miss_work(tab)
  add(tab, "Dawn tow, 600 kg", "Take a sample", "", "20")
  expect tab.screen().contains("Another tab had changed your hauls")
    and haul_name(tab) == "Dawn tow"
}

test "unsaved work outlasts a saved text that's damaged or cleared, and a damaged one is kept" {
  set_time_limit(120s)
  tab = open_tab("/")
  new_haul(tab, "Dawn tow", "600")
  tab.set_storage_full(true)
  add(tab, "Dawn tow, 600 kg", "Take a sample", "", "20")
  tab.set_storage_full(false)
  text: Text? = each(some("["), none)
  tab.store(:unsent, "logbook", text, is_heard: each(true, false))
  correct_weight(tab, "Basket 1, 20 kg", "25")
  expect not is_warned(tab) and tab.stored(:unsent, "logbook.unread") == text
  tab.reload()
  expect tab.is_visible("Basket 1, 25 kg")
}
