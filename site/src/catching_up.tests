// A tab that has unsaved work when another tab saves.
import random
import test_tabs { BrowserTab, css, open_tab, wait }
import ./mishaps { Write, is_warned, ling, make, miss_work, record_ling, work_shown }
import ./rules/haul { Haul }
import ./rules/logbook { Logbook }
import ./steps {
  add, correct_weight, delete_haul, haul_name, hauls, new_haul, open_haul, total_for,
}

with test_tabs

// Something that a tab put in a haul, by a name that nothing else has.
data Mark { name: Text, haul: Text, tab: BrowserTab, is_saved: Bool }

const trawl = "North Sea trawl (8,400 kg)"
const tow = "Bering Sea tow (42,000 kg)"

// The first tab has done some work that it couldn't save, and there's room again.
fn tabs_after_failing(work: fn(BrowserTab)) -> (BrowserTab, BrowserTab) {
  (first, second) = (open_tab("/"), open_tab("/"))
  first.set_storage_full(true)
  work(first)
  first.set_storage_full(false)
  (first, second)
}

fn delete_tow(tab: BrowserTab) {
  open_haul(tab, tow)
  delete_haul(tab)
}

fn losses(tab: BrowserTab) -> List<Text> { tab.texts(css(".lost b")) }

test "a tab whose save failed catches up with another's new haul, and saves its own work too" {
  (first, second) = tabs_after_failing(record_ling)
  new_haul(second, "Night tow", "700")
  new_haul(first, "Dawn tow", "600")
  all: List<Text> = [trawl, tow, "Night tow (700 kg)", "Dawn tow (600 kg)"]
  expect work_shown(first).starts_with(all) and not is_warned(first) and losses(first).is_empty()
  first.reload()
  expect work_shown(first).starts_with(all)
  open_haul(first, trawl)
  expect total_for(first, "Ling") == ling
}

test "a haul that another tab has changed meanwhile keeps that work, and the page names it" {
  (first, second) = tabs_after_failing(record_ling)
  correct_weight(second, "To the hold, 5,600 kg", "4900")
  new_haul(first, "Dawn tow", "600")
  wait(1m)
  expect losses(first) == ["North Sea trawl lost changes."] and not is_warned(first)
  first.click("Dismiss")
  expect losses(first).is_empty()

  first.reload()
  open_haul(first, "Dawn tow (600 kg)")
  open_haul(first, trawl)
  expect first.is_visible("To the hold, 4,900 kg") and total_for(first, "Ling") is none
}

test "a deletion that wasn't saved is kept beside another tab's new haul" {
  (first, second) = tabs_after_failing(delete_tow)
  new_haul(second, "Night tow", "700")
  wait(1s)
  expect not is_warned(first) and losses(first).is_empty()
  first.reload()
  expect hauls(first) == [trawl, "Night tow (700 kg)"]
}

test "a deletion that wasn't saved gives way to another tab's correction, and is named" {
  (first, second) = tabs_after_failing(delete_tow)
  open_haul(second, tow)
  correct_weight(second, "Late basket, 60 kg", "61")
  wait(1s)
  expect losses(first) == ["Bering Sea tow lost changes."]
  first.reload()
  expect hauls(first) == [trawl, tow]
}

test "of two hauls with unsaved changes, only the one that another tab changed loses them" {
  (first, second) = tabs_after_failing(tab => {
    record_ling(tab)
    open_haul(tab, tow)
    correct_weight(tab, "Late basket, 60 kg", "62")
  })

  correct_weight(second, "To the hold, 5,600 kg", "4,900")
  wait(1s)
  expect losses(first) == ["North Sea trawl lost changes."]
  first.reload()
  open_haul(first, tow)
  expect first.is_visible("Late basket, 62 kg")
  open_haul(first, trawl)
  expect first.is_visible("To the hold, 4,900 kg") and total_for(first, "Ling") is none
}

test "whatever a frozen tab with unsaved work does next, it catches up and erases nothing" {
  set_time_limit(120s)
  write = each(Write.all)
  tab = open_tab("/")
  tab.set_storage_full(true)
  new_haul(tab, "Dawn tow", "600")
  open_haul(tab, trawl)
  correct_weight(tab, "To the hold, 5,600 kg", "4900")
  correct_weight(tab, "To the hold, 4,900 kg", "4200")
  tab.click("Undo")
  tab.set_storage_full(false)
  miss_work(tab)
  make(tab, write)
  expect losses(tab) == ["North Sea trawl lost changes."] and not is_warned(tab)

  tab.press("escape")
  tab.press("ctrl+z")
  tab.reload()
  for haul in ["Haul 1 (1,000 kg)", "Dawn tow (600 kg)", trawl] { open_haul(tab, haul) }

  expect tab.is_visible("Bin, 23 kg")
}

test "as two tabs work and storage fills and empties, all of it is saved or named as lost" {
  set_time_limit(120s)
  var rng = random.new(each(1..=4)), marks = List<Mark>()
  tabs = [open_tab("/"), open_tab("/")]
  for tab in tabs { open_haul(tab, tow) }
  for step in 10..22 {
    (tab, is_full) = (tabs[rng.below(2)], rng.below(2) == 0)
    for it in tabs { it.set_storage_full(is_full) }
    if rng.below(3) == 0 {
      new_haul(tab, "Mark {step}", "700")
    } else {
      if rng.below(2) == 0 { open_haul(tab, tow) }
      tab.press_in("Take from {haul_name(tab)}", "enter")
      tab.type("Name", "Mark {step}")
      tab.type("Weight in kg", "1")
      tab.press("enter")
    }

    expect tab.count(css("dialog")) == 0 and is_warned(tab) == is_full
    marks.push(Mark { name: "Mark {step}", haul: haul_name(tab), tab, is_saved: not is_full })
  }

  for tab in tabs { tab.set_storage_full(false) }
  for tab in tabs { new_haul(tab, "Last tow", "5") }
  book = logbook.read(tabs[0].stored(:unsent, "logbook") else "") else panic("it was saved")
  for mark in marks {
    homes = book.sheets.filter(it => it.haul.root.entries().any(entry => entry.name == mark.name))
    is_told = losses(mark.tab).has("{mark.haul} lost changes.")
    expect homes.map(it => Text(it.haul.name())) == [mark.haul]
      or (homes.is_empty() and is_told and not mark.is_saved)
  }

  for tab in tabs {
    expect not is_warned(tab) and work_shown(tab).count(it => it == "Last tow (5 kg)") == 2
  }
}

test "a tab that catches up while storage is still full stays on its new haul, and saves it later" {
  tab = open_tab("/")
  tab.set_storage_full(true)
  new_haul(tab, "Dawn tow", "600")
  var book = Logbook.of_examples()
  _ = book.add(Haul("Night tow", 700))
  tab.store(:unsent, "logbook", logbook.to_text(book))
  expect is_warned(tab) and haul_name(tab) == "Dawn tow"
  expect work_shown(tab)[2..4] == ["Night tow (700 kg)", "Dawn tow (600 kg)"]

  tab.set_storage_full(false)
  add(tab, "Dawn tow, 600 kg", "Take a sample", "", "20")
  shown = work_shown(tab)
  tab.reload()
  expect work_shown(tab) == shown and tab.is_visible("Basket 1, 20 kg")
}

test "a frozen tab says that an entry wasn't added, even if catching up closes the form" {
  tab = open_tab("/")
  tab.set_storage_full(true)
  new_haul(tab, "Dawn tow", "600")
  tab.set_storage_full(false)
  miss_work(tab)
  add(tab, "Dawn tow, 600 kg", "Take a sample", "", "20")
  expect tab.screen().contains("Another tab had changed your hauls")
    and haul_name(tab) == "Dawn tow"
}
