// Samples that are raised to the sum of their parts, as the page takes and shows them.
import test_tabs { BrowserTab, css, open_tab }
import ./rules/builders { basket_tow }
import ./rules/entry { Entry }
import ./rules/haul { Haul }
import ./rules/haul_file
import ./rules/logbook { Logbook }
import ./steps {
  add, correct_weight, download_haul, fill_in, multipliers, open_with, problem, pull, total_for,
}

with test_tabs

fn raises(tab: BrowserTab) -> List<Text> {
  tab.screen().lines().filter_map(line => {
    (_, rest) = line.cut_text("Raised ")
    (words, _) = (try rest).cut_text(" kg.")
    Text("Raised {words} kg.")
  })
}

// The last cell of a species' row.
fn in_all(tab: BrowserTab, species: Str) -> Text? {
  row = try total_for(tab, species)
  Text((try row.cut_last('|').1).trim())
}

test "a basket is raised to the sum of its species, in the same step of Undo, and is saved so" {
  tab = open_with(basket_tow())
  add(tab, "Basket 1, 30 kg", "Record a species", "Dab", "10.1", count: "50")
  expect raises(tab) == ["Raised Basket 1 from 30 kg to 30.1 kg."]
  expect multipliers(tab) == ["×300"] and in_all(tab, "Unidentified") is none
  expect in_all(tab, "Cod") == "6,000.0 kg 3,000 fish"
  expect in_all(tab, "Dab") == "3,030.0 kg 15,000 fish"

  tab.click("Undo")
  expect tab.is_visible("Basket 1, 30 kg") and in_all(tab, "Dab") is none
  expect in_all(tab, "Cod") == "6,020.0 kg 3,010 fish"
  expect in_all(tab, "Unidentified") == "3,010.0 kg not counted"

  tab.click("Redo")
  tab.reload()
  expect tab.is_visible("Basket 1, 30.1 kg") and tab.is_visible("Dab, 10.1 kg")
  expect haul_file.read(download_haul(tab))?.find(1)?.entry.weight == 30.1
}

test "a basket gives by 2% and no more, and nothing is said unless it does" {
  tab = open_with(basket_tow())
  add(tab, "Basket 1, 30 kg", "Record a species", "Dab", "10.61")
  expect problem(tab)
    == ["That's 0.61 kg too much. Basket 1 weighs 30 kg, and 30.61 kg would be taken from it."]
  tab.type("Weight in kg", "10")
  tab.click("Add")
  expect tab.is_visible("Basket 1, 30 kg") and tab.is_visible("Dab, 10 kg")
  expect raises(tab).is_empty()

  tab.click("Undo")
  add(tab, "Basket 1, 30 kg", "Record a species", "Dab", "10.6")
  expect raises(tab) == ["Raised Basket 1 from 30 kg to 30.6 kg."]
  expect in_all(tab, "Cod") == "5,902.0 kg 2,951 fish"
  expect in_all(tab, "Dab") == "3,128.0 kg not counted"
}

test "a correction raises a basket from the weight that it has now, which doesn't fall again" {
  tab = open_with(basket_tow())
  add(tab, "Basket 1, 30 kg", "Record a species", "Dab", "10.1", count: "50")
  correct_weight(tab, "Cod, 20 kg", "20.6")
  expect raises(tab).has("Raised Basket 1 from 30.1 kg to 30.7 kg.")
  correct_weight(tab, "Cod, 20.6 kg", "20")
  expect in_all(tab, "Unidentified") == "176.5 kg not counted"
  correct_weight(tab, "Basket 1, 30.7 kg", "30")
  expect problem(tab) == ["30.1 kg has been taken from Basket 1, so it can't weigh less than that."]
}

test "a form that stays open tells of a raise, and goes on from the new weight" {
  cod = Entry { id: 0, kind: :species, name: "Cod", weight: 30 }
  tab = open_with(
    Haul("Tow", 6040, fate: :kept)
      .adding(0, Entry { id: 1, kind: :sample, name: "Basket 1", weight: 30 })
      .adding(0, Entry { id: 2, kind: :sample, name: "Basket 2", weight: 30 })
      .adding(1, cod)
      .adding(2, Entry { ..cod, weight: 18 })
  )
  fill_in(tab, "Basket 2, 30 kg", "Record a species", "Haddock", "12.4")
  tab.press("shift+enter")
  expect tab.is_focused("Species name")
  expect raises(tab) == ["Raised Basket 2 from 30 kg to 30.4 kg."]
  tab.press("shift+enter")
  expect problem(tab) == ["Name the species."]
  expect tab.texts(css("dialog .success"))
    == ["Added Haddock, 12.4 kg. Raised Basket 2 from 30 kg to 30.4 kg."]

  tab.type("Species name", "Ling")
  tab.type("Weight in kg", "0.2")
  tab.press("shift+enter")
  expect problem(tab).is_empty() and raises(tab) == ["Raised Basket 2 from 30.4 kg to 30.6 kg."]

  tab.click("Close")
  tab.click("Undo")
  expect tab.is_visible("Basket 1, 30 kg") and multipliers(tab) == ["×100", "×100"]
  expect in_all(tab, "Cod") == "4,800.0 kg not counted"
  expect in_all(tab, "Haddock") == "1,240.0 kg not counted"
}

test "a subsample is raised, and its basket isn't" {
  tab = open_tab("/")
  correct_weight(tab, "Dab, 1 kg", "1.16")
  expect tab.has_text(css("#problem"), "That's 0.16 kg too much.")
  tab.type("Weight in kg", "1.1")
  tab.click("Save")
  expect raises(tab) == ["Raised Small fish from 7.5 kg to 7.6 kg."]
  expect tab.is_visible("Basket 3, 54 kg")
  expect in_all(tab, "Whiting") == "1,065.8 kg 7,342 fish"
  expect in_all(tab, "Dab") == "260.5 kg 3,316 fish"
  expect in_all(tab, "Spurdog") == "360.0 kg 160 fish"
}

test "animals counted in full raise their basket, and still aren't multiplied" {
  tab = open_with(
    Haul("Tow", 1000, fate: :kept)
      .adding(0, Entry { id: 1, kind: :sample, name: "Basket", weight: 30 })
      .adding(1, Entry { id: 2, kind: :species, name: "Cod", weight: 26 })
  )
  add(tab, "Basket, 30 kg", "Count animals in full", "Skate", "4.3", count: "1")
  expect raises(tab) == ["Raised Basket from 30 kg to 30.3 kg."]
  expect in_all(tab, "Skate") == "4.3 kg 1 fish" and in_all(tab, "Cod") == "995.7 kg not counted"
}

test "a sorted portion isn't raised, and nor is a basket by a drag or a subsample" {
  tab = open_with(
    Haul("Tow", 1000)
      .adding(0, Entry { id: 1, kind: :sorted, name: "Bin", weight: 100 })
      .adding(0, Entry { id: 2, kind: :sample, name: "Basket", weight: 30 })
      .adding(1, Entry { id: 3, kind: :species, name: "Dab", weight: 10.1 })
      .adding(2, Entry { id: 4, kind: :species, name: "Cod", weight: 20 })
  )
  before = tab.texts(css(".node"))
  for (source, button, weight) in [
    ("Bin, 100 kg", "Record a species", "90"),
    ("Basket, 30 kg", "Take a sample", "10.1"),
  ] {
    add(tab, source, button, "Cod", weight)
    expect tab.has_text(css("#problem"), "That's 0.1 kg too much.")
    tab.click("Cancel")
  }

  pull(tab, "Dab, 10.1 kg", "Basket, 30 kg")
  tab.pointer_up()
  expect tab.texts(css(".toast")).any(it => it.contains("That's 0.1 kg too much."))
  expect tab.texts(css(".node")) == before and raises(tab).is_empty()
}

test "a file whose basket is only a little overfilled isn't opened" {
  text = haul_file.write(basket_tow())
  expect haul_file.read(text.replace("20.000000", "30")) is not none
  expect haul_file.read(text.replace("20.000000", "30.1")) is none
}

test "a tab that has missed another's work neither makes a raise nor tells of one" {
  tab = open_tab("/")
  var book = Logbook.of_examples()
  (trawl, spilled_id) = (copy book.sheet(1), 18)
  expect book.put(trawl, trawl.haul.removing(spilled_id))
  tab.store(:unsent, "logbook", logbook.to_text(book), is_heard: false)

  add(tab, "Small fish, 7.5 kg", "Record a species", "Ling", "0.1")
  expect tab.has_text(css("#problem"), "Another tab had changed your hauls")
  expect raises(tab).is_empty() and tab.stored(:unsent, "logbook") == logbook.to_text(book)
  tab.click("Add")
  expect raises(tab) == ["Raised Small fish from 7.5 kg to 7.6 kg."]
}

test "a form that has raised its basket still notices another tab's raise of it" {
  (first, second) = (open_with(basket_tow()), open_tab("/"))
  fill_in(first, "Basket 1, 30 kg", "Record a species", "Dab", "10.1")
  first.click("Add and go on")
  add(second, "Basket 1, 30.1 kg", "Record a species", "Ling", "0.2")
  first.type("Species name", "Sprat")
  first.type("Weight in kg", "0.1")
  first.click("Add")
  expect first.has_text(css("#problem"), "Another tab has changed or removed Basket 1.")
  expect second.is_visible("Basket 1, 30.3 kg")
}
