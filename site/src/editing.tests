import test_tabs { css, open_tab }
import ./steps { add, correct_weight, fill_in, multipliers, problem, total_for }

with test_tabs

test "a sample of the unidentified portion identifies it, as far as its species go" {
  tab = open_tab("/")
  add(tab, "Spilled at rail, 460 kg", "Take a sample", "", "23")
  add(tab, "Basket 4, 23 kg", "Record a species", "cod", "20", count: "11")
  expect multipliers(tab) == ["×80", "×80", "×40", "×6", "×20"]
  expect total_for(tab, "Cod") == "1,080.0 kg 480 fish | 400.0 kg 220 fish | 1,480.0 kg 700 fish"
  expect total_for(tab, "Unidentified") == "– | 60.0 kg not counted | 60.0 kg not counted"
}

test "a sample that outweighs its portion is refused, and the form keeps what was typed" {
  tab = open_tab("/")
  add(tab, "Spilled at rail, 460 kg", "Take a sample", "Tote", "460.5")
  expect problem(tab) == [
    "That's 0.5 kg too much. Spilled at rail weighs 460 kg, and 460.5 kg would be taken from it.",
  ]
  expect tab.value("Name") == "Tote" and tab.is_focused("Weight in kg")

  tab.click("Use all 460 kg that's left")
  expect problem(tab).is_empty()
  tab.click("Add")
  expect multipliers(tab) == ["×80", "×80", "×40", "×6", "×1"]
}

test "a portion can't be corrected to less than was taken from it" {
  tab = open_tab("/")
  correct_weight(tab, "To the hold, 5,600 kg", "69")
  expect problem(tab)
    == ["70 kg has been taken from To the hold, so it can't weigh less than that."]
  tab.press("escape")
  expect tab.count(css("dialog")) == 0 and tab.is_disabled("Undo")
}

test "a correction changes its own branch, and leaves the difference unidentified" {
  tab = open_tab("/")
  correct_weight(tab, "To the hold, 5,600 kg", "4,900")
  expect multipliers(tab) == ["×70", "×70", "×40", "×6"]
  expect total_for(tab, "Unidentified 700.0 kg has no fate")
    == "– | 460.0 kg not counted | 1,160.0 kg not counted"
  expect tab.texts(css(".fates div"))
    == ["Kept 4,964.0 kg 59.1%", "Discarded 2,736.0 kg 32.6%", "Fate not recorded 700.0 kg 8.3%"]
}

test "a species that's changed to counted in full stops being multiplied" {
  tab = open_tab("/")
  tab.click("Spurdog, 9 kg")
  tab.click("Correct")
  tab.click(css("dialog label", text: "Counted in full"))
  tab.click("Save")
  expect total_for(tab, "Spurdog") == "– | 9.0 kg 4 fish | 9.0 kg 4 fish"

  tab.click("Whiting, 4.5 kg")
  expect tab.texts(css(".path .sum"))[0] == "2,180 − 20 − 9 kg over 54 − 9 kg = ×47.8"
  expect tab.texts(css(".outcome p"))
    == ["4.5 kg × 47.8 × 6 = 1,290.6 kg", "31 fish × 47.8 × 6 = 8,890.8 fish"]
}

test "several species are added in a row, and a second press adds nothing twice" {
  tab = open_tab("/")
  fill_in(tab, "Spilled at rail, 460 kg", "Record a species", "Cod", "30")
  tab.click(css("dialog label", text: "Kept"))
  tab.click("Add and go on")
  expect tab.is_visible("Added Cod, 30 kg.") and tab.is_visible("Use all 430 kg that's left")
  tab.click("Add and go on")
  expect problem(tab) == ["Name the species."]

  tab.type("Species name", "Ling")
  tab.type("Weight in kg", "8")
  tab.press("shift+enter")
  tab.click("Close")
  expect total_for(tab, "Cod") == "1,110.0 kg over 480 fish | – | 1,110.0 kg over 480 fish"
  expect total_for(tab, "Ling") == "– | 8.0 kg not counted | 8.0 kg not counted"
}

test "a form that was abandoned starts afresh" {
  tab = open_tab("/")
  fill_in(tab, "Spilled at rail, 460 kg", "Take a sample", "Tote", "12")
  tab.click("Cancel")
  tab.click("Take a sample")
  expect tab.value("Name") == "" and tab.value("Weight in kg") == ""
}

test "removing a basket leaves the other to stand for the hold, and Undo brings it back" {
  tab = open_tab("/")
  tab.click("Basket 2, 34 kg")
  tab.click("Remove")
  expect multipliers(tab) == ["×155.556", "×40", "×6"]
  expect total_for(tab, "Saithe") is none

  tab.click("Undo")
  expect total_for(tab, "Saithe") == "1,120.0 kg 640 fish | – | 1,120.0 kg 640 fish"
  tab.click("Redo")
  expect total_for(tab, "Saithe") is none
}

test "the form for a correction offers the weight that it has now as well as what's left" {
  tab = open_tab("/")
  tab.click("Small fish, 7.5 kg")
  tab.click("Correct")
  expect tab.value("Weight in kg") == "7.5" and tab.is_visible("Use all 45 kg that's left")
  expect tab.is_disabled("Species") and not tab.is_disabled("Sorted portion")
  tab.click(css("dialog label", text: "Sorted portion"))
  expect tab.is_checked("As its source (discarded)")
}

test "a species is picked from the suggestions" {
  tab = open_tab("/")
  tab.click("Take from Basket 3")
  tab.type("Species name", "gurn")
  tab.press("down")
  tab.press("enter")
  expect tab.value("Species name") == "Grey gurnard" and tab.is_focused("Weight in kg")
}

test "the form names the fate that an entry would take from its source, and the totals agree" {
  tab = open_tab("/")
  fill_in(tab, "Basket 3, 54 kg", "Sort out a portion", "For the galley", "2")
  tab.click(css("dialog label", text: "Kept"))
  tab.click("Add")
  fill_in(tab, "For the galley, 2 kg", "Record a species", "Ling", "2", count: "1")
  expect tab.is_checked("As its source (kept)")
  tab.click("Add")
  expect total_for(tab, "Ling") == "80.0 kg 40 fish | – | 80.0 kg 40 fish"

  tab.click("For the galley, 2 kg")
  tab.click("Correct")
  expect tab.is_checked("Kept")
  tab.click(css("dialog label", text: "As its source (discarded)"))
  tab.click("Save")
  expect total_for(tab, "Ling") == "– | 80.0 kg 40 fish | 80.0 kg 40 fish"
}

test "a correction doesn't land on an entry that another tab has put in its place" {
  (first, second) = (open_tab("/"), open_tab("/"))
  first.click("Spilled at rail, 460 kg")
  first.click("Correct")
  second.click("Spilled at rail, 460 kg")
  second.click("Remove")
  add(second, "North Sea trawl, 8,400 kg", "Count animals in full", "Blue shark", "100", count: "2")
  first.click("Save")
  expect second.is_visible("Blue shark, 100 kg")
}

type Meanwhile = nothing | elsewhere | corrected | removed | replaced

test "a form is sent just when the entry that it was opened on is still as it was" {
  set_time_limit(120s)
  (is_correction, meanwhile) = (each(false, true), each(Meanwhile.all))
  (first, second) = (open_tab("/"), open_tab("/"))
  first.click("Spilled at rail, 460 kg")
  first.click(if is_correction { "Correct" } else { "Take a sample" })
  first.type("Name", "Typed")
  first.type("Weight in kg", "23")

  if meanwhile == :elsewhere { correct_weight(second, "Basket 3, 54 kg", "57") }
  if meanwhile == :corrected { correct_weight(second, "Spilled at rail, 460 kg", "406") }
  if meanwhile is :removed | :replaced {
    second.click("Spilled at rail, 460 kg")
    second.click("Remove")
  }

  if meanwhile == :replaced {
    add(second, "North Sea trawl, 8,400 kg", "Sort out a portion", "Bait", "460")
  }

  before = second.texts(css(".node"))
  first.click(if is_correction { "Save" } else { "Add" })
  if meanwhile is :nothing | :elsewhere {
    expect second.is_visible("Typed, 23 kg")
  } else {
    expect second.texts(css(".node")) == before
    expect problem(first).size == 1 and first.value("Name") == "Typed"
    expect first.is_focused("Weight in kg")
  }
}

test "a species that's pasted with a no-break space joins its total" {
  tab = open_tab("/")
  add(
    tab,
    "Spilled at rail, 460 kg",
    "Count animals in full",
    "Flapper\u{a0}skate",
    "30",
    count: "1",
  )
  expect total_for(tab, "Flapper skate") == "– | 50.0 kg 2 fish | 50.0 kg 2 fish"
}

test "Shift+Enter adds the suggestion that's highlighted" {
  tab = open_tab("/")
  tab.click("Take from Basket 3")
  tab.type("Weight in kg", "2")
  tab.type("Species name", "hadd")
  tab.press("down")
  tab.press("shift+enter")
  expect tab.texts(css("dialog [role=status].success")) == ["Added Haddock, 2 kg."]
  expect tab.value("Species name") == "" and tab.value("Weight in kg") == ""
  expect tab.is_focused("Species name") and tab.texts(css("[role=option]")).is_empty()

  tab.click("Close")
  expect total_for(tab, "Haddock")
    == "3,400.0 kg 6,320 fish | 538.7 kg over 3,899 fish | 3,938.7 kg over 10,219 fish"
  expect total_for(tab, "hadd") is none
}

test "whichever Enter sends either form, it records what's highlighted, or else what was typed" {
  set_time_limit(120s)
  is_correction = each(false, true)
  key = each("enter", "shift+enter", "ctrl+enter", "alt+enter", "meta+enter")
  tab = open_tab("/")
  for (arrows, name) in [(0, "so"), (2, "Lemon sole")] {
    tab.click(if is_correction { "Dab, 1 kg" } else { "Basket 3, 54 kg" })
    tab.click(if is_correction { "Correct" } else { "Record a species" })
    tab.type("Weight in kg", "0.75")
    tab.type("Species name", "so")
    for _ in 0..arrows { tab.press("down") }
    expect tab.texts(css("[role=option][aria-selected=true]")).all(it => it == name)
    tab.press(key)

    // Some of these keys leave the form to be sent.
    if tab.count(css("dialog")) > 0 {
      is_added = tab.is_visible("Close")
      tab.click(if is_added { "Close" } else if is_correction { "Save" } else { "Add" })
    }

    expect tab.is_visible("{name}, 0.75 kg")
    tab.click("Undo")
  }
}

test "the suggestions open on a click, are picked by one, and close before the form does" {
  tab = open_tab("/")
  tab.click("Take from Basket 3")
  tab.click("Species name")
  tab.click(css("[role=option]", text: "Saithe"))
  expect tab.value("Species name") == "Saithe" and tab.is_focused("Weight in kg")
  tab.type("Species name", "zzz")
  expect tab.is_visible("No matches")

  // A suggestion that she has backed out of isn't added.
  tab.type("Weight in kg", "2")
  tab.type("Species name", "hadd")
  tab.press("down")
  tab.press("escape")
  tab.press("shift+enter")
  expect tab.is_visible("Added hadd, 2 kg.")
}
