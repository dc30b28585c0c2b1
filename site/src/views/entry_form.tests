// What the form says has to be in view, however small the window.
import test_tabs { BoundingBox, BrowserTab, css, wait }
import ../rules/builders { basket_tow }
import ../rules/entry { Entry }
import ../rules/haul { Haul }
import ../steps { open_with, problem }

with test_tabs

fn holds(outer: BoundingBox, box: BoundingBox) -> Bool {
  outer.x <= box.x + 0.5
    and outer.y <= box.y + 0.5
    and box.x + box.width <= outer.x + outer.width + 0.5
    and box.y + box.height <= outer.y + outer.height + 0.5
}

// Whether all of something is in the window, which the page fills, with nothing over it.
fn can_be_read(tab: BrowserTab, target: Str) -> Bool {
  box = tab.bounding_box(target)
  if not holds(tab.bounding_box(css(".app")), box) { return false }

  // Each of these steps fails if anything else is at that point.
  for x in [8.0, box.width / 2.0, box.width - 8.0] {
    for y in [2.0, box.height / 2.0, box.height - 2.0] { tab.point_at(target, x, y) }
  }

  true
}

fn open_and_resize(size: (Int, Int), haul: Haul) -> BrowserTab {
  tab = open_with(haul)
  tab.resize(size.0, size.1)
  wait(1s)
  tab
}

fn type_species(tab: BrowserTab, name: Str, weight: Str) {
  tab.type("Species name", name)
  tab.type("Weight in kg", weight)
}

test "a raise is in view in a short window, and the form is ready for the next name" {
  set_time_limit(120s)
  tab = open_and_resize(each((375, 553), (360, 560), (844, 390)), basket_tow())
  tab.press_in("Take from Basket 1", "enter")
  type_species(tab, "Dab", "10.1")
  if each(true, false) { tab.press("shift+enter") } else { tab.click("Add and go on") }
  expect tab.texts(css("dialog .success"))
    == ["Added Dab, 10.1 kg. Raised Basket 1 from 30 kg to 30.1 kg."]
  expect can_be_read(tab, css("dialog .success"))
  expect tab.is_focused("Species name") and tab.value("Species name") == ""
  expect can_be_read(tab, "Species name")
}

test "a refusal is in view in a short window, and so is the field at fault" {
  set_time_limit(120s)
  tab = open_and_resize(each((375, 553), (360, 560), (844, 390)), basket_tow())
  tab.press_in("Take from Basket 1", "enter")
  type_species(tab, "Dab", "11")
  tab.press("enter")
  expect problem(tab)
    == ["That's 1 kg too much. Basket 1 weighs 30 kg, and 31 kg would be taken from it."]
  expect can_be_read(tab, css("#problem"))
  expect tab.is_focused("Weight in kg") and can_be_read(tab, "Weight in kg")
  tab.press("escape")
  expect tab.is_visible("Basket 1, 30 kg")
}

const long_name = "Second basket from the port side conveyor"

// The basket is nearly full, and can be raised to 31 kg.
fn wordy_tow() -> Haul {
  Haul("Tow", 9030)
    .adding(0, Entry {
      id: 1,
      kind: :sorted,
      name: "Bin beside the forward discard chute",
      weight: 31,
    })
    .adding(1, Entry { id: 2, kind: :sample, name: long_name, weight: 30 })
    .adding(2, Entry { id: 3, kind: :species, name: "Cod", weight: 30 })
}

test "whatever is raised or refused can be read at once, with long names and other notices about" {
  set_time_limit(120s)
  tab = open_and_resize(
    each((360, 390), (844, 390), (375, 553), (390, 800), (1280, 800)),
    wordy_tow(),
  )
  tab.set_storage_full(true)
  for raised in ["30.1", "30.2", "30.3"] {
    tab.press_in("Take from {long_name}", "enter")
    tab.press_in("Species name", "d")
    tab.press_in("Weight in kg", "backspace")
    tab.paste("Weight in kg", "0.1")
    tab.press("enter")
    wait(500ms)
    expect can_be_read(tab, css(".toast", showing: "to {raised} kg."))
  }

  // The three toasts are still there, and the raise stays in the form beside each refusal.
  tab.press_in("Take from {long_name}", "enter")
  for (name, weight, count, says) in [
    ("Ling", "0.5", "", "from 30.3 kg to 30.8 kg."),
    ("", "", "", "Name the species."),
    ("Unidentified", "1", "", "There's no need to enter these."),
    ("Ling", "x", "", "Give the weight in kilograms"),
    ("Ling", "1", "x", "Give the number of animals"),
    ("Ling", "0.5", "", "can't be raised to 31.3 kg."),
    ("Ling", "0.1", "", "from 30.8 kg to 30.9 kg."),
  ] {
    for (field, text) in [
      ("Number of fish", count),
      ("Weight in kg", weight),
      ("Species name", name),
    ] {
      tab.press_in(field, "ctrl+a")
      if text.is_empty() { tab.press("backspace") } else { tab.paste(field, text) }
    }

    tab.press("shift+enter")
    expect can_be_read(tab, css("dialog .alert", showing: says))
    expect holds(tab.bounding_box(css("dialog")), tab.bounding_box(css("dialog :focus")))
  }

  tab.press("escape")
  tab.press_in("Tow, 9,030 kg", "enter")
  tab.press("delete")
  wait(500ms)
  expect can_be_read(tab, css(".toast", showing: "The haul itself can't be removed"))
}

test "the newest toast is in view, however many came before it and however long its words" {
  tab = open_and_resize((360, 390), basket_tow())
  tab.press_in("Basket 1, 30 kg", "enter")
  tab.press("c")
  tab.paste("Name", "x".repeat(90))
  tab.press("enter")
  tab.press_in("Tow, 9,030 kg", "enter")
  for _ in 0..8 { tab.press("delete") }
  tab.press_in("Cod, 20 kg", "enter")
  tab.press("c")
  tab.type("Weight in kg", "30.1")
  tab.press("enter")
  wait(500ms)
  raise = css(".toast", showing: "Raised")
  expect tab.count(css(".toast")) > 8
  expect can_be_read(tab, raise) and not tab.overflows_horizontally(raise)
}
