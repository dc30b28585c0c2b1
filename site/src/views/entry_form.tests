// What the form says has to be in view, however small the window.
import test_tabs { BoundingBox, BrowserTab, css, wait }
import ../rules/builders { basket_tow }
import ../rules/entry { Entry }
import ../rules/haul { Haul }
import ../steps { open_with, problem }

with test_tabs

fn holds(outer: BoundingBox, box: BoundingBox) -> Bool {
  outer.x <= box.x + 0.5
    and outer.y <= box.y + 0.5
    and box.x + box.width <= outer.x + outer.width + 0.5
    and box.y + box.height <= outer.y + outer.height + 0.5
}

// The page fills the window.
fn is_in_view(tab: BrowserTab, target: Str) -> Bool {
  box = tab.bounding_box(target)
  if not holds(tab.bounding_box(css(".app")), box) { return false }

  // Each of these steps fails if anything else is at that point.
  for x in [8.0, box.width / 2.0, box.width - 8.0] {
    for y in [2.0, box.height / 2.0, box.height - 2.0] { tab.point_at(target, x, y) }
  }

  true
}

fn open_at(size: (Int, Int), haul: Haul) -> BrowserTab {
  tab = open_with(haul)
  tab.resize(size.0, size.1)
  wait(1s)
  tab
}

fn type_species(tab: BrowserTab, name: Str, weight: Str) {
  tab.type("Species name", name)
  tab.type("Weight in kg", weight)
}

test "a raise is in view in a short window, and the form is ready for the next name" {
  set_time_limit(120s)
  tab = open_at(each((375, 553), (360, 560), (844, 390)), basket_tow())
  tab.press_in("Take from Basket 1", "enter")
  type_species(tab, "Dab", "10.1")
  if each(true, false) { tab.press("shift+enter") } else { tab.click("Add and go on") }
  expect tab.texts(css("dialog .success"))
    == ["Added Dab, 10.1 kg. Raised Basket 1 from 30 kg to 30.1 kg."]
  expect is_in_view(tab, css("dialog .success"))
  expect tab.is_focused("Species name") and tab.value("Species name") == ""
  expect is_in_view(tab, "Species name")
}

test "a refusal is in view in a short window, and so is the field at fault" {
  set_time_limit(120s)
  tab = open_at(each((375, 553), (360, 560), (844, 390)), basket_tow())
  tab.press_in("Take from Basket 1", "enter")
  type_species(tab, "Dab", "11")
  tab.press("enter")
  expect problem(tab)
    == ["That's 1 kg too much. Basket 1 weighs 30 kg, and 31 kg would be taken from it."]
  expect is_in_view(tab, css("#problem"))
  expect tab.is_focused("Weight in kg") and is_in_view(tab, "Weight in kg")
  tab.press("escape")
  expect tab.is_visible("Basket 1, 30 kg")
}
