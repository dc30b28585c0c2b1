import test_tabs { BoundingBox, BrowserTab, css, open_tab, wait }
import ../rules/builders { on_scale, unweighed }
import ../rules/entry { Entry }
import ../rules/haul { Haul, haul_id }
import ../steps { open_file, rows }

with test_tabs

// Baskets of 30 kg, which each hold 5 kg of some species.
fn tall_haul(baskets: Int, species: Int) -> Haul {
  var haul = Haul("Tall tow", 42_000)
  for number in 1..=baskets {
    id = haul.next_id()
    haul = haul.adding(haul_id, Entry { id, kind: :sample, name: "Basket {number}", weight: 30 })
    for at in 1..=species {
      haul = haul.adding(id, Entry { id, kind: :species, name: "Fish {number}.{at}", weight: 5 })
    }
  }

  haul
}

// The window already has this size when the haul opens.
fn open_in_window(size: (Int, Int), haul: Haul) -> BrowserTab {
  tab = open_tab("/")
  tab.resize(size.0, size.1)
  open_file(tab, haul)
  tab
}

// Whether all of something is on the canvas, and none of it is under the zoom buttons.
fn is_clear_on_canvas(tab: BrowserTab, target: Str) -> Bool {
  (box, canvas) = (tab.bounding_box(target), tab.bounding_box(css(".canvas")))
  canvas.x <= box.x
    and box.x + box.width <= canvas.x + canvas.width
    and canvas.y <= box.y
    and box.y + box.height <= canvas.y + canvas.height
    and tab.bounding_boxes(css(".canvas button")).all(button => are_apart(box, button))
}

fn are_apart(a: BoundingBox, b: BoundingBox) -> Bool {
  a.x + a.width <= b.x or b.x + b.width <= a.x or a.y + a.height <= b.y or b.y + b.height <= a.y
}

// A card is 58 high where its name is 14.
fn name_size(tab: BrowserTab) -> F64 {
  tab.bounding_box(css(`[aria-label^="Tall tow,"] .face`)).height * 14.0 / 58.0
}

const desktop = (1440, 900)
const phone = (390, 800)

test "a haul of six baskets opens on its own card, at a size that can be read" {
  tab = open_in_window(each(desktop, phone), tall_haul(6, 6))
  expect is_clear_on_canvas(tab, "Tall tow, 42,000 kg") and name_size(tab) >= 11.0
}

test "Tab brings each card of six baskets wholly into view" {
  set_time_limit(120s)
  tab = open_in_window(each(desktop, phone), tall_haul(6, 6))
  tab.focus("Tall tow, 42,000 kg")

  // There are 43 cards, and seven of them have a + and a fold button.
  for _ in 1..57 {
    tab.press("tab")
    expect is_clear_on_canvas(tab, css(".node:focus-within"))
  }

  expect tab.is_focused("Fish 6.6, 5 kg")
}

// Its last basket is subsampled again and again, so that the diagram is wider than it's tall.
fn wide_haul() -> Haul {
  var haul = tall_haul(4, 4), source_id = 16
  for step in 1..=7 {
    id = haul.next_id()
    haul = haul.adding(source_id, Entry { id, kind: :sample, name: "Part {step}", weight: 5 })
    source_id = id
  }

  haul
}

test "a tall haul of any shape opens on its own card, however it's opened" {
  set_time_limit(120s)
  tab = open_in_window(each(desktop, phone, (900, 500)), Haul("Tow", 1))
  for haul in [tall_haul(3, 5), tall_haul(25, 5), wide_haul()] {
    open_file(tab, haul)
    expect is_clear_on_canvas(tab, "Tall tow, 42,000 kg") and name_size(tab) >= 11.0
  }

  tab.reload()
  wait(1s)
  expect is_clear_on_canvas(tab, "Tall tow, 42,000 kg") and name_size(tab) >= 11.0
  tab.resize(phone.0, phone.1)
  wait(1s)
  expect is_clear_on_canvas(tab, "Tall tow, 42,000 kg") and name_size(tab) >= 11.0
}

test "the focus is brought into view going backward too, however far she has zoomed in" {
  set_time_limit(120s)
  tab = open_in_window(each(desktop, phone), wide_haul())
  for _ in 0..each(0, 3) { tab.click("Zoom in") }
  wait(1s)
  tab.focus("Unidentified in Part 7")
  for _ in 0..53 {
    tab.press("shift+tab")
    expect is_clear_on_canvas(tab, css(".node:focus-within"))
  }

  expect tab.is_focused("Take from Tall tow")
}

test "a card that's added comes into view, whether or not the diagram grows" {
  set_time_limit(120s)
  tab = open_in_window(each(desktop, phone), tall_haul(6, 5))

  // The second takes the place of what was unidentified.
  for (basket, weight) in [("Basket 1", "2"), ("Basket 6", "5")] {
    tab.press_in("Take from {basket}", "enter")
    tab.type("Species name", "Ling")
    tab.type("Weight in kg", weight)
    tab.press("enter")
    wait(1s)
    expect is_clear_on_canvas(tab, "Ling, {weight} kg") and name_size(tab) >= 11.0
  }

  tab.click("Undo")
  tab.press_in("Tall tow, 42,000 kg", "tab")
  tab.click("Redo")
  wait(1s)
  expect is_clear_on_canvas(tab, "Ling, 5 kg")
}

test "a press on a card at the edge doesn't move it from under the pointer" {
  tab = open_in_window(phone, tall_haul(1, 5))
  tab.click("Zoom in")
  wait(1s)
  before = tab.bounding_boxes(css(".node .face"))
  tab.point_at(css(".canvas"), 385, 115)
  tab.pointer_down()
  wait(1s)
  expect tab.count(css(".node:focus-within")) == 1
  expect tab.bounding_boxes(css(".node .face")) == before
}

test "Arrowtooth flounder is whole on any card, and clear of long figures" {
  name = "Arrowtooth flounder"
  fish = Entry { id: 0, kind: :species, name, weight: 10 }
  tab = open_in_window(
    desktop,
    Haul("Tow", 1_000_000)
      .adding(0, Entry { id: 1, kind: :sorted, name, weight: 900_000 })
      .adding(1, Entry { id: 2, kind: :sample, name: "Basket", weight: 30.01 })
      .adding(2, Entry { ..fish, count: 1234 })
      .adding(2, Entry { ..fish, weight: 20.01 })
      .adding(0, on_scale(name, 31.01, 3))
      .adding(0, unweighed(name, 1000)),
  )
  expect tab.texts(css(".node .name")).count(it => it == name) == 5

  label = tab.bounding_box(css(".kind-sorted .name", text: name))
  plus = tab.bounding_box(css(`[aria-label="Take from Arrowtooth flounder"] .knob`))
  expect label.x + label.width <= plus.x
  texts = tab.bounding_boxes(css(".node.end :is(.name, .note:not(.basis))"))
  for figure in tab.bounding_boxes(css(".node.end :is(.estimate, .basis)")) {
    expect texts.all(text => are_apart(text, figure))
  }
}

fn downloads(tab: BrowserTab) -> List<List<u8>> {
  for item in ["Totals, as CSV", "Each path's arithmetic, as CSV"] {
    tab.click("Download")
    tab.click(item)
  }

  files = tab.downloads()
  files[files.size - 2..].map(it => it.body)
}

// Six baskets, which each hold 4 kg of six species.
fn six_baskets() -> Haul {
  var haul = tall_haul(6, 6)
  for entry in haul.root.entries().filter(it => it.kind == :species) {
    haul = haul.correcting(Entry { ..entry, weight: 4 })
  }

  haul
}

test "six baskets are folded with no figure changed, and one unfolds when it's added to" {
  set_time_limit(120s)
  tab = open_in_window(each(desktop, phone), six_baskets())
  before = (rows(tab), downloads(tab))
  for number in 1..=6 {
    tab.press_in("Fold Basket {number}", if number < 4 { "enter" } else { "space" })
  }

  wait(1s)
  expect tab.count(css(".node")) == 7
  expect tab.texts(css(".node .hides")) == List.filled(6, Text("Hides 6 entries"))
  expect (rows(tab), downloads(tab)) == before and tab.texts(css(".multiplier")).size == 6

  tab.click("Take from Basket 2")
  tab.type("Species name", "Ling")
  tab.type("Weight in kg", "1")
  tab.press("enter")
  wait(1s)
  expect is_clear_on_canvas(tab, "Ling, 1 kg") and tab.is_visible("Fold Basket 2")
  expect (tab.count(css(".node")), tab.count(css(".node .hides"))) == (15, 5)
}

test "a card stays in view as it's folded and unfolded, and keeps the focus" {
  set_time_limit(120s)
  tab = open_in_window(each(desktop, phone), tall_haul(4, 6))
  tab.press_in("Take from Basket 4", "tab")
  for label in ["Unfold Basket 4, which hides 6 entries", "Fold Basket 4"] {
    tab.press("enter")
    wait(1s)
    expect tab.is_focused(label) and is_clear_on_canvas(tab, css(".node:focus-within"))
  }
}

test "a card that's added to a folded basket of a tall haul comes into view" {
  tab = open_in_window(phone, six_baskets())
  tab.press_in("Fold Basket 6", "enter")
  tab.press_in("Take from Basket 6", "enter")
  tab.type("Species name", "Ling")
  tab.type("Weight in kg", "1")
  tab.press("enter")
  wait(1s)
  expect is_clear_on_canvas(tab, "Ling, 1 kg")
}

test "a click folds a basket of a tall haul, which still opens on its own card in a narrow window" {
  tab = open_in_window(desktop, tall_haul(8, 6))
  tab.click("Fold Basket 4")
  tab.press_in("Fold Basket 1", "enter")
  wait(1s)
  expect tab.count(css(".node .hides")) == 2
  tab.resize(phone.0, phone.1)
  wait(1s)
  expect is_clear_on_canvas(tab, "Tall tow, 42,000 kg")
}
