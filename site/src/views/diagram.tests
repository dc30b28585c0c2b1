import test_tabs { BoundingBox, BrowserTab, css, open_tab, wait }
import ../rules/entry { Entry }
import ../rules/haul { Haul, haul_id }
import ../steps { open_file }

with test_tabs

// Baskets of 30 kg, which each hold 5 kg of some species.
fn tall_haul(baskets: Int, species: Int) -> Haul {
  var haul = Haul("Tall tow", 42_000)
  for number in 1..=baskets {
    id = haul.next_id()
    haul = haul.adding(haul_id, Entry { id, kind: :sample, name: "Basket {number}", weight: 30 })
    for at in 1..=species {
      haul = haul.adding(id, Entry { id, kind: :species, name: "Fish {number}.{at}", weight: 5 })
    }
  }

  haul
}

fn open_at(size: (Int, Int), haul: Haul) -> BrowserTab {
  tab = open_tab("/")
  tab.resize(size.0, size.1)
  open_file(tab, haul)
  tab
}

// Whether all of something is on the canvas, and none of it is under the zoom buttons.
fn is_in_view(tab: BrowserTab, target: Str) -> Bool {
  (box, canvas) = (tab.bounding_box(target), tab.bounding_box(css(".canvas")))
  canvas.x <= box.x
    and box.x + box.width <= canvas.x + canvas.width
    and canvas.y <= box.y
    and box.y + box.height <= canvas.y + canvas.height
    and tab.bounding_boxes(css(".canvas button")).all(button => are_apart(box, button))
}

fn are_apart(a: BoundingBox, b: BoundingBox) -> Bool {
  a.x + a.width <= b.x or b.x + b.width <= a.x or a.y + a.height <= b.y or b.y + b.height <= a.y
}

// A card is 58 high where its name is 14.
fn name_size(tab: BrowserTab) -> F64 {
  tab.bounding_box(css(`[aria-label^="Tall tow,"] .face`)).height * 14.0 / 58.0
}

const desktop = (1440, 900)
const phone = (390, 800)

test "a haul of six baskets opens on its own card, at a size that can be read" {
  tab = open_at(each(desktop, phone), tall_haul(6, 6))
  expect is_in_view(tab, "Tall tow, 42,000 kg") and name_size(tab) >= 11.0
}

test "Tab brings each card of six baskets wholly into view" {
  set_time_limit(120s)
  tab = open_at(each(desktop, phone), tall_haul(6, 6))
  tab.focus("Tall tow, 42,000 kg")

  // There are 43 cards, and seven of them have a +.
  for _ in 1..50 {
    tab.press("tab")
    expect is_in_view(tab, css(".node:focus-within"))
  }

  expect tab.is_focused("Fish 6.6, 5 kg")
}
