import test_tabs { BoundingBox, BrowserTab, css, open_tab }
import ../rules/builders { on_scale, unweighed }
import ../rules/entry { Count, Entry, Fate, Weight }
import ../rules/haul { Haul }
import ../steps { add, open_file, open_with, rows, total_for }

with test_tabs

// Each warning, after the name of the row that carries it.
fn warnings(tab: BrowserTab) -> List<Text> {
  tab.click("Totals")
  tab.texts(css(".totals tr:has(.overlap) :is(.species, .overlap)"))
}

test "a skate that's both counted in full and in a basket is added up, with a warning" {
  tab = open_tab("/")
  expect warnings(tab).is_empty()
  add(tab, "Basket 3, 54 kg", "Record a species", "Flapper skate", "20", count: "1")
  expect warnings(tab) == [
    "Flapper skate",
    "20.0 kg (1 fish) was counted in full and 800.0 kg (40 fish) was scaled up. Check that they aren't the same fish.",
  ]
  expect tab.texts(css(".totals tr:has(.overlap) td.sum")) == ["820.0 kg 41 fish"]

  tab.click("Undo")
  expect warnings(tab).is_empty()
}

test "a warning says when fish weren't counted, and goes with the part that was counted in full" {
  tab = open_tab("/")
  add(tab, "Basket 3, 54 kg", "Record a species", "atlantic Halibut", "2")
  expect warnings(tab) == [
    "Atlantic halibut",
    "64.0 kg (3 fish) was counted in full and 80.0 kg (not counted) was scaled up. Check that they aren't the same fish.",
  ]

  tab.click("Atlantic halibut, 64 kg")
  tab.click("Remove")
  expect warnings(tab).is_empty()
}

test "a warning says which of its figures were worked out" {
  skate = Entry { id: 0, kind: :species, name: "Skate", weight: 4 }
  tab = open_with(
    Haul("Tow", 109)
      .adding(0, Entry { id: 1, kind: :sample, name: "Basket", weight: 10 })
      .adding(1, skate)
      .adding(1, Entry { ..skate, weight: 6, count: 3 })
      .adding(0, on_scale("Skate", 3, 1))
      .adding(0, unweighed("Skate", 2))
  )
  expect warnings(tab)[1].starts_with(
    "about 9.0 kg (3 fish) was counted in full and 100.0 kg (about 50 fish) was scaled"
  )
  expect tab.is_visible("about 109.0 kg has no fate")
  expect tab.texts(css(".totals td.sum")) == ["about 109.0 kg about 53 fish"]
}

test "a species that's counted in full and weighed whole has no warning" {
  tab = open_tab("/")
  add(tab, "Spilled at rail, 460 kg", "Record a species", "Atlantic halibut", "10", count: "1")
  expect total_for(tab, "Atlantic halibut") == "64.0 kg 3 fish | 10.0 kg 1 fish | 74.0 kg 4 fish"
  expect warnings(tab).is_empty()
}

test "a skate that's counted in a sorted part of a basket changes the cod beside it" {
  tab = open_with(
    Haul("Tow", 1000, fate: :kept)
      .adding(0, Entry { id: 1, kind: :sample, name: "Basket", weight: 31 })
      .adding(1, Entry { id: 2, kind: :species, name: "Cod", weight: 18 })
      .adding(1, Entry { id: 3, kind: :sorted, name: "Rest", weight: 13 })
      .adding(3, Entry { id: 4, kind: :counted, name: "Skate", weight: 12, count: 1 })
  )
  expect rows(tab) == [
    "Cod | 936.0 kg not counted | – | 936.0 kg not counted",
    "Skate | 12.0 kg 1 fish | – | 12.0 kg 1 fish",
    "Unidentified | 52.0 kg not counted | – | 52.0 kg not counted",
  ]
  expect warnings(tab).is_empty()
}

// Whether every figure is inside its cell, and the table inside the panel.
fn shows_every_figure(tab: BrowserTab) -> Bool {
  not tab.overflows_horizontally(css(".panel-body, .totals, .totals :is(th, td)"))
}

fn name_box(tab: BrowserTab, name: Str) -> BoundingBox {
  tab.bounding_box(css(".totals .species", text: name))
}

fn one_fish(name: Str) -> Haul {
  Haul("Tow", 1, fate: :kept).adding(0, Entry { id: 1, kind: :species, name, weight: 1 })
}

test "Arrowtooth stays whole beside a long number" {
  size = each((1440, 900), (390, 800))
  tab = open_with(one_fish("Arrowtooth"))
  tab.resize(size.0, size.1)
  word = name_box(tab, "Arrowtooth")

  pollock = Entry { id: 0, kind: :species, name: "Walleye pollock", weight: 20, fate: :kept }
  flounder = Entry { ..pollock, name: "Arrowtooth flounder", fate: :discarded }
  open_file(
    tab,
    Haul("Tow", 42_000)
      .adding(0, Entry { id: 1, kind: :sample, name: "Basket", weight: 40 })
      .adding(1, pollock)
      .adding(1, Entry { ..pollock, weight: 10, count: 12 })
      .adding(1, Entry { ..flounder, weight: 10, count: 9 }),
  )
  expect rows(tab) == [
    "Walleye pollock | 31,500.0 kg about 37,800 fish | – | 31,500.0 kg about 37,800 fish",
    "Arrowtooth flounder | – | 10,500.0 kg 9,450 fish | 10,500.0 kg 9,450 fish",
  ]
  expect name_box(tab, "Arrowtooth flounder").width >= word.width and shows_every_figure(tab)
}

// Every column has a weight and a number that were worked out, and the row has a warning.
fn crowded(name: Str, weight: Weight, sample: Weight, count: Count) -> Haul {
  var haul = Haul("Tow", weight)
    .adding(0, Entry { id: 1, kind: :sample, name: "Basket", weight: 6 * sample })
    .adding(0, Entry { id: 2, kind: :counted, name, weight: 1, count: 1 })
  for fate in Fate.all {
    fish = Entry { id: 0, kind: :species, name, weight: sample, fate }
    haul = haul.adding(1, fish).adding(1, Entry { ..fish, count })
    haul = haul
      .adding(0, Entry { ..on_scale(name, 1, 1), fate })
      .adding(0, Entry { ..unweighed(name, 1), fate })
  }

  haul
}

test "any word of 14 letters stays whole, and no name or figure is cut off" {
  set_time_limit(120s)
  size = each((1440, 900), (390, 800))
  tab = open_tab("/")
  tab.resize(size.0, size.1)
  open_file(tab, one_fish("Cod"))
  line = name_box(tab, "Cod").height
  for name in ["Hippoglossoide", "W".repeat(14), "Longest".repeat(12)] {
    for haul in [crowded(name, 42_000, 5, 12), crowded(name, 1_000_000, 0.01, 1_000_000)] {
      open_file(tab, haul)
      expect shows_every_figure(tab)
      if name.size <= 14 { expect name_box(tab, name).height == line }
    }
  }
}

test "a warning runs the width of its row, below the figures" {
  tab = open_with(crowded("Cod", 42_000, 5, 12))
  (warning, sum) = (tab.bounding_box(css(".overlap")), tab.bounding_box(css("td.sum")))
  expect warning.y >= sum.y + sum.height and warning.x + warning.width > sum.x + sum.width / 2.0
}
