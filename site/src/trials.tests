// Rough handling: a long haul, and someone who presses things at random.
import test_tabs { css, open_tab, wait }
import ./rules/entry { Entry }
import ./rules/haul { Haul, haul_id }
import ./steps { open_with, rows }

with test_tabs

// Ten baskets of 30 kg, which each hold 2 kg of fifteen species, out of thirty in all.
fn thirty_species_haul() -> Haul {
  var haul = Haul("Long haul", 90_000, fate: :kept)
  for number in 0..10 {
    id = haul.next_id()
    haul = haul.adding(haul_id, Entry { id, kind: :sample, name: "Basket {number}", weight: 30 })
    for species in 0..15 {
      name = "Species {species + 15 * (number % 2)}"
      haul = haul.adding(id, Entry { id, kind: :species, name, weight: 2, count: 3 })
    }
  }

  haul
}

test "a long haul opens at a size that can be read, and the wheel moves along it" {
  tab = open_with(thirty_species_haul())
  before = tab.bounding_box("Long haul, 90,000 kg")
  expect before.height > 36.0 and 100.0 < before.y < 700.0
  tab.scroll_by("Long haul, 90,000 kg", 0, -200)
  wait(1s)
  expect tab.bounding_box("Long haul, 90,000 kg").y > before.y + 100.0
}

test "a haul of 160 entries is drawn and corrected" {
  tab = open_with(thirty_species_haul())
  expect tab.count(css(".node")) == 161

  tab.click("Details")
  tab.click("Correct")
  tab.type("Weight in kg", "30000")
  tab.click("Save")
  tab.click("Totals")
  expect rows(tab)[0] == "Species 0 | 1,000.0 kg 1,500 fish | – | 1,000.0 kg 1,500 fish"
}

test "panning a zoomed diagram keeps what was picked" {
  tab = open_tab("/")
  tab.click("Basket 2, 34 kg")
  tab.click("Zoom in")
  wait(1s)
  tab.point_at(css(".canvas"), 300, 30)
  tab.pointer_down()
  tab.point_at(css(".canvas"), 350, 60)
  tab.point_at(css(".canvas"), 400, 90)
  tab.pointer_up()
  expect tab.texts(css(".details h2")) == ["Basket 2"]
}

test "nothing that's pressed at random breaks the page" {
  set_time_limit(120s)
  open_tab("/").run_random_steps(80)
}
