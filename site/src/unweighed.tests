// Animals that were counted in full and not weighed, as the page takes and shows them.
import test_tabs { BrowserTab, css, open_tab }
import ./rules/builders { halibut_tow, skate_tow }
import ./steps {
  correct_weight, download_haul, fill_in, open_text, open_with, problem, pull, rows, total_for,
}

with test_tabs

const with_64_kg: List<Text> = [
  "Cod | 9,722.7 kg 4,861 fish | – | 9,722.7 kg 4,861 fish",
  "Halibut | about 277.3 kg 13 fish | – | about 277.3 kg 13 fish",
]

const with_90_kg: List<Text> = [
  "Cod | 9,610.0 kg 4,805 fish | – | 9,610.0 kg 4,805 fish",
  "Halibut | about 390.0 kg 13 fish | – | about 390.0 kg 13 fish",
]

fn totals(tab: BrowserTab) -> List<Text> {
  tab.click("Totals")
  rows(tab)
}

test "ten halibut get their weight from three, and follow them in the same step of Undo" {
  tab = open_with(halibut_tow().removing(4))
  fill_in(tab, "Tow, 10,000 kg", "Count animals in full", "Halibut", "", count: "10")
  tab.click("Add and go on")
  expect tab.is_visible("Added Halibut, about 213.33 kg.")
  tab.click("Close")
  expect totals(tab) == with_64_kg

  correct_weight(tab, "Halibut, 64 kg", "90")
  expect totals(tab) == with_90_kg
  tab.click("Undo")
  expect totals(tab) == with_64_kg
}

test "their card says that their weight was worked out, and its arithmetic shows how" {
  tab = open_with(halibut_tow())
  expect tab.texts(css(".kind-counted :is(.note:not(.basis), .estimate)"))
    == ["64 kg · 3 fish", "64.0 kg", "about 213.33 kg · 10 fish", "about 213.3 kg"]

  tab.click("Halibut, about 213.33 kg")
  expect tab.texts(css(".givers li")) == ["Halibut in Tow 64 kg · 3 fish"]
  expect tab.texts(css(".outcome p"))
    == ["10 fish × (64 kg ÷ 3) ≈ 213.33 kg", "213.33 kg, not multiplied", "10 fish, not multiplied"]
  tab.click("Tow, 10,000 kg")
  expect tab.texts(css(".ledger li"))[2..]
    == ["Halibut − 64 kg", "Halibut − about 213.33 kg", "Left 9,672.67 kg"]
}

type Slip = removed | cleared | discarded | renamed | too_heavy | none_weighed

test "a change that takes their mean weight away, or makes them too heavy, is refused" {
  set_time_limit(120s)
  (slip, tab) = (each(Slip.all), open_with(halibut_tow()))
  tab.click("Halibut, 64 kg")
  if slip is not :removed | :none_weighed { tab.click("Correct") }
  match slip {
    :removed => tab.click("Remove")
    :cleared => tab.type("Weight in kg", "")
    :discarded => tab.click(css("dialog label", text: "Discarded"))
    :renamed => tab.type("Species name", "Opah")
    :too_heavy => tab.type("Weight in kg", "2,400")
    :none_weighed =>
      fill_in(tab, "Tow, 10,000 kg", "Count animals in full", "Porbeagle", "", count: "2")
  }

  reason = match slip {
    :cleared => "leave 13 Halibut with no weight and no mean weight"
    :too_heavy => "That's 450 kg too much."
    :none_weighed => "leave 2 Porbeagle with no weight and no mean weight"
    else => "leave 10 Halibut with no weight and no mean weight"
  }

  if slip == :removed {
    expect tab.texts(css(".toast")).any(it => it.contains(reason))
  } else {
    tab.click(css("dialog .primary"))
    expect problem(tab).any(it => it.contains(reason))
    tab.click("Cancel")
  }

  expect totals(tab) == with_64_kg
}

test "they stay unweighed through a file and a reload, until a weight is typed" {
  file = download_haul(open_with(halibut_tow()))
  tab = open_tab("/", browser: "phone")
  open_text(tab, file)
  tab.reload()
  correct_weight(tab, "Halibut, 64 kg", "90")
  expect totals(tab) == with_90_kg

  tab.click("Halibut, about 300 kg")
  tab.click("Correct")
  expect tab.value("Weight in kg") == ""
  tab.type("Weight in kg", "200")
  tab.click("Save")
  expect total_for(tab, "Halibut") == "290.0 kg 13 fish | – | 290.0 kg 13 fish"

  tab.click("Halibut, 90 kg")
  tab.click("Remove")
  expect total_for(tab, "Halibut") == "200.0 kg 10 fish | – | 200.0 kg 10 fish"
}

test "skates go by the basket that's pooled with theirs, and can't be rewired away from it" {
  tab = open_with(skate_tow())
  before = rows(tab)
  expect before == [
    "Cod | 888.0 kg not counted | – | 888.0 kg not counted",
    "Skate | about 12.0 kg 3 fish | – | about 12.0 kg 3 fish",
    "Unidentified | 100.0 kg not counted | – | 100.0 kg not counted",
  ]

  pull(tab, "Basket 2, 30 kg", "Bin, 100 kg")
  tab.pointer_up()
  expect tab.texts(css(".toast")).any(it => it.contains("leave 2 Skate with no weight and no mean"))
  expect totals(tab) == before

  tab.click("Basket 2, 30 kg")
  tab.click("Rewire")
  expect tab.texts(css("[role=menuitem]")) == ["That would leave 2 Skate with no mean weight"]
}

test "their form is still sent after another tab has changed the weight that they go by" {
  (first, second) = (open_with(halibut_tow()), open_tab("/"))
  first.click("Halibut, about 213.33 kg")
  first.click("Correct")
  first.type("Number of fish", "20")
  correct_weight(second, "Halibut, 64 kg", "90")
  first.click("Save")
  expect second.is_visible("Halibut, about 600 kg")
}
