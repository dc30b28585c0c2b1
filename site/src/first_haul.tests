// Hauls that are worked up from nothing, as a new observer would.
import test_tabs { BrowserTab, css, open_tab }
import ./steps { add, fill_in, multipliers, new_haul, rows, type_entry }

with test_tabs

// README.md goes by the + on each card.
fn take_from(tab: BrowserTab, source: Str, kind: Str, name: Str, weight: Str, count: Str = "") {
  tab.click("Take from {source}")
  tab.click(css("dialog .kinds label", text: kind))
  type_entry(tab, name, weight, count: count)
  tab.click("Add")
}

test "the Dawn tow in README.md comes out as it's shown there" {
  tab = open_tab("/")
  new_haul(tab, "Dawn tow", "1,240", fate: "Kept")
  take_from(tab, "Dawn tow", "Counted in full", "Halibut", "40", count: "2")
  take_from(tab, "Dawn tow", "Sample", "", "30")
  take_from(tab, "Basket 1", "Species", "Cod", "18,5", count: "10")
  take_from(tab, "Basket 1", "Species", "Dab", "9")
  expect multipliers(tab) == ["×40"]
  expect rows(tab) == [
    "Cod | 740.0 kg 400 fish | – | 740.0 kg 400 fish",
    "Dab | 360.0 kg not counted | – | 360.0 kg not counted",
    "Halibut | 40.0 kg 2 fish | – | 40.0 kg 2 fish",
    "Unidentified | 100.0 kg not counted | – | 100.0 kg not counted",
  ]

  tab.click("Basket 1, 30 kg")
  expect tab.texts(css(".path .sum")) == ["1,240 − 40 kg over 30 kg = ×40"]
  tab.click("Download")
  tab.click("Totals, as CSV")
  expect tab.downloads()[0].text().lines().any(it => it.trim() == "Dawn tow,Dab,kept,360,,360,no")
}

test "portions and samples with no names are called after what they are" {
  tab = open_tab("/")
  new_haul(tab, "Tow", "1,000")
  for (weight, fate) in [
    ("100", "Kept"), ("200", "Kept"), ("300", "Discarded"), ("50", "Mixed or not known"),
  ] {
    fill_in(tab, "Tow, 1,000 kg", "Sort out a portion", "", weight)
    tab.click(css("dialog label", text: fate))
    tab.click("Add")
  }

  add(tab, "Discards, 300 kg", "Take a sample", "", "30")
  add(tab, "Basket 1, 30 kg", "Take a sample", "", "5")
  for card in ["Kept, 100 kg", "Kept 1, 200 kg", "Portion, 50 kg", "Subsample 1, 5 kg"] {
    expect tab.is_visible(card)
  }

  expect multipliers(tab) == ["×10", "×6"]
}
