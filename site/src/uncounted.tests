// Fish that were weighed and not counted, as the page shows them.
import test_tabs { css, open_tab }
import ./rules/builders { cod_tow, pollock_tow }
import ./steps { add, open_with, rows, total_for }

with test_tabs

test "pollock that weren't counted get a number from those that were" {
  expect rows(open_with(pollock_tow())) == [
    "Walleye pollock | 31,500.0 kg about 37,800 fish | – | 31,500.0 kg about 37,800 fish",
    "Arrowtooth flounder | – | 10,500.0 kg 9,450 fish | 10,500.0 kg 9,450 fish",
  ]
}

test "a basket with no count goes by its pool, unless its fate is another" {
  tab = open_with(cod_tow())
  expect total_for(tab, "Cod") == "9,000.0 kg about 8,000 fish | – | 9,000.0 kg about 8,000 fish"

  tab.click(css(".node:last-of-type .body"))
  tab.click("Correct")
  tab.click(css("dialog label", text: "Discarded"))
  tab.click("Save")
  expect total_for(tab, "Cod")
    == "6,000.0 kg about 5,000 fish | 3,000.0 kg not counted | 9,000.0 kg over 5,000 fish"
}

test "haddock go by the basket that's pooled with theirs, and not by a subsample" {
  tab = open_tab("/")
  tab.click("Haddock, 22.5 kg")
  tab.click("Correct")
  tab.type("Number of fish", "")
  tab.click("Save")
  expect total_for(tab, "Haddock")
    == "3,400.0 kg about 6,460 fish | 480.0 kg 4,080 fish | 3,880.0 kg about 10,540 fish"

  add(tab, "Basket 3, 54 kg", "Record a species", "Haddock", "2")
  expect total_for(tab, "Haddock")
    == "3,400.0 kg about 6,460 fish | 538.7 kg over 3,899 fish | 3,938.7 kg over 10,359 fish"
}

test "a card says that its number was worked out, and its arithmetic shows how" {
  tab = open_with(pollock_tow())
  expect tab.texts(css(".node .note:not(.basis)"))
    == ["20 kg · about 24 fish", "10 kg · 12 fish", "10 kg · 9 fish"]

  tab.click("Walleye pollock, 20 kg")
  expect tab.texts(css(".givers li")) == ["Walleye pollock in Basket 10 kg · 12 fish"]
  expect tab.texts(css(".mean .sum")) == ["10 kg over 12 fish ≈ 0.833333 kg each"]
  expect tab.texts(css(".outcome p")) == [
    "20 kg ÷ (10 kg ÷ 12) = 24 fish",
    "20 kg × 1,050 = 21,000.0 kg",
    "24 fish × 1,050 = 25,200 fish",
  ]

  tab.click("Walleye pollock in Basket")
  expect tab.count(css(".givers")) == 0
  expect tab.texts(css(".outcome p"))
    == ["10 kg × 1,050 = 10,500.0 kg", "12 fish × 1,050 = 12,600 fish"]
}

test "the arithmetic names each pooled entry that gave the mean" {
  tab = open_with(cod_tow())
  expect tab.texts(css(".node .note:not(.basis)"))
    == ["10 kg · 5 fish", "20 kg · about 10 fish", "30 kg · 35 fish", "30 kg · about 30 fish"]

  tab.click(css(".node:last-of-type .body"))
  expect tab.texts(css(".givers li"))
    == ["Cod in Basket 1 10 kg · 5 fish", "Cod in Basket 2 30 kg · 35 fish"]
  expect tab.texts(css(".mean .sum")) == ["40 kg over 40 fish = 1 kg each"]
}
