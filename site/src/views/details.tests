import test_tabs { css, open_tab }
import ../steps { correct_weight }

with test_tabs

test "a tally shows each multiplier on its path, and what they come to" {
  tab = open_tab("/")
  tab.click("Whiting, 4.5 kg")
  expect tab.texts(css(".path .line")) == [
    "North Sea trawl 8,400 kg",
    "Discard chute 2,180 kg",
    "Basket 3 54 kg",
    "Small fish 7.5 kg",
    "Whiting 4.5 kg",
  ]
  expect tab.texts(css(".path .sum"))
    == ["2,180 − 20 kg over 54 kg = ×40", "54 − 9 kg over 7.5 kg = ×6"]
  expect tab.texts(css(".outcome p"))
    == ["4.5 kg × 40 × 6 = 1,080.0 kg", "31 fish × 40 × 6 = 7,440 fish"]
}

test "an animal counted in full shows no multiplier" {
  tab = open_tab("/")
  tab.click("Flapper skate, 20 kg")
  expect tab.texts(css(".outcome p")) == ["20 kg, not multiplied", "1 fish, not multiplied"]
}

test "a portion shows where its weight went, and pools its samples" {
  tab = open_tab("/")
  tab.click("To the hold, 5,600 kg")
  expect tab.texts(css(".ledger li"))
    == ["Weighed 5,600 kg", "Basket 1 − 36 kg", "Basket 2 − 34 kg", "Left 5,530 kg"]
  expect tab.texts(css(".scaling .sum")) == ["5,600 kg over 70 kg = ×80"]
  tab.click("Basket 2, 34 kg")
  expect tab.is_visible("It stands for 2,720.0 kg of the haul.")
}

test "a species lists every path to it, and lights just those" {
  tab = open_tab("/")
  tab.click(css(".totals button", text: "Haddock"))
  expect tab.texts(css(".routes .outcome p:first-child"))
    == ["22.5 kg × 80 = 1,800.0 kg", "20 kg × 80 = 1,600.0 kg", "2 kg × 40 × 6 = 480.0 kg"]
  expect tab.texts(css(".grand-total b")) == ["3,880.0 kg · 10,400 fish"]
  expect tab.texts(css(".node:not(.dimmed) .name")) == [
    "North Sea trawl", "To the hold", "Basket 1", "Haddock", "Basket 2", "Haddock", "Discard chute",
    "Basket 3", "Small fish", "Haddock",
  ]
}

test "a card can be picked with the keys, and a click on the paper lets it go" {
  tab = open_tab("/")
  tab.press_in("Unidentified in Spilled at rail", "enter")
  expect tab.texts(css(".outcome p")) == ["460 kg, not multiplied"]
  expect tab.count(css(".node:not(.dimmed)")) == 3

  tab.point_at(css("#diagram"), 8, 8)
  tab.pointer_down()
  tab.pointer_up()
  expect tab.count(css(".node.dimmed")) == 0 and tab.is_visible(css(".totals"))
}

test "a fraction is explained, and says when its multiplier is rounded" {
  tab = open_tab("/")
  correct_weight(tab, "Basket 3, 54 kg", "57")
  expect tab.texts(css(".scaling .sum"))
    == ["57 − 9 kg over 7.5 kg = ×6.4", "2,180 − 20 kg over 57 kg ≈ ×37.895"]
  expect tab.texts(css(".scaling p")) == [
    "Basket 3, less 9 kg set apart, over its sample.",
    "Discard chute, less 20 kg set apart, over its sample.",
  ]
}
