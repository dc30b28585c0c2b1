// No claim says what a view draws. These read a mixed haul back from each place that shows a fate
// or a total, and compare it with answers that were worked out by hand.
import test_tabs { css }
import ./rules/builders { mixed_tow, ten_baskets }
import ./rules/entry { Fate }
import ./steps { open_with, rows }

with test_tabs

test "the totals and the bar put each figure in its own place" {
  tab = open_with(mixed_tow())
  expect rows(tab) == [
    "Cod 25.0 kg has no fate | 360.0 kg 120 fish | 187.0 kg over 2 fish | 572.0 kg over 122 fish",
    "Halibut | 10.0 kg 1 fish | – | 10.0 kg 1 fish",
    "Unidentified 1,165.0 kg has no fate | 60.0 kg not counted | 193.0 kg not counted | 1,418.0 kg not counted",
  ]
  expect tab.texts(css(".fates div"))
    == ["Kept 430.0 kg 21.5%", "Discarded 380.0 kg 19%", "Fate not recorded 1,190.0 kg 59.5%"]
  expect tab.texts(css(".balance dl div")) == [
    "Whole haul 2,000.0 kg",
    "Scaled up from samples 540.0 kg 27%",
    "Weighed whole 32.0 kg 1.6%",
    "Counted in full 10.0 kg 0.5%",
    "Unidentified 1,418.0 kg 70.9%",
  ]
}

test "each card says how its weight is known, and what became of it" {
  tab = open_with(mixed_tow())
  expect tab.texts(css(".node .basis")) == [
    "counted in full", "×20", "×20", "×20", "weighed whole", "no sample", "weighed whole",
    "no sample",
  ]
  expect tab.texts(css(".node.fate-kept .estimate")) == ["10.0 kg", "360.0 kg", "60.0 kg"]
  expect tab.texts(css(".node.fate-discarded .estimate")) == ["180.0 kg", "7.0 kg", "193.0 kg"]
  expect tab.texts(css(".node.fate-unrecorded .estimate")) == ["25.0 kg", "1,165.0 kg"]
  expect tab.texts(css(".node.fate-kept .fate")) == ["kept"]
  expect tab.texts(css(".node.fate-discarded .fate")) == ["discarded"]
}

test "a card's details give the fate that applies to it, and all that it stands for" {
  tab = open_with(mixed_tow())
  for (card, heading) in [
    ("Cod, 18 kg", "Species · Kept"),
    ("Cod, 9 kg", "Species · Discarded"),
    ("Cod, 25 kg", "Species · Fate not recorded"),
    ("Unidentified in Basket", "Left in Basket · Kept"),
  ] {
    tab.click(card)
    expect tab.texts(css(".details header .kind")) == [heading]
  }

  expect tab.texts(css(".outcome p")) == ["3 kg × 20 = 60.0 kg"]
  tab.click("Hold, 610 kg")
  expect tab.is_visible("It stands for 610.0 kg of the haul.")
}

test "a species' paths each have their fate, and its number says that it leaves fish out" {
  tab = open_with(mixed_tow())
  tab.click(css(".totals button", text: "Cod"))
  expect tab.texts(css(".routes .kind")) == ["Kept", "Discarded", "Discarded", "Fate not recorded"]
  expect tab.texts(css(".grand-total b")) == ["572.0 kg · over 122 fish"]
}

test "the outline marks each entry with the fate that applies to it" {
  tab = open_with(mixed_tow())
  tab.click("Outline")
  expect Fate.all.map(fate => tab.count(css(".outline .fate-{fate.name}"))) == [4, 3, 2]
}

test "pooled baskets give the number of fish that one large basket would" {
  tab = open_with(ten_baskets())
  expect rows(tab) == ["Cod | 140.0 kg 14 fish | – | 140.0 kg 14 fish"]
  tab.click(css(".totals button", text: "Cod"))
  expect tab.texts(css(".routes .outcome p:last-child"))
    == List.filled(10, Text("1 fish × 1.4 = 1.4 fish"))
  expect tab.texts(css(".grand-total b")) == ["140.0 kg · 14 fish"]
}
