import test_tabs { css, open_tab }
import ./steps { rows }

with test_tabs

test "the first screen draws the example, with a multiplier on each sample" {
  tab = open_tab("/")
  expect tab.texts(css(".node .multiplier")) == ["×80", "×80", "×40", "×6"]
  expect tab.texts(css(".node .estimate")) == [
    "96.0 kg", "64.0 kg", "1,800.0 kg", "1,080.0 kg", "1,600.0 kg", "1,120.0 kg", "20.0 kg",
    "360.0 kg", "1,080.0 kg", "480.0 kg", "240.0 kg", "460.0 kg",
  ]
  expect tab.texts(css(".node .basis")) == [
    "counted in full", "counted in full", "×80", "×80", "×80", "×80", "counted in full", "×40",
    "×240", "×240", "×240", "no sample",
  ]
}

test "the totals add each species up across its branches" {
  tab = open_tab("/")
  expect rows(tab) == [
    "Haddock | 3,400.0 kg 6,320 fish | 480.0 kg 4,080 fish | 3,880.0 kg 10,400 fish",
    "Saithe | 1,120.0 kg 640 fish | – | 1,120.0 kg 640 fish",
    "Cod | 1,080.0 kg 480 fish | – | 1,080.0 kg 480 fish",
    "Whiting | – | 1,080.0 kg 7,440 fish | 1,080.0 kg 7,440 fish",
    "Spurdog | – | 360.0 kg 160 fish | 360.0 kg 160 fish",
    "Dab | – | 240.0 kg 3,360 fish | 240.0 kg 3,360 fish",
    "Porbeagle shark | – | 96.0 kg 1 fish | 96.0 kg 1 fish",
    "Atlantic halibut | 64.0 kg 3 fish | – | 64.0 kg 3 fish",
    "Flapper skate | – | 20.0 kg 1 fish | 20.0 kg 1 fish",
    "Unidentified | – | 460.0 kg not counted | 460.0 kg not counted",
  ]
  expect tab.texts(css(".fates div")) == ["Kept 5,664.0 kg 67.4%", "Discarded 2,736.0 kg 32.6%"]
}

test "the bar says how the haul's weight is known" {
  expect open_tab("/").texts(css(".balance dl div")) == [
    "Whole haul 8,400.0 kg",
    "Scaled up from samples 7,760.0 kg 92.4%",
    "Counted in full 180.0 kg 2.1%",
    "Unidentified 460.0 kg 5.5%",
  ]
}

test "the totals can be sorted by what was discarded" {
  tab = open_tab("/")
  tab.click(css("th button", text: "Discarded"))
  tab.click(css("th button", text: "Discarded"))
  expect tab.texts(css(".totals .species"))[..3] == ["Whiting", "Haddock", "Unidentified"]
}

test "the cards show what was recorded, in the color of its fate" {
  tab = open_tab("/")
  expect tab.texts(css(".node.fate-kept .name")) == [
    "Atlantic halibut", "To the hold", "Basket 1", "Haddock", "Cod", "Basket 2", "Haddock",
    "Saithe",
  ]
  expect tab.texts(css(".node.fate-kept .note:not(.basis)")) == [
    "64 kg · 3 fish", "22.5 kg · 41 fish", "13.5 kg · 6 fish", "20 kg · 38 fish", "14 kg · 8 fish",
  ]
  expect tab.texts(css(".node .weight"))
    == ["8,400 kg", "5,600 kg", "36 kg", "34 kg", "2,180 kg", "54 kg", "7.5 kg", "460 kg"]
  expect (tab.count(css(".ribbon.fate-kept")), tab.count(css(".ribbon.fate-discarded"))) == (8, 11)
}

test "the bars are in proportion to the weights" {
  tab = open_tab("/")
  for (part, whole, share) in [
    (".balance .bar .unidentified", ".balance .bar", 460.0 / 8400.0),
    (".balance .bar .counted", ".balance .bar", 180.0 / 8400.0),
    (
      ".totals tr:has(.unidentified) .fate-discarded",
      ".totals tr:has(.unidentified) .bar",
      460.0 / 3880.0,
    ),
  ] {
    expect (tab.bounding_box(css(part)).width / tab.bounding_box(css(whole)).width - share).abs()
      < 0.001
  }
}
