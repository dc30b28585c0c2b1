import test_tabs { css, open_tab }
import ./steps { rows }

with test_tabs

test "the first screen draws the example, with a multiplier on each sample" {
  tab = open_tab("/")
  expect tab.texts(css(".node .multiplier")) == ["×80", "×80", "×40", "×6"]
  expect tab.texts(css(".node .estimate")) == [
    "96.0 kg", "64.0 kg", "1,800.0 kg", "1,080.0 kg", "1,600.0 kg", "1,120.0 kg", "20.0 kg",
    "360.0 kg", "1,080.0 kg", "480.0 kg", "240.0 kg", "460.0 kg",
  ]
  expect tab.texts(css(".node .basis")) == [
    "counted in full", "counted in full", "×80", "×80", "×80", "×80", "counted in full", "×40",
    "×240", "×240", "×240", "no sample",
  ]
}

test "the totals add each species up across its branches" {
  tab = open_tab("/")
  expect rows(tab) == [
    "Haddock | 3,400.0 kg 6,320 fish | 480.0 kg 4,080 fish | 3,880.0 kg 10,400 fish",
    "Saithe | 1,120.0 kg 640 fish | – | 1,120.0 kg 640 fish",
    "Cod | 1,080.0 kg 480 fish | – | 1,080.0 kg 480 fish",
    "Whiting | – | 1,080.0 kg 7,440 fish | 1,080.0 kg 7,440 fish",
    "Spurdog | – | 360.0 kg 160 fish | 360.0 kg 160 fish",
    "Dab | – | 240.0 kg 3,360 fish | 240.0 kg 3,360 fish",
    "Porbeagle shark | – | 96.0 kg 1 fish | 96.0 kg 1 fish",
    "Atlantic halibut | 64.0 kg 3 fish | – | 64.0 kg 3 fish",
    "Flapper skate | – | 20.0 kg 1 fish | 20.0 kg 1 fish",
    "Unidentified | – | 460.0 kg not counted | 460.0 kg not counted",
  ]
  expect tab.texts(css(".fates div")) == ["Kept 5,664.0 kg 67.4%", "Discarded 2,736.0 kg 32.6%"]
}

test "the bar says how the haul's weight is known" {
  expect open_tab("/").texts(css(".balance dl div")) == [
    "Whole haul 8,400.0 kg",
    "Scaled up from samples 7,760.0 kg 92.4%",
    "Counted in full 180.0 kg 2.1%",
    "Unidentified 460.0 kg 5.5%",
  ]
}

test "the totals can be sorted by what was discarded" {
  tab = open_tab("/")
  tab.click(css("th button", text: "Discarded"))
  tab.click(css("th button", text: "Discarded"))
  expect tab.texts(css(".totals .species"))[..3] == ["Whiting", "Haddock", "Unidentified"]
}
