import test_tabs { css, open_tab }

with test_tabs

test "the first screen draws the example, with a multiplier on each sample" {
  tab = open_tab("/")
  expect tab.texts(css(".node .multiplier")) == ["×80", "×80", "×40", "×5"]
  expect tab.texts(css(".node .estimate")) == [
    "96.0 kg", "64.0 kg", "1,800.0 kg", "1,080.0 kg", "1,600.0 kg", "1,120.0 kg", "20.0 kg",
    "360.0 kg", "1,080.0 kg", "480.0 kg", "240.0 kg", "460.0 kg",
  ]
  expect tab.texts(css(".node .basis")) == [
    "counted in full", "counted in full", "×80", "×80", "×80", "×80", "counted in full", "×40",
    "×200", "×200", "×200", "no sample",
  ]
}
