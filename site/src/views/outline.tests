import test_tabs { css, open_tab, wait }

with test_tabs

test "the outline lists every entry, and leads to its details" {
  tab = open_tab("/")
  tab.click("Outline")
  expect tab.count(css("[role=treeitem]")) == 19
  tab.click(css("[role=treeitem]", text: "Spurdog 9 kg"))
  expect tab.texts(css(".outcome p")) == ["9 kg × 40 = 360.0 kg", "4 fish × 40 = 160 fish"]
}

test "the page fits a phone" {
  tab = open_tab("/")
  tab.resize(360, 740)
  wait(1s)
  expect not tab.overflows_horizontally(css("html"))
  expect not tab.overflows_horizontally(css(".totals"))
  tab.click("Outline")
  tab.click(css("[role=treeitem]", text: "Basket 3 54 kg"))
  tab.click("Record a species")
  expect not tab.overflows_horizontally(css("dialog"))
}
