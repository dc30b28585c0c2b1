// The page with no network.
import test_tabs { css, open_tab }
import ./steps { add, correct_weight, download_haul, hauls, open_haul, open_text, total_for }

with test_tabs

test "after one visit, the page opens with no network, and goes on saving and downloading" {
  tab = open_tab("/")
  add(tab, "Basket 3, 54 kg", "Record a species", "Ling", "2")
  tab.set_network(:offline)
  tab.reload()
  expect total_for(tab, "Ling") == "– | 80.0 kg not counted | 80.0 kg not counted"

  correct_weight(tab, "To the hold, 5,600 kg", "4900")
  tab.reload()
  expect total_for(tab, "Cod") == "945.0 kg 420 fish | – | 945.0 kg 420 fish"
  tab.click("Download")
  tab.click("Totals, as CSV")
  expect tab.downloads()[0]
    .text()
    .lines()
    .any(it => it.starts_with("North Sea trawl,Cod,kept,945,"))
  expect total_for(open_tab("/"), "Cod") == "945.0 kg 420 fish | – | 945.0 kg 420 fish"
}

test "with no network, a haul's file is downloaded and opened, and its copy is saved" {
  (tab, tow) = (open_tab("/"), "Bering Sea tow (42,000 kg)")
  tab.set_network(:offline)
  tab.reload()
  open_haul(tab, tow)
  open_text(tab, download_haul(tab))
  expect tab.has_text(css(".toast"), "Added Bering Sea tow to your hauls.")

  tab.reload()
  expect hauls(tab) == ["North Sea trawl (8,400 kg)", tow, tow]
  expect total_for(tab, "Walleye pollock")
    == "38,330.6 kg 54,758 fish | – | 38,330.6 kg 54,758 fish"
}
