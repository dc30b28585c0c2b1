import test_tabs { css, open_tab }
import ../rules/entry { Entry }
import ../rules/haul { Haul }
import ../steps { add, correct_weight, download_haul, haul_name, multipliers, open_text, rows }

with test_tabs

test "each download has the open haul's figures" {
  tab = open_tab("/")
  correct_weight(tab, "To the hold, 5,600 kg", "4900")
  for item in ["Totals, as CSV", "Each path's arithmetic, as CSV"] {
    tab.click("Download")
    tab.click(item)
  }

  files = tab.downloads()
  expect files.map(it => it.name) == ["North Sea trawl totals.csv", "North Sea trawl paths.csv"]
  expect files[0].body.contains(",2975,5530,0")
    and files[1].body.contains(",22.5,41,70.000000,1575,2870")
}

test "a haul is taken to another device in a file" {
  tab = open_tab("/")
  correct_weight(tab, "To the hold, 5,600 kg", "4900")
  file = download_haul(tab)

  phone = open_tab("/", browser: "phone")
  open_text(phone, file)
  expect multipliers(phone) == ["×70", "×70", "×40", "×6"]
}

test "another kind of file changes nothing" {
  tab = open_tab("/")
  open_text(tab, "[1, 2]")
  expect tab.has_text(css(".toast"), "isn't a haul") and tab.is_disabled("Undo")
}

test "a file of 1 MB opens, and one that's a byte larger doesn't" {
  (tab, text) = (open_tab("/"), haul_file.write(Haul("Tow", 1000)))
  open_text(tab, text.pad_end(1_000_001))
  expect tab.has_text(css(".toast"), "isn't a haul") and tab.is_disabled("Undo")
  open_text(tab, text.pad_end(1_000_000))
  expect haul_name(tab) == "Tow"
}

test "a file whose basket has the id 1,000,000,000 opens again once it's been added to" {
  basket = Entry { id: 1, kind: :sample, name: "Basket", weight: 10 }
  text = haul_file.write(Haul("Tow", 1000, fate: :kept).adding(0, basket))
  tab = open_tab("/")
  open_text(tab, text.replace(`"id":1,`, `"id":1000000000,`))
  add(tab, "Basket, 10 kg", "Record a species", "Cod", "2")
  file = download_haul(tab)

  phone = open_tab("/", browser: "phone")
  open_text(phone, file)
  expect rows(phone) == [
    "Cod | 200.0 kg not counted | – | 200.0 kg not counted",
    "Unidentified | 800.0 kg not counted | – | 800.0 kg not counted",
  ]
}
