import test_tabs { css, open_tab, wait }
import ../rules/entry { Entry }
import ../rules/haul { Haul }
import ../steps { add, correct_weight, multipliers, rows }

with test_tabs

test "each download has the open haul's figures" {
  tab = open_tab("/")
  correct_weight(tab, "To the hold, 5,600 kg", "4900")
  for item in ["Totals, as CSV", "Each path's arithmetic, as CSV"] {
    tab.click("Download")
    tab.click(item)
  }

  files = tab.downloads()
  expect files.map(it => it.name) == ["North Sea trawl totals.csv", "North Sea trawl paths.csv"]
  expect files[0].body.contains(",2975,5530,0")
    and files[1].body.contains(",22.5,41,70.000000,1575,2870")
}

test "a haul is taken to another device in a file" {
  tab = open_tab("/")
  correct_weight(tab, "To the hold, 5,600 kg", "4900")
  tab.click("Download")
  tab.click("This haul, to open elsewhere")

  phone = open_tab("/", browser: "phone")
  phone.add_file("haul.json", "application/json", tab.downloads()[0].body)
  phone.type(css("input[type=file]"), "haul.json")
  wait(1s)
  expect multipliers(phone) == ["×70", "×70", "×40", "×6"]
}

test "another kind of file changes nothing" {
  tab = open_tab("/")
  tab.add_file("list.json", "application/json", "[1, 2]".bytes)
  tab.type(css("input[type=file]"), "list.json")
  wait(1s)
  expect tab.has_text(css(".toast"), "isn't a haul") and tab.is_disabled("Undo")
}

test "a file whose basket has the id 1,000,000,000 opens again once it's been added to" {
  basket = Entry { id: 1, kind: :sample, name: "Basket", weight: 10 }
  text = reports.write_haul(Haul("Tow", 1000, fate: :kept).adding(0, basket))
  tab = open_tab("/")
  tab.add_file("haul.json", "application/json", text.replace(`"id":1,`, `"id":1000000000,`).bytes)
  tab.type(css("input[type=file]"), "haul.json")
  wait(1s)
  add(tab, "Basket, 10 kg", "Record a species", "Cod", "2")
  tab.click("Download")
  tab.click("This haul, to open elsewhere")

  phone = open_tab("/", browser: "phone")
  phone.add_file("haul.json", "application/json", tab.downloads()[0].body)
  phone.type(css("input[type=file]"), "haul.json")
  wait(1s)
  expect rows(phone) == [
    "Cod | 200.0 kg not counted | – | 200.0 kg not counted",
    "Unidentified | 800.0 kg not counted | – | 800.0 kg not counted",
  ]
}
