import test_tabs { BrowserTab, css, open_tab, wait }
import ./rules/haul { Haul }
import ./rules/logbook { Logbook }
import ./steps { correct_weight, hauls, new_haul, open_haul }

with test_tabs

// Adds hauls of 1,000 and 777 kg to the examples, and returns the tab and the text that it saved.
fn four_hauls() -> (BrowserTab, Text) {
  tab = open_tab("/")
  for weight in ["1000", "777"] { new_haul(tab, "", weight) }
  (tab, tab.stored(:unsent, "logbook") else panic("the hauls were saved"))
}

fn notices(tab: BrowserTab) -> List<Text> { tab.texts(css(".unread b")) }

// Downloads the text that each notice offers.
fn offered(tab: BrowserTab) -> List<Text> {
  before = tab.downloads().size
  for at in 0..tab.count(css(".unread")) {
    tab.click(css(".unread:nth-child({at + 1}) button", text: "Download the saved text"))
  }

  tab.downloads()[before..].map(file => file.body.utf8_lossy())
}

const three_hauls: List<Text> = [
  "North Sea trawl (8,400 kg)",
  "Bering Sea tow (42,000 kg)",
  "Haul 1 (1,000 kg)",
]

test "one damaged haul leaves the others open, and its text is offered until it's dismissed" {
  (tab, text) = four_hauls()
  damaged = text.replace("777", "0")
  tab.store(:unsent, "logbook", damaged, is_heard: false)
  tab.reload()
  expect hauls(tab) == three_hauls
  expect notices(tab) == ["1 saved haul couldn't be read."]

  correct_weight(tab, "To the hold, 5,600 kg", "4900")
  tab.reload()
  expect tab.is_visible("To the hold, 4,900 kg") and hauls(tab) == three_hauls
  expect notices(tab) == ["1 saved haul couldn't be read."] and offered(tab) == [damaged]

  tab.click("Dismiss")
  expect notices(tab).is_empty()
  tab.reload()
  expect notices(tab).is_empty() and hauls(tab) == three_hauls
}

test "a saved text that's cut in half is offered as it is" {
  (tab, text) = four_hauls()
  half = text.first_bytes(text.size / 2)
  tab.store(:unsent, "logbook", half, is_heard: false)
  tab.reload()
  expect notices(tab) == ["None of your saved hauls could be read."] and offered(tab) == [half]
}

// The same four hauls, as they're saved.
fn saved_text() -> Text {
  var book = Logbook.of_examples()
  _ = book.add(Haul("Haul 1", 1000))
  _ = book.add(Haul("Haul 2", 777))
  logbook.to_text(book)
}

fn open_on(text: Str) -> BrowserTab {
  tab = open_tab("/")
  tab.store(:unsent, "logbook", text, is_heard: false)
  tab.reload()
  tab
}

test "whatever the damage, each haul that it spares opens, and the notice counts the rest" {
  set_time_limit(120s)
  (text, tab) = (saved_text(), open_tab("/"))
  (trawl, tow, small, all) =
    (three_hauls[0], three_hauls[1], three_hauls[2], three_hauls + ["Haul 2 (777 kg)"])
  cases: List<(Text, List<Text>, Str)> = [
    (text.replace("5600", "56"), all[1..], "1 saved haul"),
    (text.replace(`"name":"Haul`, `"nom":"Haul`), [trawl, tow], "2 saved hauls"),
    (
      text.replace(`"parts":[{"entry":{"id":15`, `"pants":[{"entry":{"id":15`),
      all[1..],
      "1 saved haul",
    ),
    (text.replace(`"sheets":[`, `"sheets":[null,`), all, "1 saved haul"),
    (text.replace("42000", "42x00"), [trawl, small, all[3]], "At least 1 saved haul"),
    (text.first_bytes(text.size - 40), three_hauls, "At least 1 saved haul"),
    (text.replace(`"id":4,"haul"`, `"id":3,"haul"`), all, "Part of the saved text"),
    (text.replace(`"next_id":5`, `"next_id":4`), all, "Part of the saved text"),
    (text.replace("next_id", "next"), all, "Part of the saved text"),
  ]
  for (damaged, spared, lost) in cases {
    tab.store(:unsent, "logbook", damaged, is_heard: false)
    tab.reload()
    expect hauls(tab) == spared
    expect notices(tab) == ["{lost} couldn't be read."] and offered(tab) == [damaged]
  }
}

// The damaged text may be met by a page that's opening, open or frozen, or be left from a version
// that kept its logbook elsewhere, or that set the text aside and said no more.
type Meeting = opening | open | frozen | old_area | set_aside | set_aside_in_old_area

test "however damage is met, the good hauls open, and the text stays until it's dismissed" {
  set_time_limit(120s)
  (meeting, damaged) = (each(Meeting.all), saved_text().replace("777", "0"))
  tab = if meeting is :open | :frozen { open_on(saved_text()) } else { open_tab("/") }
  match meeting {
    :opening | :open | :frozen => tab.store(:unsent, "logbook", damaged, is_heard: meeting == :open)
    :old_area => tab.store(:local, "logbook", damaged, is_heard: false)
    :set_aside => tab.store(:unsent, "logbook.unread", damaged, is_heard: false)
    :set_aside_in_old_area => tab.store(:local, "logbook.unread", damaged, is_heard: false)
  }

  if meeting is not :open | :frozen { tab.reload() }
  new_haul(tab, "Next", "5")

  // A tab that had read the fourth haul before it was damaged still has it.
  fourth: List<Text> = if meeting is :open | :frozen { ["Haul 2 (777 kg)"] } else { [] }
  expect hauls(tab) == three_hauls + fourth + ["Next (5 kg)"] and offered(tab) == [damaged]

  tab.click("Undo")
  open_haul(tab, "Haul 1 (1,000 kg)")
  correct_weight(tab, "Haul 1, 1,000 kg", "900")
  corrected = three_hauls[..2] + ["Haul 1 (900 kg)"] + fourth
  tab.reload()
  expect hauls(tab) == corrected and offered(tab) == [damaged]

  tab.click("Dismiss")
  tab.reload()
  expect hauls(tab) == corrected and notices(tab).is_empty()
}

test "a second damaged text doesn't replace the first, and each is dismissed by itself" {
  first = saved_text().replace("777", "0")
  tab = open_on(first)
  correct_weight(tab, "To the hold, 5,600 kg", "4900")
  second = (tab.stored(:unsent, "logbook") else panic("it was saved")).replace("42000", "0")
  tab.store(:unsent, "logbook", second, is_heard: false)
  tab.reload()
  expect offered(tab).sorted() == [first, second].sorted()

  kept = offered(tab)[1]
  tab.click(css(".unread:first-child button", text: "Dismiss"))
  tab.reload()
  expect offered(tab) == [kept] and hauls(tab) == [three_hauls[0], three_hauls[2]]
}

test "a text that there's no room to copy isn't written over, until it's dismissed" {
  set_time_limit(120s)
  damaged = saved_text().replace("777", "0").replace("Haul 2", "x".repeat(3_000_000))
  tab = open_on(damaged)
  correct_weight(tab, "To the hold, 5,600 kg", "4900")
  expect tab.has_text(css("[role=alert]"), "couldn't be saved")
  expect tab.stored(:unsent, "logbook") == damaged

  tab.click(css(".unread button", text: "Dismiss"))
  tab.reload()
  expect tab.is_visible("To the hold, 4,900 kg") and hauls(tab) == three_hauls
  expect notices(tab).is_empty()
}

test "two tabs share a notice, and dismissing it in one loses nothing that the other did" {
  first = open_on(saved_text().replace("777", "0"))
  second = open_tab("/")
  correct_weight(second, "To the hold, 5,600 kg", "4900")
  expect notices(second).size == 1
  first.click("Dismiss")
  wait(1s)
  expect notices(second).is_empty() and first.is_visible("To the hold, 4,900 kg")
}

test "a frozen tab dismisses only the text that it showed" {
  tab = open_on(saved_text().replace("777", "0"))
  unseen = saved_text().replace("42000", "0")
  tab.store(:unsent, "logbook", unseen, is_heard: false)
  tab.click("Dismiss")
  expect offered(tab) == [unseen] and hauls(tab).has("Haul 2 (777 kg)")
}

test "a text that's dismissed before any change doesn't come back with one, in either tab" {
  first = open_on(saved_text().replace("777", "0"))
  second = open_tab("/")
  first.click("Dismiss")
  correct_weight(if each(true, false) { first } else { second }, "To the hold, 5,600 kg", "4900")
  first.reload()
  expect notices(first).is_empty() and hauls(first) == three_hauls
}

test "a frozen tab doesn't save over spared hauls that it never saw" {
  frozen = open_on(logbook.to_text(Logbook.of_examples()))
  frozen.store(:unsent, "logbook", saved_text().replace("777", "0"), is_heard: false)
  expect hauls(open_tab("/")) == three_hauls
  correct_weight(frozen, "To the hold, 5,600 kg", "4900")
  frozen.reload()
  expect hauls(frozen) == three_hauls and frozen.is_visible("To the hold, 4,900 kg")
}

test "hauls that were set aside are added to her work since, even two that are alike" {
  var book = Logbook.of_examples()
  for haul in [Haul("Tow", 1000), Haul("Tow", 1000), Haul("Tow", 777)] { _ = book.add(haul) }
  tab = open_tab("/")
  correct_weight(tab, "North Sea trawl, 8,400 kg", "9000")
  tab.store(:unsent, "logbook.unread", logbook.to_text(book).replace("777", "0"), is_heard: false)
  for _ in 0..2 { tab.reload() }
  expect hauls(tab) == [
    "North Sea trawl (9,000 kg)", "Bering Sea tow (42,000 kg)", "North Sea trawl (8,400 kg)",
    "Tow (1,000 kg)", "Tow (1,000 kg)",
  ]
}
