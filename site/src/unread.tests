import test_tabs { BrowserTab, css, open_tab }
import ./steps { correct_weight }

with test_tabs

// Adds hauls of 1,000 and 777 kg to the examples, and returns the tab and the text that it saved.
fn four_hauls() -> (BrowserTab, Text) {
  tab = open_tab("/")
  for weight in ["1000", "777"] {
    tab.click("New haul")
    tab.type("Weight in kg", weight)
    tab.click("Add")
  }

  (tab, tab.stored(:unsent, "logbook") else panic("the hauls were saved"))
}

fn hauls(tab: BrowserTab) -> List<Text> {
  tab.click("Hauls")
  names = tab.texts(css("[role=menuitemradio]"))
  tab.press("escape")
  names
}

fn notices(tab: BrowserTab) -> List<Text> { tab.texts(css(".unread b")) }

// Downloads the text that each notice offers.
fn offered(tab: BrowserTab) -> List<Text> {
  before = tab.downloads().size
  for at in 0..tab.count(css(".unread")) {
    tab.click(css(".unread:nth-child({at + 1}) button", text: "Download the saved text"))
  }

  tab.downloads()[before..].map(file => file.body.utf8_lossy())
}

const three_hauls: List<Text> = [
  "North Sea trawl (8,400 kg)",
  "Bering Sea tow (42,000 kg)",
  "Haul 1 (1,000 kg)",
]

test "one damaged haul leaves the others open, and its text is offered until it's dismissed" {
  (tab, text) = four_hauls()
  damaged = text.replace("777", "0")
  tab.store(:unsent, "logbook", damaged, is_heard: false)
  tab.reload()
  expect hauls(tab) == three_hauls
  expect notices(tab) == ["1 saved haul couldn't be read."]

  correct_weight(tab, "To the hold, 5,600 kg", "4900")
  tab.reload()
  expect tab.is_visible("To the hold, 4,900 kg") and hauls(tab) == three_hauls
  expect notices(tab) == ["1 saved haul couldn't be read."] and offered(tab) == [damaged]

  tab.click("Dismiss")
  expect notices(tab).is_empty()
  tab.reload()
  expect notices(tab).is_empty() and hauls(tab) == three_hauls
}

test "a saved text that's cut in half is offered as it is" {
  (tab, text) = four_hauls()
  half = text.first_bytes(text.size / 2)
  tab.store(:unsent, "logbook", half, is_heard: false)
  tab.reload()
  expect notices(tab) == ["None of your saved hauls could be read."] and offered(tab) == [half]
}
