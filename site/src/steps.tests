// What the page tests do and read, in an observer's terms.
import test_tabs { BrowserTab, css, open_tab, wait }
import ./rules/haul { Haul }
import ./rules/haul_file

// Opens the page on a haul, by way of its file.
pub fn open_with(haul: Haul) -> BrowserTab {
  tab = open_tab("/")
  open_file(tab, haul)
  tab
}

pub fn open_file(tab: BrowserTab, haul: Haul) { open_text(tab, haul_file.write(haul)) }

// Opens a file that has this in it, whether or not that's a haul.
pub fn open_text(tab: BrowserTab, text: Str) {
  tab.add_file("haul.json", "application/json", text.bytes)
  tab.type(css("input[type=file]"), "haul.json")
  wait(1s)
}

// Downloads the open haul's file, and returns what's in it.
pub fn download_haul(tab: BrowserTab) -> Text {
  before = tab.downloads().size
  tab.click("Download")
  tab.click("This haul, to open elsewhere")
  tab.downloads()[before].text()
}

// `fate` is the label to choose, if any.
pub fn new_haul(tab: BrowserTab, name: Str, weight: Str, fate: Str = "") {
  tab.click("New haul")
  tab.type("Name", name)
  tab.type("Weight in kg", weight)
  if not fate.is_empty() { tab.click(css("dialog label", text: fate)) }
  tab.click("Add")
}

pub fn open_haul(tab: BrowserTab, label: Str) {
  tab.click("Hauls")
  tab.click(label)
}

pub fn delete_haul(tab: BrowserTab) {
  tab.click("Hauls")
  tab.click("Delete this haul")
}

// The hauls in the menu.
pub fn hauls(tab: BrowserTab) -> List<Text> {
  tab.click("Hauls")
  names = tab.texts(css("[role=menuitemradio]"))
  tab.press("escape")
  names
}

pub fn haul_name(tab: BrowserTab) -> Text { tab.texts(css(".haul-menu")).join("") }

// The table of totals, with a bar between its cells.
pub fn rows(tab: BrowserTab) -> List<Text> {
  columns = tab.count(css(".totals thead th"))
  tab.texts(css(".totals tbody :is(th, td)")).chunks(columns).map(cells => cells.join(" | "))
}

// Opens the form from a portion's card, and fills it in.
pub fn fill_in(tab: BrowserTab, source: Str, button: Str, name: Str, weight: Str, count: Str = "") {
  tab.click(source)
  tab.click(button)
  type_entry(tab, name, weight, count: count)
}

pub fn type_entry(tab: BrowserTab, name: Str, weight: Str, count: Str = "") {
  tab.type(css("#field-name"), name)
  tab.type("Weight in kg", weight)
  if not count.is_empty() { tab.type("Number of fish", count) }
}

pub fn add(tab: BrowserTab, source: Str, button: Str, name: Str, weight: Str, count: Str = "") {
  fill_in(tab, source, button, name, weight, count: count)
  tab.click("Add")
}

pub fn correct_weight(tab: BrowserTab, card: Str, weight: Str) {
  tab.click(card)
  tab.click("Correct")
  tab.type("Weight in kg", weight)
  tab.click("Save")
}

// Presses on one thing, and moves to another without letting go.
pub fn pull(tab: BrowserTab, from: Str, to: Str) {
  tab.hover(from)
  tab.pointer_down()
  tab.hover(to)
}

pub fn multipliers(tab: BrowserTab) -> List<Text> { tab.texts(css(".node .multiplier")) }

pub fn problem(tab: BrowserTab) -> List<Text> { tab.texts(css("#problem")) }

// One species' row, without its name.
pub fn total_for(tab: BrowserTab, species: Str) -> Text? {
  tab.click("Totals")
  rows(tab).filter_map(row => row.strip_prefix("{species} | ").map(rest => Text(rest))).first()
}
