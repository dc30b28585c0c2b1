// What the tests of other tabs and of full storage share.
import test_tabs { BrowserTab, css }
import ./rules/builders { mixed_tow }
import ./rules/entry { Entry }
import ./rules/haul { Haul }
import ./rules/logbook { Logbook }
import ./steps { add, correct_weight, delete_haul, hauls, new_haul, open_file }

// Each thing that makes a tab save.
pub type Write = add | correct | rewire | remove | new_haul | open_file | delete_haul | undo | redo

pub fn make(tab: BrowserTab, write: Write) {
  match write {
    :add => record_ling(tab)
    :correct => correct_weight(tab, "Basket 3, 54 kg", "57")
    :rewire => tab.drag("Basket 2, 34 kg", "Spilled at rail, 460 kg")
    :remove => {
      tab.click("Spilled at rail, 460 kg")
      tab.click("Remove")
    }
    :new_haul => new_haul(tab, "", "5")
    :open_file => open_file(tab, mixed_tow())
    :delete_haul => delete_haul(tab)
    :undo => tab.click("Undo")
    :redo => tab.click("Redo")
  }
}

// A tab that's frozen, or in the back/forward cache, doesn't hear what another one saves.
pub fn miss_work(tab: BrowserTab) {
  var book = Logbook.of_examples()
  (trawl, spilled_id) = (copy book.sheet(1), 18)
  bin = Entry { id: 0, kind: :sample, name: "Bin", weight: 23 }
  expect book.put(trawl, trawl.haul.adding(spilled_id, bin))
  _ = book.add(Haul("Haul 1", 1000))
  tab.store(:unsent, "logbook", logbook.to_text(book), is_heard: false)
}

pub fn record_ling(tab: BrowserTab) { add(tab, "Basket 3, 54 kg", "Record a species", "Ling", "2") }

// The row of totals that `record_ling` gives.
pub const ling = "– | 80.0 kg not counted | 80.0 kg not counted"

pub fn is_warned(tab: BrowserTab) -> Bool { tab.screen().contains("couldn't be saved") }

// The hauls in the menu, and the cards of the open one.
pub fn work_shown(tab: BrowserTab) -> List<Text> { hauls(tab) + tab.texts(css(".node")) }
