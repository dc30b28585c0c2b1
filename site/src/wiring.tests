import test_tabs { BrowserTab, css, open_blank_tab, open_tab, wait }
import ./steps { multipliers, pull, total_for }

with test_tabs

const untouched: List<Text> = ["×80", "×80", "×40", "×6"]

fn advice(tab: BrowserTab) -> Text { tab.texts(css(".advice")).join("") }

test "a basket that's dragged to another portion stands for that one, and not for both" {
  tab = open_tab("/")
  pull(tab, "Basket 2, 34 kg", "Spilled at rail, 460 kg")
  expect advice(tab) == "Let go to take Basket 2 from Spilled at rail."
  tab.pointer_up()
  expect multipliers(tab) == ["×155.556", "×40", "×6", "×13.529"]
  expect total_for(tab, "Saithe") == "– | 189.4 kg 108 fish | 189.4 kg 108 fish"
  expect total_for(tab, "Unidentified") is none
}

test "a wire from a + to a card takes that card, and opens no form" {
  tab = open_tab("/")
  pull(tab, "Take from Spilled at rail", "Basket 2, 34 kg")
  tab.pointer_up()
  expect multipliers(tab) == ["×155.556", "×40", "×6", "×13.529"]
  expect tab.count(css("dialog")) == 0
}

test "a + opens the form, whether it's pressed or pulled out onto the paper" {
  tab = open_tab("/")
  tab.click("Take from Basket 3")
  expect tab.texts(css("dialog h2")) == ["Take from Basket 3"]
  tab.click("Cancel")

  tab.hover("Take from To the hold")
  tab.pointer_down()
  tab.point_at(css("#diagram"), 20, 20)
  tab.pointer_up()
  expect tab.texts(css("dialog h2")) == ["Take from To the hold"]
}

test "only the portions with room are lit, and a drop on another is refused" {
  tab = open_tab("/")
  pull(tab, "Basket 3, 54 kg", "Basket 1, 36 kg")
  expect tab.texts(css(".node:not(.dimmed) .name"))
    == ["To the hold", "Basket 3", "Spilled at rail"]
  tab.pointer_up()
  expect tab.has_text(css(".toast"), "That's 54 kg too much. Basket 1 weighs 36 kg")
  expect multipliers(tab) == untouched and tab.is_disabled("Undo")
}

test "a portion can't be wired into its own sample" {
  tab = open_tab("/")
  pull(tab, "Discard chute, 2,180 kg", "Basket 3, 54 kg")
  expect advice(tab).starts_with("A portion can't come from itself")
  tab.pointer_up()
  expect tab.is_disabled("Undo")
}

test "Escape lets a wire go, and so does a drop outside the diagram" {
  tab = open_tab("/")
  pull(tab, "Take from Spilled at rail", "Basket 2, 34 kg")
  expect tab.count(css(".loose-wire")) == 1
  tab.press("escape")
  expect tab.count(css(".loose-wire")) == 0
  tab.pointer_up()

  pull(tab, "Take from Spilled at rail", "Details")
  tab.pointer_up()
  expect multipliers(tab) == untouched and tab.count(css("dialog")) == 0

  tab.click("North Sea trawl, 8,400 kg")
  expect tab.texts(css(".details h2")) == ["North Sea trawl"]
}

test "a wire still finds its card when the diagram is zoomed in" {
  tab = open_tab("/")
  tab.click("Zoom in")
  wait(1s)
  pull(tab, "Basket 2, 34 kg", "Basket 3, 54 kg")
  expect advice(tab) == "Let go to take Basket 2 from Basket 3."

  // The species are now out of sight behind the panel.
  tab.hover(css(".totals button", text: "Cod"))
  expect advice(tab) == "Drop this on the portion that Basket 2 came from."
  expect tab.count(css(".loose-wire")) == 0
}

test "the Rewire menu offers just the portions that have room" {
  tab = open_tab("/")
  tab.click("Basket 3, 54 kg")
  tab.click("Rewire")
  expect tab.texts(css("[role=menuitem]"))
    == ["From To the hold (5,530 kg left)", "From Spilled at rail (460 kg left)"]
  tab.click("From Spilled at rail (460 kg left)")
  expect total_for(tab, "Unidentified") == "– | 2,160.0 kg not counted | 2,160.0 kg not counted"
}

test "a finger picks a card, and presses a +" {
  tab = open_blank_tab()
  tab.add_touch_screen()
  tab.visit("/")
  tab.tap("Basket 3, 54 kg")
  expect tab.texts(css(".details h2")) == ["Basket 3"]
  tab.tap("Take from Basket 1")
  expect tab.texts(css("dialog h2")) == ["Take from Basket 1"]
}

test "a wire that a finger was pulling is let go if the touch is interrupted" {
  tab = open_blank_tab()
  tab.add_touch_screen()
  tab.visit("/")
  tab.finger_down("Take from Spilled at rail", 15, 15)
  tab.finger_move("Basket 2, 34 kg", 30, 20)
  expect advice(tab) == "Let go to take Basket 2 from Spilled at rail."
  tab.cancel_touch()
  expect tab.count(css(".loose-wire")) == 0 and multipliers(tab) == untouched
}
