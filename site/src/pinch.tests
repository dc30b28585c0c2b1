// Two fingers on the diagram, on a phone.
import test_tabs { BrowserTab, css, open_blank_tab, wait }
import ./rules/layout { Point }
import ./steps { multipliers, total_for }

with test_tabs

fn open_phone() -> BrowserTab {
  tab = open_blank_tab()
  tab.add_touch_screen()
  tab.resize(390, 800)
  tab.visit("/")
  wait(1s)
  tab
}

fn middle_of(tab: BrowserTab, target: Str) -> Point {
  box = tab.bounding_box(target)
  Point { x: box.x + box.width / 2.0, y: box.y + box.height / 2.0 }
}

// Points are in the window, which the page fills.
fn put(tab: BrowserTab, finger: Int, at: Point) {
  tab.finger_down(css(".app"), at.x, at.y, finger: finger)
}

fn slide(tab: BrowserTab, finger: Int, to: Point) {
  tab.finger_move(css(".app"), to.x, to.y, finger: finger)
}

fn zoom(tab: BrowserTab) -> F64 {
  tab.bounding_box(css("#diagram")).width / tab.bounding_box(css(".canvas")).width
}

fn is_untouched(tab: BrowserTab) -> Bool {
  tab.count(css("dialog")) == 0
    and tab.is_disabled("Undo")
    and multipliers(tab) == ["×80", "×80", "×40", "×6"]
}

test "a pinch from a + to a card zooms, and rewires nothing, whichever finger lands first" {
  tab = open_phone()
  fingers: List<(Int, Point, Point)> = [
    (1, Point { x: 127.0, y: 220.0 }, Point { x: 170.0, y: 297.0 }),
    (2, Point { x: 100.0, y: 170.0 }, Point { x: 80.0, y: 130.0 }),
  ]
  for (finger, from, _) in if each(true, false) { fingers } else { fingers.reversed() } {
    put(tab, finger, from)
  }

  for (finger, _, to) in fingers { slide(tab, finger, to) }
  for (finger, _, _) in fingers { tab.finger_up(finger: finger) }
  expect is_untouched(tab) and zoom(tab) > 3.0

  tab.reload()
  expect total_for(tab, "Cod") == "1,080.0 kg 480 fish | – | 1,080.0 kg 480 fish"
  expect total_for(tab, "Unidentified") == "– | 460.0 kg not counted | 460.0 kg not counted"
}

test "one finger pulls a wire, and a second lets it go" {
  (tab, has_second) = (open_phone(), each(false, true))
  put(tab, 1, middle_of(tab, "Take from Spilled at rail"))
  slide(tab, 1, middle_of(tab, "Basket 2, 34 kg"))
  expect tab.count(css(".loose-wire")) == 1
  if has_second {
    put(tab, 2, Point { x: 100.0, y: 170.0 })
    expect tab.count(css(".loose-wire")) == 0
    tab.finger_up(finger: 2)
  }

  tab.finger_up()
  if has_second {
    expect is_untouched(tab)
  } else {
    expect multipliers(tab) == ["×155.556", "×40", "×6", "×13.529"] and zoom(tab) == 1.0
  }
}
