// Two fingers on the diagram, on a phone.
import test_tabs { BrowserTab, css, open_blank_tab, wait }
import ./rules/layout { Point }
import ./steps { multipliers, total_for }

with test_tabs

fn open_phone() -> BrowserTab {
  tab = open_blank_tab()
  tab.add_touch_screen()
  tab.resize(390, 800)
  tab.visit("/")
  wait(1s)
  tab
}

fn middle_of(tab: BrowserTab, target: Str) -> Point {
  box = tab.bounding_box(target)
  Point { x: box.x + box.width / 2.0, y: box.y + box.height / 2.0 }
}

// Points are in the window, which the page fills.
fn put(tab: BrowserTab, finger: Int, at: Point) {
  tab.finger_down(css(".app"), at.x, at.y, finger: finger)
}

fn slide(tab: BrowserTab, finger: Int, to: Point) {
  tab.finger_move(css(".app"), to.x, to.y, finger: finger)
}

fn zoom(tab: BrowserTab) -> F64 {
  tab.bounding_box(css("#diagram")).width / tab.bounding_box(css(".canvas")).width
}

fn is_untouched(tab: BrowserTab) -> Bool {
  tab.count(css("dialog")) == 0
    and tab.is_disabled("Undo")
    and multipliers(tab) == ["×80", "×80", "×40", "×6"]
}

test "a pinch from a + to a card zooms, and rewires nothing, whichever finger lands first" {
  tab = open_phone()
  fingers: List<(Int, Point, Point)> = [
    (1, Point { x: 127.0, y: 220.0 }, Point { x: 170.0, y: 297.0 }),
    (2, Point { x: 100.0, y: 170.0 }, Point { x: 80.0, y: 130.0 }),
  ]
  for (finger, from, _) in if each(true, false) { fingers } else { fingers.reversed() } {
    put(tab, finger, from)
  }

  for (finger, _, to) in fingers { slide(tab, finger, to) }
  for (finger, _, _) in fingers { tab.finger_up(finger: finger) }
  expect is_untouched(tab) and zoom(tab) > 3.0

  tab.reload()
  expect total_for(tab, "Cod") == "1,080.0 kg 480 fish | – | 1,080.0 kg 480 fish"
  expect total_for(tab, "Unidentified") == "– | 460.0 kg not counted | 460.0 kg not counted"
}

test "one finger pulls a wire, and a second lets it go" {
  (tab, has_second) = (open_phone(), each(false, true))
  put(tab, 1, middle_of(tab, "Take from Spilled at rail"))
  slide(tab, 1, middle_of(tab, "Basket 2, 34 kg"))
  expect tab.count(css(".loose-wire")) == 1
  if has_second {
    put(tab, 2, Point { x: 100.0, y: 170.0 })
    expect tab.count(css(".loose-wire")) == 0
    tab.finger_up(finger: 2)
  }

  tab.finger_up()
  if has_second {
    expect is_untouched(tab)
  } else {
    expect multipliers(tab) == ["×155.556", "×40", "×6", "×13.529"] and zoom(tab) == 1.0
  }
}

// Each kind of thing that a finger can land on, apart from the bare paper.
const landings: List<Text> = [
  "Take from To the hold",
  "Take from Spilled at rail",
  "Basket 2, 34 kg",
  "Fold Discard chute",
  "Zoom in",
  "Zoom out",
]

// `point`, once it's half as far again from `anchor`.
fn spread(point: Point, anchor: Point) -> Point {
  Point { x: point.x + (point.x - anchor.x) / 2.0, y: point.y + (point.y - anchor.y) / 2.0 }
}

test "two fingers zoom by as much as they spread, and do nothing else, wherever they begin or end" {
  set_time_limit(120s)
  tab = open_phone()
  points = landings.map(it => middle_of(tab, it)) + [Point { x: 100.0, y: 170.0 }]
  start = points[each(0..landings.size + 1)]
  for turn, second in points.filter(it => it != start) {
    // The first finger may have set off by itself.
    first = if turn % 2 == 0 { start } else { Point { x: start.x + 60.0, y: start.y - 12.0 } }
    put(tab, 1, start)
    if first != start { slide(tab, 1, first) }
    put(tab, 2, second)
    if second.x > first.x {
      slide(tab, 2, spread(second, first))
    } else {
      slide(tab, 1, spread(first, second))
    }

    expect (zoom(tab) - 1.5).abs() < 0.02

    // One finger lifts, and the other goes on to a card that either + could take.
    (early, late) = if turn < 3 { (1, 2) } else { (2, 1) }
    tab.finger_up(finger: early)
    slide(tab, late, middle_of(tab, "Basket 3, 54 kg"))
    tab.finger_up(finger: late)
    expect is_untouched(tab) and tab.count(css(".node.dimmed")) == 0
    tab.click("Show all")
    wait(1s)
  }
}

test "a + does nothing while another finger is on the screen, even off the diagram" {
  set_time_limit(120s)
  (tab, is_plus_first) = (open_phone(), each(true, false))
  plus = middle_of(tab, "Take from To the hold")
  for other in [Point { x: 100.0, y: 170.0 }, middle_of(tab, css(".balance .bar"))] {
    for end in [plus, middle_of(tab, "Basket 3, 54 kg"), Point { x: 200.0, y: 370.0 }] {
      if is_plus_first {
        put(tab, 1, plus)
        put(tab, 2, other)
      } else {
        put(tab, 2, other)
        put(tab, 1, plus)
      }

      tab.finger_up(finger: 2)
      if end != plus { slide(tab, 1, end) }
      tab.finger_up()
      expect is_untouched(tab) and zoom(tab) == 1.0
    }
  }
}
