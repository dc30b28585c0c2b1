import extra/zoomable/zoom { Extent, drawn_at }
import ./changes { Change, haul_after }
import ./estimate { estimate }
import ./layout { lay_out }

type Pixels = Int where 200 <= it <= 3000

// Where a card is drawn on the canvas, by the zoomable's own rule.
fn drawn(viewport: Viewport, at: Zoom, card: Frame) -> Frame {
  (frame, width, height) = (viewport.frame, viewport.width, viewport.height)
  fit = min(width / frame.width, height / frame.height)
  x = (width - frame.width * fit) / 2.0 + (card.x - frame.x) * fit
  y = (height - frame.height * fit) / 2.0 + (card.y - frame.y) * fit
  Frame {
    x: drawn_at(x / width, at.x, at.scale, Extent.new(width, width)),
    y: drawn_at(y / height, at.y, at.scale, Extent.new(height, height)),
    width: card.width * fit * at.scale,
    height: card.height * fit * at.scale,
  }
}

fn is_on_canvas(box: Frame, viewport: Viewport) -> Bool {
  0.0 <= box.x <= viewport.width - box.width and 0.0 <= box.y <= viewport.height - box.height
}

test "any card is brought onto any canvas from any zoom, and is then left where it is" (
  changes: List<Change>,
  seed: u32?,
  size: (Pixels, Pixels),
  start: (u8, u8, u8),
) {
  haul = haul_after(changes, seed).root
  layout = lay_out(haul, estimate(haul))
  viewport = Viewport { frame: layout.frame, width: F64(size.0), height: F64(size.1) }
  var at = Zoom.new(scale: F64(start.0), x: F64(start.1) / 255.0, y: F64(start.2) / 255.0)
  for card in layout.cards {
    at = viewport.showing(card.frame, at)
    (box, again) = (
      drawn(viewport, at, card.frame),
      drawn(viewport, viewport.showing(card.frame, at), card.frame),
    )
    expect is_on_canvas(box, viewport)
    expect (again.x - box.x).abs() < 0.01 and (again.y - box.y).abs() < 0.01
  }
}

// A Zoom stops at 1,000, which on a phone is enough for some 6,000 rows.
test "a short diagram opens whole, and a tall one of 5,000 rows on a card that can be read" {
  card = Frame { x: 0.0, y: 300.0, width: 158.0, height: 58.0 }
  frame = Frame { x: -24.0, y: -46.0, width: 756.0, height: 850.0 }
  expect Viewport { frame, width: 390.0, height: 275.0 }.opening_on(card) == Zoom.new()

  tall = Viewport { frame: Frame { ..frame, height: 265_000.0 }, width: 390.0, height: 275.0 }
  box = drawn(tall, tall.opening_on(card), card)
  expect is_on_canvas(box, tall) and box.height * 14.0 / 58.0 >= 11.0
}
