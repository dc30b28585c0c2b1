// A wire that's being drawn, with one end on a card and the other under the pointer.
import ./entry { Entry }
import ./haul { Haul, Refusal }
import ./layout { Frame, Layout, Point }

pub type Wire =
  | from(source_id: Int)  // It comes from a portion, and needs something to be taken from that.
  | to(id: Int)           // It goes to an entry, and needs a source.

// The entry that would move if the loose end were dropped on a card, and its new source.
pub fn Wire.ends(self, card_id: Int) -> (Int, Int) {
  match self {
    :from(source_id) => (card_id, source_id)
    :to(id) => (id, card_id)
  }
}

pub fn Wire.join(self, haul: Haul, card_id: Int) -> Haul fails Refusal {
  (id, source_id) = @ends(card_id)
  haul.moving(id, source_id)
}

// The entries that the loose end can be joined to, and isn't already.
pub fn Wire.targets(self, haul: Haul) -> List<Int> {
  haul.root.entries().map(entry => entry.id).filter(id => {
    joined = @join(haul, id) catch _ { return false }
    joined != haul
  })
}

// Why a portion that may have room isn't among the targets, if that's for want of a mean weight.
pub fn Wire.stranded_animals(self, haul: Haul) -> List<Entry> {
  entries = haul.root.entries()
  if entries.all(entry => entry.is_weighed) { return [] }
  for entry in entries {
    _ = @join(haul, entry.id) catch refusal {
      if refusal is :no_mean(animals) { return animals }
      continue
    }
  }

  []
}

pub fn Wire.held_id(self) -> Int {
  match self {
    :from(id) | :to(id) => id
  }
}

// The curve from the card that holds the wire to its loose end.
pub fn Wire.curve(self, layout: Layout, loose_end: Point) -> Text? {
  frame = (try layout.cards.first_where(card => card.subject == :entry(@held_id()))).frame
  (start, end) = if self is :from(_) {
    (frame.right(), loose_end)
  } else {
    (loose_end, frame.left())
  }

  reach = max((end.x - start.x).abs() / 2.0, 30.0)
  "M {start.x} {start.y} C {start.x + reach} {start.y} {end.x - reach} {end.y} {end.x} {end.y}"
}

// The entry whose card is at a point. What's left unidentified isn't an entry.
pub fn entry_at(layout: Layout, point: Point) -> Int? {
  layout.cards.first_where(card => card.subject is :entry(_) and has(card.frame, point))?.entry.id
}

fn has(frame: Frame, point: Point) -> Bool {
  frame.x <= point.x <= frame.x + frame.width and frame.y <= point.y <= frame.y + frame.height
}

// The point of the diagram that's under a pixel, when its frame is centered in a box of this size.
pub fn point_under(frame: Frame, pixel: Point, width: F64, height: F64) -> Point {
  scale = min(width / frame.width, height / frame.height)
  Point {
    x: frame.x + frame.width / 2.0 + (pixel.x - width / 2.0) / scale,
    y: frame.y + frame.height / 2.0 + (pixel.y - height / 2.0) / scale,
  }
}

expect point_under(
  Frame { x: -10.0, y: 0.0, width: 200.0, height: 100.0 },
  Point { x: 25.0, y: 25.0 },
  100.0,
  100.0,
) == Point { x: 40.0, y: 0.0 }
