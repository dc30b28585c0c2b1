// Where each card and ribbon of the diagram goes. The haul is on the left, and every branch ends in
// one column on the right, with a row to itself, so that no ribbons cross.
import ./entry { Entry, Fate, Kg }
import ./estimate { Finding }
import ./figures
import ./portion { Portion }
import ./working

pub const portion_width = 158.0
pub const portion_height = 58.0
const folded_height = 76.0
pub const end_width = 316.0
pub const end_height = 46.0

const column_gap = 56.0
const row_gap = 7.0
const margin = 24.0
const heading_height = 22.0
const widest_ribbon = 44.0
const thinnest_ribbon = 1.5

pub data Point { x: F64, y: F64 }
pub data Frame { x: F64, y: F64, width: F64, height: F64 }

// What a card shows: an entry, or what's left unidentified of the portion with this id.
pub type Subject = entry(Int) | leftover(Int)

pub data Card {
  key subject: Subject,
  entry: Entry,
  fate: Fate,
  frame: Frame,
  stands_for: Kg,
  finding: Finding? = none,  // Only the end of a branch has one.
  multiplier: F64 = 1.0,     // On an end it's the whole path's, and on a sample just that step's.
  can_fold: Bool = false,
  hidden_entries: Int = 0,  // It's folded if there are any.
}

// A ribbon is as thick as the share of the haul that its branch stands for.
pub data Ribbon { key subject: Subject, fate: Fate, start: Point, end: Point, thickness: F64 }

pub data Layout { cards: List<Card>, ribbons: List<Ribbon>, ends_at: Point, frame: Frame }

// A layout in progress. Its rows are filled from the top, and `y` is where the next one goes.
type Planner {
  findings: Map<Int, Finding>,
  folded: Set<Int>,
  end_x: F64,
  y: F64 = 0.0,
  cards: List<Card> = [],
  ribbons: List<Ribbon> = [],
}

// The frame is at least `least_width` wide, so that a small haul's cards aren't drawn enormous.
pub fn lay_out(
  haul: Portion,
  findings: [Finding],
  least_width: F64 = 0.0,
  folded: Set<Int> = Set(),
) -> Layout {
  end_x = column_x(portion_columns(haul, folded))
  var planner = Planner { findings: Map.of(findings, it => (it.record.id, it)), folded, end_x }
  _ = planner.place(haul, haul, 0, :unrecorded)

  content = Frame {
    x: 0.0,
    y: -heading_height,
    width: end_x + end_width,
    height: planner.y + heading_height,
  }

  Layout {
    cards: planner.cards,
    ribbons: planner.ribbons,
    ends_at: Point { x: end_x, y: 0.0 },
    frame: padded(content, least_width),
  }
}

fn column_x(column: Int) -> F64 { F64(column) * (portion_width + column_gap) }

fn portion_columns(portion: Portion, folded: Set<Int>) -> Int {
  if portion.entry.kind.is_tally() { return 0 }
  if is_folded(portion, folded) { return 1 }
  1 + (portion.parts.map(part => portion_columns(part, folded)).max() else 0)
}

fn is_folded(portion: Portion, folded: Set<Int>) -> Bool {
  folded.has(portion.entry.id) and not portion.parts.is_empty()
}

fn padded(content: Frame, least_width: F64) -> Frame {
  width = max(content.width + 2.0 * margin, least_width)
  height = content.height + 2.0 * margin
  Frame { x: content.x - (width - content.width) / 2.0, y: content.y - margin, width, height }
}

// Places a portion and all that was taken from it, and returns its card.
fn Planner.place(
  edit self,
  haul: Portion,
  portion: Portion,
  column: Int,
  source_fate: Fate,
) -> Card {
  entry = portion.entry
  if entry.kind.is_tally() { return @place_end(haul, entry, :entry(entry.id)) }
  fate = entry.fate_within(source_fate)
  if is_folded(portion, @folded) { return @place_folded(haul, portion, column, fate) }

  // A portion's card comes before its parts', which is the order that Tab goes through them in.
  position = @cards.size
  spare = if portion.parts.size <= 1 { (portion_height - end_height) / 2.0 } else { 0.0 }
  @y += spare
  var parts = List<Card>()
  for part in portion.parts { parts.push(@place(haul, part, column + 1, fate)) }
  if @findings.has(entry.id) { parts.push(@place_end(haul, entry, :leftover(entry.id))) }
  @y += spare

  middle = (parts[0].frame.left().y + parts[parts.size - 1].frame.left().y) / 2.0
  card = Card {
    subject: :entry(entry.id),
    entry,
    fate,
    frame: Frame {
      x: column_x(column),
      y: middle - portion_height / 2.0,
      width: portion_width,
      height: portion_height,
    },
    stands_for: parts.sum(part => part.stands_for),
    multiplier: own_multiplier(haul, entry.id),
    can_fold: not portion.parts.is_empty(),
  }

  @cards.insert(position, card)
  @ribbons.append(ribbons_from(card, parts, haul.entry.weight))
  card
}

// A folded portion has a row to itself, and still stands for all that it hides.
fn Planner.place_folded(
  edit self,
  haul: Portion,
  portion: Portion,
  column: Int,
  fate: Fate,
) -> Card {
  entries = portion.entries()
  card = Card {
    subject: :entry(portion.entry.id),
    entry: portion.entry,
    fate,
    frame: Frame { x: column_x(column), y: @y, width: portion_width, height: folded_height },
    stands_for: entries.filter_map(entry => @findings.get(entry.id)?.weight).sum(),
    multiplier: own_multiplier(haul, portion.entry.id),
    can_fold: true,
    hidden_entries: entries.size - 1,
  }

  @y += folded_height + row_gap
  @cards.push(card)
  card
}

fn own_multiplier(haul: Portion, id: Int) -> F64 {
  working.steps_to(haul, id).last()?.scaling?.factor() else 1.0
}

fn Planner.place_end(edit self, haul: Portion, entry: Entry, subject: Subject) -> Card {
  finding = copy (@findings.get(entry.id) else panic("every branch ends in a finding"))
  card = Card {
    subject,
    entry,
    fate: finding.record.fate,
    frame: Frame { x: @end_x, y: @y, width: end_width, height: end_height },
    stands_for: finding.weight,
    finding,
    multiplier: working.multiplier(working.steps_to(haul, entry.id)),
  }

  @y += end_height + row_gap
  @cards.push(card)
  card
}

// The ribbons leave their source side by side, in the order of the cards that they go to.
fn ribbons_from(source: Card, parts: [Card], haul_weight: Kg) -> List<Ribbon> {
  shares = parts.map(part => widest_ribbon * figures.ratio(part.stands_for, haul_weight))
  var y =
    source.frame.right().y - widest_ribbon * figures.ratio(source.stands_for, haul_weight) / 2.0
  var ribbons = List<Ribbon>()
  for at, part in parts {
    ribbons.push(Ribbon {
      subject: part.subject,
      fate: part.fate,
      start: Point { x: source.frame.right().x, y: y + shares[at] / 2.0 },
      end: part.frame.left(),
      thickness: max(shares[at], thinnest_ribbon),
    })

    y += shares[at]
  }

  ribbons
}

pub fn Frame.middle(self) -> Point { Point { x: @x + @width / 2.0, y: @y + @height / 2.0 } }

pub fn Frame.left(self) -> Point { Point { x: @x, y: @y + @height / 2.0 } }

pub fn Frame.right(self) -> Point { Point { x: @x + @width, y: @y + @height / 2.0 } }

// A ribbon bends within the first gap, and then runs straight along its own row.
pub fn Ribbon.outline(self) -> Text {
  (from, bend, turned) = (@start.x, @start.x + column_gap / 2.0, @start.x + column_gap)
  (top, bottom) = (@start.y - @thickness / 2.0, @start.y + @thickness / 2.0)
  (end_top, end_bottom) = (@end.y - @thickness / 2.0, @end.y + @thickness / 2.0)
  "M {from} {top} C {bend} {top} {bend} {end_top} {turned} {end_top} H {@end.x} V {end_bottom} "
    + "H {turned} C {bend} {end_bottom} {bend} {bottom} {from} {bottom} Z"
}
