import ./changes { Change, Pick, haul_after, id_at }
import ./estimate { estimate }
import ./examples

fn are_apart(a: Frame, b: Frame) -> Bool {
  a.x + a.width <= b.x or b.x + b.width <= a.x or a.y + a.height <= b.y or b.y + b.height <= a.y
}

fn is_inside(inner: Frame, outer: Frame) -> Bool {
  outer.x <= inner.x
    and inner.x + inner.width <= outer.x + outer.width
    and outer.y <= inner.y
    and inner.y + inner.height <= outer.y + outer.height
}

test "every entry has one card, which is in the frame and clear of the others" (
  changes: List<Change>,
  seed: u32?,
) {
  haul = haul_after(changes, seed).root
  layout = lay_out(haul, estimate(haul))
  expect layout.cards.filter(it => it.subject is :entry(_)).map(it => it.entry) == haul.entries()
  for at, card in layout.cards {
    expect is_inside(card.frame, layout.frame)
    expect layout.cards[..at].all(other => are_apart(card.frame, other.frame))
  }
}

test "folding hides just the entries that it says, and changes no other card's figures" (
  changes: List<Change>,
  seed: u32?,
  picks: List<Pick>,
) {
  haul = haul_after(changes, seed)
  (findings, folded) = (estimate(haul.root), Set.of(picks.map(pick => id_at(haul, pick))))
  (whole, layout) = (lay_out(haul.root, findings), lay_out(haul.root, findings, folded: folded))
  expect layout.cards.count(it => it.subject is :entry(_))
      + layout.cards.sum(it => it.hidden_entries)
    == haul.root.entries().size
  expect layout.ribbons.size == layout.cards.size - 1

  for at, card in layout.cards {
    expect (card.hidden_entries > 0) == (card.can_fold and folded.has(card.entry.id))
    expect whole.cards.any(it => it == Card { ..card, frame: it.frame, hidden_entries: 0 })
    expect is_inside(card.frame, layout.frame)
    expect layout.cards[..at].all(other => are_apart(card.frame, other.frame))
  }
}

test "a ribbon runs from its source to its card, and is as thick as its share" {
  haul = examples.sorted_trawl().root
  layout = lay_out(haul, estimate(haul))
  expect layout.ribbons.size == layout.cards.size - 1

  // Basket 1 stands for 36 × 80 of the 8,400 kg.
  (hold, basket) = (layout.cards[3], layout.cards[4])
  ribbon = layout.ribbons.first_where(it => it.subject == basket.subject) else panic("it has one")
  expect (hold.entry.name, basket.entry.name) == ("To the hold", "Basket 1")
  expect ribbon.start.x == hold.frame.right().x and ribbon.end == basket.frame.left()
  expect (ribbon.thickness - 44.0 * 2880.0 / 8400.0).abs() < 1e-9
}

test "every card and ribbon has the fate that the form and the totals go by" (
  changes: List<Change>,
  seed: u32?,
) {
  haul = haul_after(changes, seed)
  layout = lay_out(haul.root, estimate(haul.root))
  for card in layout.cards { expect card.fate == haul.fate_of(card.entry.id) }
  for ribbon in layout.ribbons {
    expect layout.cards.first_where(card => card.subject == ribbon.subject)?.fate == ribbon.fate
  }
}

test "the multipliers on the cards of a path give what each card stands for" (
  changes: List<Change>,
  seed: u32?,
) {
  haul = haul_after(changes, seed).root
  cards = lay_out(haul, estimate(haul)).cards
  for card in cards {
    path = haul.path_to(card.entry.id)
    var product = 1.0
    for sample in path.filter(it => it.entry.kind == :sample) {
      product *= cards.first_where(it => it.subject == :entry(sample.entry.id))?.multiplier
        else panic("every entry has a card")
    }

    if card.finding is some(finding) {
      expect card.stands_for == finding.weight
      expected = if card.entry.kind == :counted { 1.0 } else { product }
      expect (card.multiplier - expected).abs() <= expected * 1e-12
      expect is_close(card.stands_for, finding.record.weight, card.multiplier)
    } else {
      portion = path[path.size - 1]
      expect is_close(card.stands_for - portion.counted, portion.bulk(), product)
    }
  }
}

// Whether an estimate is a weight times a multiplier, to a tenth of a gram.
fn is_close(estimated: Kg, weight: Kg, multiplier: F64) -> Bool {
  (F64(estimated.units) - F64(weight.units) * multiplier).abs() < 100.0
}
