import ./builders { entry_of }
import ./changes { Change, Pick, attempt, haul_after, id_at }

// The haul (0) has two heaps (1 and 2). The first has a basket (3), which has some dab (4).
fn small_haul() -> Haul {
  Haul("Tow", 1000)
    .adding(0, entry_of(:sorted, 600))
    .adding(0, entry_of(:sorted, 30))
    .adding(1, entry_of(:sample, 40))
    .adding(3, entry_of(:species, 25))
}

fn ids(haul: Haul) -> List<Int> { haul.root.entries().map(entry => entry.id) }

test "an entry is added under its source" {
  expect ids(small_haul()) == [0, 1, 3, 4, 2]
  expect small_haul().source_of(4)?.entry.id == 3
  expect small_haul().source_of(haul_id) is none
}

test "a sample can't be added to a portion that it outweighs" {
  expect small_haul().adding(2, entry_of(:sample, 30.01)) fails Refusal.misfit(:outweighed(_, _))
}

test "a correction has to fit both the source and the parts" {
  haul = small_haul()
  expect haul.correcting(entry_of(:sample, 600, id: 3)).find(3)?.left() == 575
  expect haul.correcting(entry_of(:sample, 601, id: 3)) fails Refusal.misfit(:outweighed(_, _))
  expect haul.correcting(entry_of(:sample, 24, id: 3)) fails Refusal.misfit(:outweighed(_, _))
  expect haul.correcting(entry_of(:species, 40, id: 3)) fails Refusal.misfit(:tally_with_parts(_))
}

test "removing a portion removes what was taken from it" {
  expect ids(small_haul().removing(1)) == [0, 2]
  expect small_haul().removing(haul_id) fails Refusal.is_the_haul
  expect small_haul().removing(9) fails Refusal.missing
}

test "a portion is moved with its parts, but not into itself or where it doesn't fit" {
  haul = small_haul()
  expect ids(haul.moving(3, 0)) == [0, 1, 2, 3, 4]
  expect haul.moving(1, 0) == haul
  expect haul.moving(1, 3) fails Refusal.into_itself
  expect haul.moving(1, 1) fails Refusal.into_itself
  expect haul.moving(3, 2) fails Refusal.misfit(:outweighed(_, _))
  expect haul.moving(2, 4) fails Refusal.misfit(:tally_with_parts(_))
}

test "the deepest haul reads back, and goes no deeper" {
  var haul = Haul("Tow", 1000)
  for id in 0..max_steps { haul = haul.adding(id, entry_of(:sample, 1)) }
  expect json.try_decode<Haul>(json.encode_deep(haul)) == haul
  expect haul.adding(max_steps, entry_of(:sample, 1)) fails Refusal.too_deep
}

test "a saved haul that has an id twice isn't read" {
  saved = json.encode_deep(small_haul())
  expect json.try_decode<Haul>(saved.replace(`"id":4`, `"id":2`)) is none
}

test "rewiring never loses, repeats or alters an entry" (
  changes: List<Change>,
  seed: u32?,
  from: Pick,
  to: Pick,
) {
  haul = haul_after(changes, seed)
  moved = attempt(haul, :move(from, to)) else return
  expect moved.root.entries().sorted_by(it => it.id) == haul.root.entries().sorted_by(it => it.id)
  expect moved.source_of(id_at(haul, from))?.entry.id == id_at(haul, to)
}

test "any haul reads back as it was saved" (changes: List<Change>, seed: u32?) {
  haul = haul_after(changes, seed)
  expect json.try_decode<Haul>(json.encode_deep(haul)) == haul
}
