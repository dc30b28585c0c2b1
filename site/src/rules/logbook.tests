import ./entry { Entry, Weight }
import ./haul { max_steps }

test "a logbook with the deepest haul reads back" {
  var deepest = Haul("Tow", 1000), book = Logbook.of_examples()
  for id in 0..max_steps {
    deepest = deepest.adding(id, Entry { id, kind: :sample, name: "Basket", weight: 1 })
  }

  _ = book.add(deepest)
  expect json.try_decode<Logbook>(to_text(book)) == book
}

test "the last sheet stays, and a deleted sheet's id isn't used again" {
  var book = Logbook.of_examples()
  expect book.remove(copy book.sheet(2))
  expect not book.remove(copy book.sheet(1))
  expect book.add(Haul("Tow", 1000)) == 3
  expect book.sheets.map(it => it.id) == [1, 3]
}

test "a logbook from before there were mean weights reads, and is written as it was" {
  text = `{"sheets":[{"id":4,"haul":{"root":{"entry":{"id":0,"kind":"sorted","name":"Tow",`
    + `"weight":90.000000,"fate":"kept"},"parts":[{"entry":{"id":1,"kind":"counted","name":"Ling",`
    + `"weight":6.500000,"count":2,"fate":"unrecorded"},"parts":[]}]}}}],"next_id":5}`
  ling = Entry { id: 1, kind: :counted, name: "Ling", weight: 6.5, count: 2 }
  expect read(text)?.sheets == [Sheet { id: 4, haul: Haul("Tow", 90, fate: :kept).adding(0, ling) }]
  expect read(text).map(to_text) == text
}

type Place = Int where 0 <= it < 3
type Step = add | correct(Place) | remove(Place)
type Steps = List<Step> where it.size <= 4

// Each haul that's added or corrected gets `weight`, so it tells which tab did that.
fn after(steps: [Step], base: Logbook, weight: Weight) -> Logbook {
  var book = base
  for step in steps {
    match step {
      :add => _ = book.add(Haul("New {book.next_id}", weight))
      :correct(at) => if book.sheets.get(at) is some(found) {
        sheet = copy found
        _ = book.put(sheet, Haul(sheet.haul.name(), weight))
      }
      :remove(at) => if book.sheets.get(at) is some(sheet) { _ = book.remove(copy sheet) }
    }
  }

  book
}

fn hauls_of(book: Logbook) -> List<Haul> { book.sheets.map(it => it.haul) }

test "a merge takes each haul from the tab that changed it, and names those that both did" (
  my_steps: Steps,
  their_steps: Steps,
) {
  base = after([:add, :add, :remove(0), :remove(0)], Logbook.of_examples(), 1)
  (mine, theirs) = (after(my_steps, base, 2), after(their_steps, base, 3))
  var hauls = List<Haul>(), lost = List<Text>()
  for was in base.sheets {
    [my, their] = [mine, theirs].map(book => book.sheets.first_where(it => it.id == was.id)) else {
      panic("there are two")
    }

    if (if their == was { my } else { their }) is some(sheet) { hauls.push(sheet.haul) }
    if my != was and their != was and my != their { lost.push(was.haul.name()) }
  }

  for book in [theirs, mine] {
    hauls += book.sheets.filter(it => it.id >= base.next_id).map(it => it.haul)
  }

  if hauls.is_empty() {
    hauls = hauls_of(theirs)
    lost += hauls.map(it => Text(it.name())).filter(name => not lost.has(name))
  }

  merged = merge(base, mine, theirs)
  expect hauls_of(merged.book) == hauls and merged.lost.sorted() == lost.sorted()
  expect read(to_text(merged.book)) == merged.book
  for sheet in mine.sheets.filter(it => it.id >= base.next_id) {
    expect merged.new_ids.get(sheet.id).map(id => merged.book.sheet(id).haul) == sheet.haul
  }
}

test "if two tabs have deleted every haul between them, the saved one stays and is named" {
  base = Logbook.of_examples()
  theirs = after([:remove(0)], base, 1)
  merged = merge(base, after([:remove(1)], base, 1), theirs)
  expect merged.book == theirs and merged.lost == ["Bering Sea tow"]
}
