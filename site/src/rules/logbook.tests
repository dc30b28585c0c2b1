import ./entry { Entry }
import ./haul { max_steps }

test "a logbook with the deepest haul reads back" {
  var deepest = Haul("Tow", 1000), book = Logbook.of_examples()
  for id in 0..max_steps {
    deepest = deepest.adding(id, Entry { id, kind: :sample, name: "Basket", weight: 1 })
  }

  _ = book.add(deepest)
  expect json.try_decode<Logbook>(to_text(book)) == book
}

test "the last sheet stays, and a deleted sheet's id isn't used again" {
  var book = Logbook.of_examples()
  expect book.remove(copy book.sheet(2))
  expect not book.remove(copy book.sheet(1))
  expect book.add(Haul("Tow", 1000)) == 3
  expect book.sheets.map(it => it.id) == [1, 3]
}
