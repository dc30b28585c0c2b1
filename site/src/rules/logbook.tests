import ./entry { Entry }
import ./haul { max_steps }

test "a logbook with the deepest haul reads back" {
  var deepest = Haul("Tow", 1000), book = Logbook.of_examples()
  for id in 0..max_steps {
    deepest = deepest.adding(id, Entry { id, kind: :sample, name: "Basket", weight: 1 })
  }

  _ = book.add(deepest)
  expect json.try_decode<Logbook>(to_text(book)) == book
}

test "the last sheet stays, and a deleted sheet's id isn't used again" {
  var book = Logbook.of_examples()
  expect book.remove(copy book.sheet(2))
  expect not book.remove(copy book.sheet(1))
  expect book.add(Haul("Tow", 1000)) == 3
  expect book.sheets.map(it => it.id) == [1, 3]
}

test "a logbook from before there were mean weights reads, and is written as it was" {
  text = `{"sheets":[{"id":4,"haul":{"root":{"entry":{"id":0,"kind":"sorted","name":"Tow",`
    + `"weight":90.000000,"fate":"kept"},"parts":[{"entry":{"id":1,"kind":"counted","name":"Ling",`
    + `"weight":6.500000,"count":2,"fate":"unrecorded"},"parts":[]}]}}}],"next_id":5}`
  ling = Entry { id: 1, kind: :counted, name: "Ling", weight: 6.5, count: 2 }
  expect read(text)?.sheets == [Sheet { id: 4, haul: Haul("Tow", 90, fate: :kept).adding(0, ling) }]
  expect read(text).map(to_text) == text
}
