import ./builders { entry_of, heap }

test "samples may use up a portion, but not outweigh it" {
  basket = Portion(entry_of(:sample, 30))
  expect heap(60, [basket, basket]).left() == 0
  expect heap(59.99, [basket, basket]) fails Misfit.outweighed(_, _)
  expect heap(29.99, [basket]) fails Misfit.outweighed(_, _)
}

test "nothing is taken from a tally" {
  expect Portion(entry_of(:species, 30), [heap(1)]) fails Misfit.tally_with_parts(_)
}

test "counted animals are left out of the bulk, however far down they are" {
  shark = Portion(entry_of(:counted, 40))
  expect heap(1000, [shark, heap(500, [shark])]).bulk() == 920
}

test "a saved portion that's outweighed by its parts isn't read" {
  saved = json.encode_deep(heap(60, [heap(45)]))
  expect json.try_decode<Portion>(saved) == heap(60, [heap(45)])
  expect json.try_decode<Portion>(saved.replace("45", "61")) is none
}
