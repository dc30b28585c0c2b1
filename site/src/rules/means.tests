import ./builders { animals, basket, fish, heap }
import ./estimate { estimate }

// The mean weight of each species that wasn't counted, as its total weight and number.
fn means_in(haul: Portion) -> List<(Kg, Int)?> {
  estimate(haul)
    .filter(it => it.record.species is not none and it.record.count is none)
    .map(it => it.mean.map(mean => (mean.weight, mean.count)))
}

fn uncounted(fate: Fate = :unrecorded) -> Portion { fish("Cod", 6, none, fate: fate) }

test "a mean weight is the total weight over the total number, and not a mean of means" {
  haul = heap(100, [fish("Cod", 1, 4), uncounted(), fish("Cod", 8, 2), uncounted()])
  expect means_in(haul) == [(9, 6), (9, 6)]
  expect estimate(haul).map(it => it.number) == [4, 4, 2, 4, none]
}

test "it doesn't come from another species, another fate or animals counted in full" {
  others = [fish("Dab", 1, 4), fish("Cod", 2, 5, fate: :discarded), animals("Cod", 3, 1)]
  expect means_in(heap(100, others + [uncounted()], fate: :kept)) == [none]
}

test "a fate is the same whether it's the entry's own or its source's" {
  parts = [fish("Cod", 1, 4), fish("Cod", 2, 5, fate: :kept), uncounted(), uncounted(fate: :kept)]
  expect means_in(heap(100, [basket(20, parts)], fate: :kept)) == [(3, 9), (3, 9)]
  expect means_in(heap(100, [basket(20, parts)])) == [(1, 4), (2, 5)]
}

test "a sample goes by its own fish first, and then by all of the samples pooled with it" {
  baskets = [
    basket(20, [fish("Cod", 1, 4), uncounted()]),
    basket(20, [uncounted()]),
    basket(20, [fish("Cod", 2, 5)]),
  ]
  expect means_in(heap(100, baskets)) == [(1, 4), (3, 9)]
}

test "nothing comes from a source, a subsample, a sorted portion or another pool" {
  cod = fish("Cod", 1, 4)
  for parts in [
    [cod, basket(20, [uncounted()])],
    [uncounted(), basket(20, [cod])],
    [heap(20, [cod]), basket(20, [uncounted()])],
    [heap(20, [uncounted()]), basket(20, [cod])],
    [heap(20, [uncounted()]), heap(20, [cod])],
    [basket(20, [uncounted()]), basket(20, [basket(5, [cod])])],
    [basket(20, [basket(10, [uncounted()])]), basket(20, [basket(5, [cod]), cod])],
    [basket(20, [uncounted(), heap(5, [cod])]), heap(20, [basket(5, [cod])])],
  ] {
    expect means_in(heap(100, parts)) == [none]
  }
}

test "a worked-out number is scaled before it's rounded" {
  haul = heap(3_000, [basket(4, [fish("Cod", 3, 1), fish("Cod", 1, none)])])
  expect estimate(haul).map(it => it.number) == [750, 250]
}

test "the smallest mean weight in the largest haul doesn't overflow" {
  haul = heap(1_000_000, [fish("Krill", 0.01, 1_000_000), fish("Krill", 999_999.99, none)])
  expect estimate(haul)[1].number == 99_999_999_000_000
}
