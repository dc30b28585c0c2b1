import ./builders { animals, basket, fish, heap }
import ./changes { Change, haul_after }

// Each finding's species, weight and number.
fn figures(haul: Portion) -> List<(Text, Kg, Fish?)> {
  estimate(haul).map(it => (it.record.species else "?", it.weight, it.number))
}

test "a basket is scaled up to the haul" {
  haul = heap(1000, [basket(40, [fish("Cod", 30, 10), fish("Dab", 10, none)])])
  expect figures(haul) == [("Cod", 750, 250), ("Dab", 250, none)]
}

test "the multipliers of a sample and its subsample compound" {
  subsample = basket(6, [fish("Dab", 6, 50)])
  haul = heap(1000, [basket(40, [fish("Cod", 10, 2), subsample])])
  expect figures(haul) == [("Cod", 250, 50), ("Dab", 750, 6250)]
}

test "baskets are pooled, and one that wasn't sorted to species stays unidentified" {
  haul = heap(1000, [basket(30, [fish("Cod", 30, 10)]), basket(20)])
  expect figures(haul) == [("Cod", 600, 200), ("?", 400, none)]
}

test "animals counted in full come off the weight before the rest is scaled" {
  haul = heap(1000, [animals("Shark", 100, 1), basket(30, [fish("Cod", 30, 10)])])
  expect figures(haul) == [("Shark", 100, 1), ("Cod", 900, 300)]
}

test "an animal counted in full isn't multiplied, even if it came up in a subsample" {
  subsample = basket(20, [animals("Skate", 10, 1), fish("Dab", 10, 40)])
  haul = heap(1010, [basket(50, [subsample, fish("Cod", 20, 4)])])
  expect figures(haul) == [("Skate", 10, 1), ("Dab", 500, 2000), ("Cod", 500, 100)]
}

test "a basket that held only a counted animal identifies nothing else" {
  haul = heap(1000, [basket(40, [animals("Skate", 40, 1)])])
  expect figures(haul) == [("Skate", 40, 1), ("?", 960, none)]
}

test "a portion with no sample borrows nothing from the one beside it or the one above" {
  cod = basket(10, [fish("Cod", 10, 5)])
  haul = heap(1000, [heap(300), heap(200, [cod]), basket(25, [fish("Dab", 25, 100)])])
  expect figures(haul) == [("?", 300, none), ("Cod", 200, 100), ("Dab", 500, 2000)]
}

test "fish that were weighed outside any sample say nothing about the rest" {
  expect figures(heap(1000, [fish("Cod", 30, 10)])) == [("Cod", 30, 10), ("?", 970, none)]
}

test "a number keeps four decimals" {
  expect figures(heap(10, [basket(3, [fish("Cod", 3, 2)])])) == [("Cod", 10, 6.6667)]
  expect figures(heap(10, [basket(3, [fish("Cod", 3, 1)])])) == [("Cod", 10, 3.3333)]
}

test "the nearest recorded fate applies" {
  sample = basket(10, [fish("Cod", 6, 1), fish("Dab", 3, 1, fate: :discarded)])
  haul = heap(200, [heap(100, [sample], fate: :kept)])
  expect estimate(haul).map(it => it.record.fate) == [:kept, :discarded, :kept, :unrecorded]
}

test "the smallest sample of the largest haul doesn't overflow" {
  haul = heap(max_weight, [basket(0.01, [fish("Krill", 0.01, 1_000_000)])])
  expect figures(haul) == [("Krill", max_weight, 100_000_000_000_000)]
}

// The textbook method, in floats: work out each multiplier, and multiply down the path. It shares
// no arithmetic with the estimate.
fn plain_weights(portion: Portion, multiplier: F64) -> List<F64> {
  weight = plain(portion.entry.weight)
  if portion.entry.kind == :counted { return [weight] }
  if portion.entry.kind == :species { return [weight * multiplier] }

  var behind = portion.entry.weight, in_baskets: Kg = 0
  for part in portion.parts {
    if part.entry.kind == :sample {
      counted = part.entries().filter(it => it.kind == :counted).sum(it => it.weight)
      behind -= counted
      in_baskets += part.entry.weight - counted
    } else {
      behind -= part.entry.weight
    }
  }

  var weights = List<F64>()
  for part in portion.parts {
    is_raised = part.entry.kind == :sample and in_baskets > 0
    factor = if is_raised { plain(behind) / plain(in_baskets) } else { 1.0 }
    weights.append(plain_weights(part, multiplier * factor))
  }

  if in_baskets == 0 and behind > 0 { weights.push(plain(behind) * multiplier) }
  weights
}

fn plain(weight: Kg) -> F64 { F64(weight.units) / 1e6 }

test "any haul's estimate is within a tenth of a gram of the textbook's" (
  changes: List<Change>,
  seed: u32?,
) {
  haul = haul_after(changes, seed).root
  (findings, expected) = (estimate(haul), plain_weights(haul, 1.0))
  expect findings.size == expected.size
  for i, finding in findings { expect (plain(finding.weight) - expected[i]).abs() < 0.0001 }
}

// The estimates for the cod and the dab, which are beside the heap and its parts.
fn beside(heap_parts: List<Portion>, is_in_basket: Bool) -> List<(Text, Kg, Fish?)> {
  (cod, dab, sorted) = (fish("Cod", 11, 5), fish("Dab", 7, 3), heap(13, heap_parts))
  parts: List<Portion> = if is_in_basket {
    [basket(31, [cod, sorted, dab])]
  } else {
    [sorted, basket(18, [cod, dab])]
  }

  figures(heap(1000, parts)).filter(it => it.0 is "Cod" | "Dab")
}

test "sampling a sorted portion leaves its neighbors as they were, in a basket or out of one" {
  is_in_basket = each(false, true)
  expect beside([basket(3, [fish("Ling", 2, 1)])], is_in_basket) == beside([], is_in_basket)
}

test "an animal counted in full changes its portion's neighbors only if they share a basket" {
  skate = animals("Skate", 12, 1)
  expect beside([skate], false) == beside([], false)
  expect beside([skate], true) == [("Cod", 572, 260), ("Dab", 364, 156)]
}
