import ./builders { halibut_tow, on_scale, skate_tow, unweighed }
import ./changes { Request, changed_by }
import ./entry { Count, Weight }
import ./haul { Haul }
import ./refusals { explain }

fn weight_at(haul: Haul, id: Int) -> Kg? { haul.find(id)?.entry.weight }

fn why_not(haul: Haul, request: Request) -> Text {
  _ = changed_by(haul, request) catch refusal { return explain(refusal, -1) }
  "It wasn't refused."
}

fn worked_out(weight: Weight, weighed_count: Count, count: Count) -> Kg? {
  haul = Haul("Tow", 1000).adding(0, on_scale("Ling", weight, weighed_count))
  weight_at(haul.adding(0, unweighed("Ling", count)), 2)
}

test worked_out {
  64, 3, 10     => 213.33
  64, 3, 11     => 234.67
  0.05, 2, 1    => 0.03
  0.09, 2, 1    => 0.05
  0.01, 1000, 1 => 0.01
}

test "a worked-out weight follows the entries that it comes from, and gives no mean itself" {
  haul = halibut_tow().adding(0, unweighed("Halibut", 1))
  expect [weight_at(haul, 4), weight_at(haul, 5)] == [213.33, 21.33]
  more = haul.adding(0, on_scale("Halibut", 36, 1))
  expect [weight_at(more, 4), weight_at(more, 5)] == [250, 25]
  expect weight_at(more.removing(3), 4) == 360
}

test "a change is judged by the weights that it ends with" {
  full = halibut_tow().correcting(Entry { id: 0, kind: :sorted, name: "Tow", weight: 327.33 })
  expect weight_at(full.adding(0, on_scale("Halibut", 6, 4)), 4) == 100
  expect weight_at(full.correcting(on_scale("Halibut", 100, 50, id: 3)), 4) == 20

  // The weighed skate leaves the pool for a moment, as it goes from one basket to the other.
  moved = skate_tow().removing(6).moving(5, 3)
  expect weight_at(moved, 7) == 8
}

test "the excess includes the worked-out weights, even if the typed ones alone are too much" {
  expect why_not(halibut_tow(), :correct(on_scale("Halibut", 9990, 3, id: 3)))
    == "That's 33,340 kg too much. Tow weighs 10,000 kg, and 43,340 kg would be taken from it. "
      + "That includes the weight that's worked out for 10 Halibut."

  basket = Entry { id: 3, kind: :sample, name: "Basket 2", weight: 20 }
  expect why_not(skate_tow(), :correct(basket)).starts_with("That's 10 kg too much.")
  expect why_not(skate_tow(), :move(2, 3)).starts_with("That would leave 2 Skate with no weight")
}

test "the heaviest weights that can be worked out don't overflow" {
  var haul = Haul("Tow", 1_000_000).adding(0, on_scale("Krill", 0.01, 1_000_000))
  for _ in 0..20 { haul = haul.adding(0, unweighed("Krill", 1_000_000)) }
  expect why_not(haul, :correct(on_scale("Krill", 1_000_000, 1, id: 1)))
    .starts_with("That's 20,000,000,000,000 kg too much.")
}

test "a refusal names all of the animals that would lose their mean weight" {
  haul = skate_tow()
    .removing(4)
    .adding(2, on_scale("Ray", 1, 1))
    .adding(0, Entry { id: 9, kind: :sample, name: "Basket 3", weight: 30 })
    .adding(9, unweighed("Ray", 5))
    .adding(9, unweighed("Skate", 1))
  expect why_not(haul, :remove(2)).starts_with("That would leave 3 Skate and 5 Ray with no weight")
}

test "a fate that's changed further up can part entries that were alike" {
  haul = halibut_tow().correcting(Entry { ..on_scale("Halibut", 64, 3, id: 3), fate: :kept })
  tow = Entry { id: 0, kind: :sorted, name: "Tow", weight: 10_000, fate: :discarded }
  expect haul.correcting(tow) fails Refusal.no_mean([_])
}
