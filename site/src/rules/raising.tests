import ./builders { basket_tow, entry_of, on_scale, skate_tow, unweighed }
import ./entry { Kind }
import ./refusals { explain_recording }
import ./figures

// The sample that's raised and its weight afterwards, or else the reason for the refusal.
fn outcome(haul: Haul, recording: Recording) -> Text {
  recorded = record(haul, recording) catch refused { return explain_recording(refused, -1) }
  raise = recorded.raise else return "no raise"
  sample = recorded.haul.find(raise.sample.id) else panic("it was just raised")
  expect sample.entry == raise.raised() and sample.left() == 0
  "{sample.entry.name} to {figures.recorded(sample.entry.weight)}"
}

fn excess(haul: Haul, recording: Recording) -> Text? {
  (before, _) = outcome(haul, recording).cut_text(" kg too much.")
  Text(try before.strip_prefix("That's "))
}

test "a sample gives by 2% of its own weight, unrounded" {
  kind = each(Kind.species, :counted)
  expect outcome(basket_tow(), :add(1, entry_of(kind, 10))) == "no raise"
  expect outcome(basket_tow(), :add(1, entry_of(kind, 10.01))) == "Basket 1 to 30.01"
  expect outcome(basket_tow(), :add(1, entry_of(kind, 10.6))) == "Basket 1 to 30.6"
  expect excess(basket_tow(), :add(1, entry_of(kind, 10.61))) == "0.61"

  // 2% of this is 0.5998 kg.
  lighter = basket_tow().correcting(Entry { id: 1, kind: :sample, name: "Tote", weight: 29.99 })
  expect outcome(lighter, :correct(entry_of(kind, 30.58, id: 2))) == "Tote to 30.58"
  expect excess(lighter, :correct(entry_of(kind, 30.59, id: 2))) == "0.6"
}

test "small raises add up, and don't fall again" {
  var haul = basket_tow()
  for _ in 0..3 {
    weight = haul.find(1)?.entry.weight else panic("it has a basket")
    haul = record(haul, :correct(entry_of(:species, weight + 0.6, id: 2))).haul
  }

  expect haul.removing(2).find(1)?.entry.weight == 31.8
}

test "only a tally raises a sample, and a correction goes by the kind that it ends with" {
  kind = each(Kind.sorted, :sample)
  expect excess(basket_tow(), :add(1, entry_of(kind, 10.1))) == "0.1"
  expect excess(basket_tow(), :correct(entry_of(kind, 30.1, id: 2))) == "0.1"

  haul = basket_tow().adding(1, entry_of(kind, 10))
  expect excess(haul, :correct(entry_of(kind, 10.1, id: 3))) == "0.1"
  expect outcome(haul, :correct(entry_of(:species, 10.1, id: 3))) == "Basket 1 to 30.1"
}

test "neither the haul nor a sorted portion is raised, even inside a sample" {
  haul = basket_tow().adding(1, entry_of(:sorted, 10))
  expect excess(haul, :add(0, entry_of(:species, 9000.1))) == "0.1"
  expect excess(haul, :add(3, entry_of(:species, 10.1))) == "0.1"
}

test "a raise has to fit in the sample's source, which isn't raised in its turn" {
  haul = basket_tow().adding(1, Entry { id: 3, kind: :sample, name: "Small fish", weight: 9.95 })
  expect outcome(haul, :add(3, entry_of(:species, 10))) == "Small fish to 10"
  expect outcome(haul, :add(3, entry_of(:species, 10.03)))
    == "That's 0.03 kg too much. Basket 1 weighs 30 kg, and 30.03 kg would be taken from it. "
      + "So Small fish can't be raised to 10.03 kg."
}

test "no sample is raised past the largest weight" {
  haul = Haul("Tow", 1_000_000)
    .adding(0, entry_of(:sample, 1_000_000))
    .adding(1, entry_of(:species, 1_000_000))
  expect excess(haul, :add(1, entry_of(:species, 0.01))) == "0.01"
}

test "a sample isn't raised to a sum that has a worked-out weight in it" {
  haul = basket_tow().adding(1, on_scale("Skate", 3.4, 1))
  expect outcome(haul, :add(1, unweighed("Skate", 2)))
    == "That's 0.2 kg too much. Basket 1 weighs 30 kg, and 30.2 kg would be taken from it. "
      + "That includes the weight that's worked out for 2 Skate."

  two = haul.adding(1, unweighed("Skate", 1))
  expect excess(two, :correct(on_scale("Skate", 5.3, 1, id: 3))) == "0.6"
  expect excess(two, :add(1, entry_of(:species, 3.3))) == "0.1"

  // Here the typed weights alone are too much.
  expect excess(two, :correct(on_scale("Skate", 10.2, 51, id: 3))) == "0.4"

  // This change leaves every weight typed.
  expect outcome(two, :correct(on_scale("Skate", 6.7, 1, id: 4))) == "Basket 1 to 30.1"
}

test "unweighed animals in a pooled sample, or further down, don't stop a raise" {
  expect outcome(skate_tow().removing(6), :correct(on_scale("Skate", 4.1, 1, id: 5)))
    == "Basket 1 to 30.1"

  haul = basket_tow()
    .adding(1, entry_of(:sorted, 10))
    .adding(3, on_scale("Skate", 3, 1))
    .adding(3, unweighed("Skate", 2))
  expect outcome(haul, :add(1, entry_of(:species, 0.1))) == "Basket 1 to 30.1"
}

test "a mean weight doesn't raise a pooled sample, whether or not its own could be raised" {
  haul = each(skate_tow(), skate_tow().removing(4))
  expect outcome(haul, :correct(on_scale("Skate", 4.1, 1, id: 5)))
    .starts_with("That's 0.2 kg too much. Basket 2 weighs 30 kg")
}
