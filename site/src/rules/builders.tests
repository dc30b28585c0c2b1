// Short ways for tests to write a haul down.
import ./entry { Count, Entry, Fate, Weight }
import ./portion { Portion }

pub fn heap(weight: Weight, take parts: List<Portion> = [], fate: Fate = :unrecorded) -> Portion {
  Portion(Entry { id: 0, kind: :sorted, name: "Heap", weight, fate }, parts)
}

pub fn basket(weight: Weight, take parts: List<Portion> = []) -> Portion {
  Portion(Entry { id: 0, kind: :sample, name: "Basket", weight }, parts)
}

pub fn fish(name: Str, weight: Weight, count: Count?, fate: Fate = :unrecorded) -> Portion {
  Portion(Entry { id: 0, kind: :species, name, weight, count, fate })
}

pub fn animals(name: Str, weight: Weight, count: Count, fate: Fate = :unrecorded) -> Portion {
  Portion(Entry { id: 0, kind: :counted, name, weight, count, fate })
}
