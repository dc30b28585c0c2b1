// Short ways for tests to write a haul down.
import ./entry { Count, Entry, Fate, Kind, Weight, least_weight }
import ./haul { Haul }
import ./portion { Portion }

// An entry of any kind, for a test that minds only its kind and its weight.
pub fn entry_of(kind: Kind, weight: Weight, id: Int = 0) -> Entry {
  Entry { id, kind, name: "Dab", weight, count: 1 }
}

pub fn heap(weight: Weight, take parts: List<Portion> = [], fate: Fate = :unrecorded) -> Portion {
  Portion(Entry { id: 0, kind: :sorted, name: "Heap", weight, fate }, parts)
}

pub fn basket(weight: Weight, take parts: List<Portion> = []) -> Portion {
  Portion(Entry { id: 0, kind: :sample, name: "Basket", weight }, parts)
}

pub fn fish(name: Str, weight: Weight, count: Count?, fate: Fate = :unrecorded) -> Portion {
  Portion(Entry { id: 0, kind: :species, name, weight, count, fate })
}

pub fn animals(name: Str, weight: Weight, count: Count, fate: Fate = :unrecorded) -> Portion {
  Portion(Entry { id: 0, kind: :counted, name, weight, count, fate })
}

// Cod turns up here under each fate, both scaled and weighed whole, and both counted and not. No
// two of its figures are alike, so one that's shown in another's place will be noticed.
pub fn mixed_tow() -> Haul {
  Haul("Mixed tow", 2000)
    .adding(0, Entry { id: 1, kind: :sorted, name: "Hold", weight: 610, fate: :kept })
    .adding(1, Entry { id: 2, kind: :counted, name: "Halibut", weight: 10, count: 1 })
    .adding(1, Entry { id: 3, kind: :sample, name: "Basket", weight: 30 })
    .adding(3, Entry { id: 4, kind: :species, name: "Cod", weight: 18, count: 6 })
    .adding(3, Entry { id: 5, kind: :species, name: "Cod", weight: 9, fate: :discarded })
    .adding(0, Entry { id: 6, kind: :sorted, name: "Chute", weight: 200, fate: :discarded })
    .adding(6, Entry { id: 7, kind: :species, name: "Cod", weight: 7, count: 2 })
    .adding(0, Entry { id: 8, kind: :species, name: "Cod", weight: 25 })
}

// Each basket holds one cod, which stands for 1.4 of them.
pub fn ten_baskets() -> Haul {
  var haul = Haul("Small tow", 140, fate: :kept)
  for _ in 0..10 {
    id = haul.next_id()
    haul = haul
      .adding(0, Entry { id, kind: :sample, name: "Basket", weight: 10 })
      .adding(id, Entry { id: id + 1, kind: :species, name: "Cod", weight: 10, count: 1 })
  }

  haul
}

// Most of its pollock weren't counted.
pub fn pollock_tow() -> Haul {
  pollock = Entry { id: 0, kind: :species, name: "Walleye pollock", weight: 20 }
  Haul("Tow", 42_000, fate: :kept)
    .adding(0, Entry { id: 1, kind: :sample, name: "Basket", weight: 40 })
    .adding(1, pollock)
    .adding(1, Entry { ..pollock, weight: 10, count: 12 })
    .adding(1, Entry {
      ..pollock,
      name: "Arrowtooth flounder",
      weight: 10,
      count: 9,
      fate: :discarded,
    })
}

// The first basket's cod were partly counted, the second's wholly, and the third's not at all.
pub fn cod_tow() -> Haul {
  var haul = Haul("Tow", 9000, fate: :kept)
  for id in 1..=3 {
    haul = haul.adding(0, Entry { id, kind: :sample, name: "Basket {id}", weight: 30 })
  }

  cod = Entry { id: 0, kind: :species, name: "Cod", weight: 30 }
  haul
    .adding(1, Entry { ..cod, weight: 10, count: 5 })
    .adding(1, Entry { ..cod, weight: 20 })
    .adding(2, Entry { ..cod, count: 35 })
    .adding(3, cod)
}

pub fn on_scale(name: Str, weight: Weight, count: Count, id: Int = 0) -> Entry {
  Entry { id, kind: :counted, name, weight, count }
}

pub fn unweighed(name: Str, count: Count, id: Int = 0) -> Entry {
  Entry { id, kind: :counted, name, weight: least_weight, count, is_weighed: false }
}

// Three halibut (3) were weighed, and ten (4) weren't.
pub fn halibut_tow() -> Haul {
  Haul("Tow", 10_000, fate: :kept)
    .adding(0, Entry { id: 1, kind: :sample, name: "Basket", weight: 50 })
    .adding(1, Entry { id: 2, kind: :species, name: "Cod", weight: 50, count: 25 })
    .adding(0, on_scale("Halibut", 64, 3))
    .adding(0, unweighed("Halibut", 10))
}

// The skate in the first basket (2) was weighed, and the two in the second (3) weren't.
pub fn skate_tow() -> Haul {
  Haul("Tow", 1000, fate: :kept)
    .adding(0, Entry { id: 1, kind: :sorted, name: "Bin", weight: 100 })
    .adding(0, Entry { id: 2, kind: :sample, name: "Basket 1", weight: 30 })
    .adding(0, Entry { id: 3, kind: :sample, name: "Basket 2", weight: 30 })
    .adding(2, Entry { id: 4, kind: :species, name: "Cod", weight: 26 })
    .adding(2, on_scale("Skate", 4, 1))
    .adding(3, Entry { id: 6, kind: :species, name: "Cod", weight: 22 })
    .adding(3, unweighed("Skate", 2))
}

// Its basket (1) has 10 kg left beside the cod (2).
pub fn basket_tow() -> Haul {
  Haul("Tow", 9030, fate: :kept)
    .adding(0, Entry { id: 1, kind: :sample, name: "Basket 1", weight: 30 })
    .adding(1, Entry { id: 2, kind: :species, name: "Cod", weight: 20, count: 10 })
}
