// What the observer writes down about one thing that she weighed.
import json { Json }

// Weights are held to the milligram, so that rounding never reaches a figure that the page shows.
pub type Kg = Decimal(6)
pub const milligrams_in_a_hundredth = 10_000

// An estimated number of fish. It keeps its fractions until it's shown, since the roundings of
// pooled baskets would all lean the same way.
pub type Fish = Decimal(4)
pub const units_in_a_fish = 10_000

// The largest trawls land a few hundred tonnes at a time.
pub const max_weight: Kg = 1_000_000
pub const max_count = 1_000_000

// A deck scale reads to ten grams.
pub const least_weight: Kg = 0.01
pub type Weight = Kg where least_weight <= it <= max_weight
pub type Count = Int where 1 <= it <= max_count

// How something was taken from the portion that it came from.
pub type Kind =
  | sorted   // It was set apart and weighed whole, so it speaks only for itself.
  | sample   // It stands for whatever else is left in the portion.
  | species  // It's fish of one species in the portion, which may have other lots of the same.
  | counted  // It's animals that were pulled out and counted in full.

pub type Fate = kept | discarded | unrecorded

pub data Entry {
  id: Int,
  kind: Kind,
  name: Text,  // In a tally, this is the species.
  weight: Weight,
  count: Count? = none,
  fate: Fate = :unrecorded,
  is_weighed: Bool = true,  // If it wasn't, its weight is worked out from a mean weight.
}
  // Samples are pooled, so a fate on one of them would split a portion by the size of the baskets.
  where kind != :sample or fate == :unrecorded,
    kind != :counted or count is not none,
    is_weighed or kind == :counted

// A worked-out weight is never saved, so it can't be read back out of date.
pub data SavedEntry {
  id: Int,
  kind: Kind,
  name: Text,
  weight: Weight? = none,
  count: Count? = none,
  fate: Fate = :unrecorded,
}
  where kind != :sample or fate == :unrecorded,
    kind != :counted or count is not none,
    weight is not none or kind == :counted

pub SavedEntry is Json
pub Entry is Json

pub Entry is StandIn {
  fn stand_in(self) -> SavedEntry {
    weight: Weight? = if @is_weighed { @weight } else { none }
    SavedEntry { id: @id, kind: @kind, name: @name, weight, count: @count, fate: @fate }
  }

  fn from_stand_in(take value: SavedEntry) -> Entry? {
    SavedEntry { id, kind, name, weight, count, fate } = take value
    Entry {
      id,
      kind,
      name,
      weight: weight else least_weight,
      count,
      fate,
      is_weighed: weight is not none,
    }
  }
}

// The entry as a haul's notes hold it. There, unweighed animals have the least that they could
// weigh.
pub fn Entry.as_typed(self) -> Entry {
  Entry { ..self, weight: if @is_weighed { @weight } else { least_weight } }
}

// A tally names a species, and is the end of its branch.
pub fn Kind.is_tally(self) -> Bool { self is :species | :counted }

// Whether a mean weight would stand in for one of a tally's two figures.
pub fn Entry.lacks_a_figure(self) -> Bool {
  not @is_weighed or (@kind == :species and @count is none)
}

// An entry with no fate of its own shares that of the portion that it came from.
pub fn Entry.fate_within(self, source_fate: Fate) -> Fate {
  if @fate == :unrecorded { source_fate } else { @fate }
}
