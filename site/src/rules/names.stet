// The names that the form suggests, and the one spelling that a species has in a haul.
import text_search
import unicode
import ./entry { Fate, Kind }
import ./haul { Haul }

const most_suggestions = 6

const common_species: List<Text> = [
  "Anglerfish",
  "Arrowtooth flounder",
  "Atlantic halibut",
  "Blue shark",
  "Blue whiting",
  "Chinook salmon",
  "Cod",
  "Dab",
  "Flapper skate",
  "Grey gurnard",
  "Haddock",
  "Hake",
  "Herring",
  "Horse mackerel",
  "Jellyfish",
  "Lemon sole",
  "Ling",
  "Mackerel",
  "Megrim",
  "Norway lobster",
  "Norway pout",
  "Pacific cod",
  "Pacific halibut",
  "Plaice",
  "Porbeagle shark",
  "Redfish",
  "Rock sole",
  "Sablefish",
  "Saithe",
  "Salmon shark",
  "Sole",
  "Sprat",
  "Spurdog",
  "Squid",
  "Thornback ray",
  "Turbot",
  "Walleye pollock",
  "Whiting",
]

// The haul's own species come first. The entry with `except_id` is left out, so that its spelling
// can be corrected.
pub fn known_species(haul: Haul, except_id: Int?) -> List<Text> {
  tallies = haul.root.entries().filter(it => it.kind.is_tally() and it.id != except_id)
  var known = List<Text>()
  for name in tallies.map(it => it.name) + common_species {
    if not known.has(name) { known.push(name) }
  }

  known
}

// The known species that have what's been typed in them, with those that begin with it first.
pub fn suggestions(known: [Text], typed: Str) -> List<Text> {
  var matches = known.filter(name => name != typed and text_search.contains(name, typed))
  matches.sort_by(name => not text_search.fold(name).starts_with(text_search.fold(typed)))
  matches.truncate(most_suggestions)
  matches
}

// The name for a portion that's left without one, which nothing else in the haul has.
pub fn usual_name(haul: Haul, source_id: Int, kind: Kind, fate: Fate) -> Text {
  taken = haul.root.entries().map(it => it.name)
  is_in_sample = haul.root.path_to(source_id).any(it => it.entry.kind == :sample)
  stem = match (kind, fate) {
    (:sample, _) => if is_in_sample { "Subsample" } else { "Basket" }
    (_, :kept) => "Kept"
    (_, :discarded) => "Discards"
    else => "Portion"
  }

  if kind != :sample and not taken.has(stem) { stem } else { numbered(stem, taken) }
}

// Such as "Basket 3", with the first number that isn't taken.
pub fn numbered(stem: Str, taken: [Text]) -> Text {
  var number = 1
  while taken.has("{stem} {number}") { number += 1 }
  "{stem} {number}"
}

// Why a name can't be that of a species.
pub type NotASpecies = blank | unidentified

// A species that's already known keeps its spelling, so that "cod" and "Cod" make one total.
pub fn spelling_of(species: Str, known: [Text]) -> Text fails NotASpecies {
  key = key_of(species)
  if key.is_empty() { fail NotASpecies.blank }
  if key == key_of("Unidentified") { fail NotASpecies.unidentified }
  known.first_where(name => key_of(name) == key) else tidied(species)
}

// These species as they'd be recorded in one haul, where each keeps its first spelling.
pub fn respelled(species: [Text]) -> List<Text> fails NotASpecies {
  var spellings = Map<Text, Text>(), names = List<Text>()
  for name in species {
    names.push(spellings.get_or_insert(key_of(name), spelling_of(name, [])))
  }

  names
}

// The name with one plain space between its words, and none around them.
pub fn tidied(name: Str) -> Text {
  unicode.split_where(name, char => char.is_space()).filter(word => not word.is_empty()).join(" ")
}

pub fn looks_blank(name: Str) -> Bool { key_of(name).is_empty() }

// Two names have one key if they differ only in case, in spacing or in what can't be seen.
fn key_of(name: Str) -> Text {
  var visible = ""
  for char in name.chars {
    if not unicode.is_default_ignorable(char) { visible.push_char(char) }
  }

  unicode.name_key(tidied(visible))
}
