// An entry as it's typed into a form, and how that's read.
import ./entry { Count, Entry, Fate, Kg, Kind, Weight, least_weight, max_count, max_weight }
import ./figures
import ./names

pub data Draft {
  kind: Kind,
  name: Text = "",
  weight: Text = "",
  count: Text = "",
  fate: Fate = :unrecorded,
}

pub type Field = name | weight | count
pub data Problem { field: Field, message: Text }

pub fn Draft.of(entry: Entry) -> Draft {
  Draft {
    kind: entry.kind,
    name: entry.name,
    weight: if entry.is_weighed { figures.recorded(entry.weight) } else { "" },
    count: entry.count?.with_commas() else "",
    fate: entry.fate,
  }
}

// A portion that isn't named gets `usual_name`, and a species that's among `known_species` takes
// the spelling that it has there.
pub fn Draft.read(self, id: Int, usual_name: Str, known_species: [Text]) -> Entry fails Problem {
  name = if @kind.is_tally() {
    read_species(@name, known_species)
  } else if names.looks_blank(@name) {
    usual_name
  } else {
    names.tidied(@name)
  }

  is_weighed = @kind != :counted or not @weight.is_blank()
  weight: Weight = if is_weighed { read_weight(@weight) } else { least_weight }

  // The form hides the fields that don't apply, so what was left in them mustn't count.
  count = if @kind.is_tally() { read_count(@count, @kind) } else { none }
  Entry {
    id,
    kind: @kind,
    name,
    weight,
    count,
    fate: if @kind == :sample { :unrecorded } else { @fate },
    is_weighed,
  }
}

fn read_species(typed: Str, known_species: [Text]) -> Text {
  names.spelling_of(typed, known_species) catch reason {
    message = match reason {
      :blank => "Name the species."
      :unidentified => "There's no need to enter these. Whatever has no species stays unidentified."
    }

    fail Problem { field: :name, message }
  }
}

fn read_weight(typed: Str) -> Weight {
  weight = parse_kg(typed.trim()) else fail Problem {
    field: :weight,
    message: "Give the weight in kilograms, with at most two decimals, such as 36.5.",
  }

  Weight.of(weight) else fail Problem {
    field: :weight,
    message: "A weight has to be from 0.01 to {figures.recorded(max_weight)} kg.",
  }
}

fn read_count(typed: Str, kind: Kind) -> Count? {
  if typed.is_blank() and kind != :counted { return none }
  count = Count.of(parse_whole(typed.trim()) else 0) else fail Problem {
    field: :count,
    message: "Give the number of animals, from 1 to {max_count.with_commas()}.",
  }

  count
}

// A weight has at most two decimals, so "1,250" can only be in the thousands, and the comma of
// "12,5" can only be a decimal mark.
fn parse_kg(text: Str) -> Kg? {
  if parse_whole(text) is some(whole) { return Kg.read("{whole}") }
  (before, after) = text.cut_last(if text.has('.') { '.' } else { ',' })
  decimals = try after
  if decimals.size > 2 or not decimals.bytes.all(it => it.is_digit()) { return none }
  whole = if before.is_empty() { 0 } else { try parse_whole(before) }
  Kg.read("{whole}.{decimals.pad_end(2, '0')}")
}

// Reads digits, which may have commas between the thousands.
fn parse_whole(text: Str) -> Int? {
  number = try text.replace(",", "").parse_digits(10)
  if text.has(',') and text != number.with_commas() { none } else { number }
}
