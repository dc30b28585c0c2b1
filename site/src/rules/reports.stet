// The files that a haul is written to, and read from.
import csv
import json
import ./draft
import ./entry { Entry, Fate }
import ./estimate { estimate }
import ./figures
import ./haul { Haul }
import ./notes { Notes }
import ./totals { by_species }
import ./working

const byte_order_mark = "\u{feff}"  // Excel needs this to read accents.

// A haul with a larger id is numbered afresh as it's opened, so that it never runs out of them.
const largest_kept_id = 1_000_000_000

// A row for each species and fate.
pub fn totals_csv(haul: Haul) -> Text {
  var sheet = csv.Writer.for_people(',', [:words, :words, :words])
  sheet.write_row([
    "Haul",
    "Species",
    "Fate",
    "Estimated kg",
    "Estimated number",
    "Kg not in that number",
    "Uses a mean weight",
  ])
  for total in by_species(estimate(haul.root)) {
    for (fate, amount) in [
      (Fate.kept, total.kept),
      (Fate.discarded, total.discarded),
      (Fate.unrecorded, total.unrecorded),
    ] {
      if amount.weight == 0 { continue }
      sheet.write_row([
        haul.name(),
        total.species else "Unidentified",
        fate.name,
        plain(figures.recorded(amount.weight)),
        if amount.number == 0 { "" } else { plain(figures.whole_fish(amount.number)) },
        plain(figures.recorded(amount.uncounted)),
        if amount.has_worked_out_number or amount.has_worked_out_weight { "yes" } else { "no" },
      ])
    }
  }

  byte_order_mark + sheet.take_text()
}

// A row for each path, with its arithmetic.
pub fn paths_csv(haul: Haul) -> Text {
  var sheet = csv.Writer.for_people(',', [:words, :words, :words, :words])
  sheet.write_row([
    "Path", "Species", "Fate", "Basis", "Kg on deck", "Number on deck", "Multiplier",
    "Estimated kg", "Estimated number", "Mean kg",
  ])
  for finding in estimate(haul.root) {
    record = finding.record
    steps = working.steps_to(haul.root, record.id)
    sheet.write_row([
      working.route(steps),
      record.species else "Unidentified",
      record.fate.name,
      record.basis.name,
      if finding.is_weight_worked_out() { "" } else { plain(figures.recorded(record.weight)) },
      record.count.map(count => "{count}") else "",
      working.multiplier(steps).to_fixed(6),
      plain(figures.recorded(finding.weight)),
      finding.number.map(number => plain(figures.part_fish(number))) else "",
      finding.mean?.rounded().text() else "",
    ])
  }

  byte_order_mark + sheet.take_text()
}

fn plain(figure: Str) -> Text { figure.replace(",", "") }

pub fn write_haul(haul: Haul) -> Text {
  json.encode_deep(haul) catch _ { panic("a haul's depth is limited") }
}

// Returns none unless the text is a haul that keeps every rule.
pub fn read_haul(text: Str) -> Haul? {
  var typed = try json.try_decode<Notes>(text)
  entries = typed.root.entries()
  if not entries.all(could_be_typed) { return none }

  // The page itself once wrote files with names that look alike, so these are joined and not
  // refused.
  tallies = entries.filter(entry => entry.kind.is_tally())
  names = draft.respelled(tallies.map(entry => entry.name)) catch _ { return none }
  for at, entry in tallies {
    if entry.name == names[at] { continue }
    typed = typed.correcting(Entry { ..entry, name: names[at] }) catch _ {
      panic("a new name always fits")
    }
  }

  if entries.any(entry => entry.id > largest_kept_id) { typed = typed.renumbered() }

  // Which entries are alike is only known once their names are joined.
  Haul.of(typed) catch _ { return none }
}

// A weight with more decimals than the page shows would make its arithmetic look wrong.
fn could_be_typed(entry: Entry) -> Bool {
  0 <= entry.id < Int.max_value()
    and not entry.name.is_blank()
    and entry.weight.round(2, :down) == entry.weight
}
