// A haul's totals and paths, as CSV.
import csv
import ./entry { Fate }
import ./estimate { estimate }
import ./figures
import ./haul { Haul }
import ./totals { by_species }
import ./working

const byte_order_mark = "\u{feff}"  // Excel needs this to read accents.

// A row for each species and fate.
pub fn totals_csv(haul: Haul) -> Text {
  var sheet = csv.Writer.for_people(',', [:words, :words, :words])
  sheet.write_row([
    "Haul",
    "Species",
    "Fate",
    "Estimated kg",
    "Estimated number",
    "Kg not in that number",
    "Uses a mean weight",
  ])
  for total in by_species(estimate(haul.root)) {
    for (fate, amount) in [
      (Fate.kept, total.kept),
      (Fate.discarded, total.discarded),
      (Fate.unrecorded, total.unrecorded),
    ] {
      if amount.weight == 0 { continue }
      sheet.write_row([
        haul.name(),
        total.species else "Unidentified",
        fate.name,
        plain(figures.recorded(amount.weight)),
        if amount.number == 0 { "" } else { plain(figures.whole_fish(amount.number)) },
        plain(figures.recorded(amount.uncounted)),
        if amount.has_worked_out_number or amount.has_worked_out_weight { "yes" } else { "no" },
      ])
    }
  }

  byte_order_mark + sheet.take_text()
}

// A row for each path, with its arithmetic.
pub fn paths_csv(haul: Haul) -> Text {
  var sheet = csv.Writer.for_people(',', [:words, :words, :words, :words])
  sheet.write_row([
    "Path", "Species", "Fate", "Basis", "Kg on deck", "Number on deck", "Multiplier",
    "Estimated kg", "Estimated number", "Mean kg",
  ])
  for finding in estimate(haul.root) {
    record = finding.record
    steps = working.steps_to(haul.root, record.id)
    sheet.write_row([
      working.route(steps),
      record.species else "Unidentified",
      record.fate.name,
      record.basis.name,
      if finding.is_weight_worked_out() { "" } else { plain(figures.recorded(record.weight)) },
      record.count.map(count => "{count}") else "",
      working.multiplier(steps).to_fixed(6),
      plain(figures.recorded(finding.weight)),
      finding.number.map(number => plain(figures.part_fish(number))) else "",
      finding.mean?.rounded().text() else "",
    ])
  }

  byte_order_mark + sheet.take_text()
}

fn plain(figure: Str) -> Text { figure.replace(",", "") }
