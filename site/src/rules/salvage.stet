// What can still be read of a saved logbook that's damaged.
import json
import ./haul { Haul }
import ./logbook { Logbook, Sheet }

// If the text is no longer JSON, more hauls may have gone from it than the `lost` that were seen.
pub data Salvage { book: Logbook?, lost: Int, is_count_sure: Bool }

// What could be read of one sheet.
data Scrap { id: Int?, haul: Haul? }

// A haul is taken whole or not at all, and is held to the same rules as in a sound logbook.
pub fn salvage(text: Str) -> Salvage {
  listed = listed_scraps(text)
  scraps = listed else scattered_scraps(text)
  hauls = scraps.filter_map(it => it.haul)

  // The ids are kept if they can be, since a tab remembers its open haul by one.
  ids = scraps.filter(it => it.haul is not none).filter_map(it => it.id)
  keeps_ids = Set.of(ids).size == hauls.size and not ids.has(Int.max_value())
  sheets = List.filled_by(hauls.size, at => Sheet {
    id: if keeps_ids { ids[at] } else { at + 1 },
    haul: hauls[at],
  })

  Salvage {
    book: Logbook.of_sheets(sheets),
    lost: scraps.size - hauls.size,
    is_count_sure: listed is not none,
  }
}

// Returns none unless the text is JSON that has a list of sheets.
fn listed_scraps(text: Str) -> List<Scrap>? {
  doc = json.parse(text) catch _ { return none }
  var scraps = List<Scrap>()
  for sheet in try doc.at("sheets").as_list() {
    scraps.push(Scrap { id: sheet.at("id").as_int(), haul: whole_haul(sheet.at("haul").json()) })
  }

  scraps
}

// This goes by how the page writes a sheet. A name can't pass for one, since its quotes are
// escaped.
fn scattered_scraps(text: Str) -> List<Scrap> {
  pieces = text.split_text(`,"haul":`)
  List.filled_by(pieces.size - 1, at => Scrap {
    id: pieces[at].cut_last(':').1?.to_int(),
    haul: leading_haul(pieces[at + 1]),
  })
}

const end_of_haul = "]}}"

// A name may look like the end of a haul, so each end is tried.
fn leading_haul(text: Str) -> Haul? {
  parts = text.split_text(end_of_haul)
  for count in 1..parts.size {
    haul = whole_haul(parts[..count].join(end_of_haul) + end_of_haul)
    if haul is not none { return haul }
  }

  none
}

fn whole_haul(text: Str) -> Haul? {
  json.decode_strict<Haul>(text) catch _ { return none }
}
