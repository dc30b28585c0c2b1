// The file in which a haul is taken to another device.
import json
import ./entry { Entry }
import ./haul { Haul }
import ./names
import ./notes { Notes }

// A larger file isn't read at all. A haul of a thousand entries takes a tenth of this.
pub const most_bytes = 1_000_000

// A haul with a larger id is numbered afresh as it's opened, so that it never runs out of them.
const largest_kept_id = 1_000_000_000

pub fn write(haul: Haul) -> Text {
  json.encode_deep(haul) catch _ { panic("a haul's depth is limited") }
}

// Returns none unless the text is a haul that keeps every rule.
pub fn read(text: Str) -> Haul? {
  var typed = try json.try_decode<Notes>(text)
  entries = typed.root.entries()
  if not entries.all(could_be_typed) { return none }

  // The page itself once wrote files with names that look alike, so these are joined and not
  // refused.
  tallies = entries.filter(entry => entry.kind.is_tally())
  spellings = names.respelled(tallies.map(entry => entry.name)) catch _ { return none }
  for at, entry in tallies {
    if entry.name == spellings[at] { continue }
    typed = typed.correcting(Entry { ..entry, name: spellings[at] }) catch _ {
      panic("a new name always fits")
    }
  }

  if entries.any(entry => entry.id > largest_kept_id) { typed = typed.renumbered() }

  // Which entries are alike is only known once their names are joined.
  Haul.of(typed) catch _ { return none }
}

// A weight with more decimals than the page shows would make its arithmetic look wrong.
fn could_be_typed(entry: Entry) -> Bool {
  0 <= entry.id < Int.max_value()
    and not entry.name.is_blank()
    and entry.weight.round(2, :down) == entry.weight
}
