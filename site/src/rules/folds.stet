// Which portions of the diagram stay folded when the haul changes.
import ./portion { Portion }

// A portion unfolds when something is added or rewired anywhere inside it, so that no new work is
// hidden. It also does once it has nothing left to hide.
pub fn still_folded(folded: Set<Int>, before: Portion, after: Portion) -> Set<Int> {
  var kept = Set<Int>()
  for id in folded {
    was = before.find(id) else continue
    now = after.find(id) else continue
    known = Set.of(wires_in(was))
    if not now.parts.is_empty() and wires_in(now).all(wire => known.has(wire)) { kept.add(id) }
  }

  kept
}

// The id of each entry inside a portion, after that of its source.
fn wires_in(portion: Portion) -> List<(Int, Int)> {
  portion.parts.flat_map(part => [(portion.entry.id, part.entry.id)] + wires_in(part))
}
