// A haul as a plain list of lines, to check its changes against. It shares no code with the tree:
// it makes each change blindly, and then looks at whether the list still makes sense.
import random
import ./changes { Change, Request, carry_out, haul_after, long_haul, random_change, request_for }
import ./entry { Entry, Fate, Kg }
import ./haul { Haul }
import ./portion { Portion }

data Line { source_id: Int?, entry: Entry }

fn lines_of(portion: Portion, source_id: Int?) -> List<Line> {
  [Line { source_id, entry: portion.entry }]
    + portion.parts.flat_map(part => lines_of(part, portion.entry.id))
}

// The lines that can be reached from a source, each before those that were taken from it.
fn reached(lines: [Line], source_id: Int?, steps_left: Int) -> List<Line> {
  if steps_left < 0 { return [] }
  lines
    .filter(line => line.source_id == source_id)
    .flat_map(line => [line] + reached(lines, line.entry.id, steps_left - 1))
}

fn source_of(lines: [Line], line: Line) -> Line? {
  lines.first_where(it => it.entry.id == line.source_id)
}

fn fate_of(lines: [Line], line: Line) -> Fate {
  if line.entry.fate != :unrecorded { return line.entry.fate }
  source_of(lines, line).map(source => fate_of(lines, source)) else :unrecorded
}

fn are_pooled(a: Line?, b: Line?) -> Bool {
  a?.entry.kind == :sample and b?.entry.kind == :sample and a?.source_id == b?.source_id
}

// The total weight and number that a line's mean weight comes from.
fn mean_of(lines: [Line], line: Line) -> (Kg, Int)? {
  alike = lines.filter(
    it => it.entry.name == line.entry.name
      and it.entry.kind == line.entry.kind
      and it.entry.count is not none
      and fate_of(lines, it) == fate_of(lines, line)
  )
  own = alike.filter(it => it.source_id == line.source_id)
  pooled = alike.filter(it => are_pooled(source_of(lines, it), source_of(lines, line)))
  givers = if own.is_empty() { pooled } else { own }
  if givers.is_empty() { return none }
  (givers.sum(it => it.entry.weight), givers.sum(it => it.entry.count else 0))
}

// The number of fish that a tally had on deck, whether they were counted or have a mean weight.
pub fn plain_number(haul: Haul, id: Int) -> F64? {
  lines = lines_of(haul.root, none)
  line = try lines.first_where(it => it.entry.id == id and it.entry.kind is :species | :counted)
  if line.entry.count is some(count) { return F64(count) }
  (weight, count) = try mean_of(lines, line)
  F64(line.entry.weight.units) / (F64(weight.units) / F64(count))
}

fn makes_sense(lines: [Line]) -> Bool {
  reached(lines, none, 16).size == lines.size
    and lines.any(line => line.source_id is none and line.entry.kind == :sorted)
    and lines.all(line => {
      taken = lines.filter(it => it.source_id == line.entry.id).sum(it => it.entry.weight)
      taken <= if line.entry.kind is :species | :counted { 0 } else { line.entry.weight }
    })
}

// Returns none if the request should be refused.
fn lines_after(before: [Line], request: Request) -> List<Line>? {
  var lines = before.map(line => line)
  match request {
    :add(source_id, entry) => {
      id = (try lines.map(line => line.entry.id).max()) + 1
      lines.push(Line { source_id, entry: Entry { ..entry, id } })
    }
    :correct(entry) => {
      at = try lines.find_where(line => line.entry.id == entry.id)
      lines[at].entry = entry
    }
    :move(id, source_id) => {
      at = try lines.find_where(line => line.entry.id == id)
      if lines[at].source_id != source_id {
        moved = lines.remove(at)
        lines.push(Line { ..moved, source_id })
      }
    }
    :remove(id) => {
      at = try lines.find_where(line => line.entry.id == id)
      _ = lines.remove(at)
      lines = reached(lines, none, 16)
    }
  }

  if makes_sense(lines) { reached(lines, none, 16) } else { none }
}

// Makes the request of the haul and of its lines, and expects the same outcome.
fn check(edit haul: Haul, request: Request) {
  expected = lines_after(lines_of(haul.root, none), request)
  changed = carry_out(haul, request)
  expect changed.map(it => lines_of(it.root, none)) == expected
  if changed is some(it) { haul = it }
}

test "each change does just what it would to a plain list, and is refused only if that would be" (
  changes: List<Change>,
) {
  var haul = haul_after([], none)
  for change in changes { check(edit haul, request_for(haul, change)) }
}

test "so does a day's work on a long haul" {
  seed = each(0..8)
  var haul = long_haul(u32(seed)), rng = random.new(seed)
  for _ in 0..100 { check(edit haul, request_for(haul, random_change(edit rng))) }
}

test "a request about an entry that has gone is refused" {
  var haul = long_haul(0)
  gone = haul.next_id()
  entry = Entry { id: gone, kind: :sorted, name: "Heap", weight: 1 }
  requests = [
    Request.add(gone, entry),
    :correct(entry),
    :move(gone, 0),
    :move(1, gone),
    :remove(gone),
  ]
  for request in requests { check(edit haul, request) }
  expect haul == long_haul(0)
}
