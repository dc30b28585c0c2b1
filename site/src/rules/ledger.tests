// A haul as a plain list of lines, to check its changes against. It shares no code with the tree:
// it makes each change blindly, and then looks at whether the list still makes sense.
import json
import random
import ./changes { Change, Request, changed_by, haul_after, long_haul, random_change, request_for }
import ./entry { Entry, Fate, Kg, Kind, Weight }
import ./estimate { estimate }
import ./haul { Haul, Refusal }
import ./portion { Portion }
import ./raising { Recording, record }

data Line { source_id: Int?, entry: Entry }

fn lines_of(portion: Portion, source_id: Int?) -> List<Line> {
  [Line { source_id, entry: portion.entry }]
    + portion.parts.flat_map(part => lines_of(part, portion.entry.id))
}

// The lines that can be reached from a source, each before those that were taken from it.
fn reached(lines: [Line], source_id: Int?, steps_left: Int) -> List<Line> {
  if steps_left < 0 { return [] }
  lines
    .filter(line => line.source_id == source_id)
    .flat_map(line => [line] + reached(lines, line.entry.id, steps_left - 1))
}

fn source_of(lines: [Line], line: Line) -> Line? {
  lines.first_where(it => it.entry.id == line.source_id)
}

fn fate_of(lines: [Line], line: Line) -> Fate {
  if line.entry.fate != :unrecorded { return line.entry.fate }
  source_of(lines, line).map(source => fate_of(lines, source)) else :unrecorded
}

fn are_pooled(a: Line?, b: Line?) -> Bool {
  a?.entry.kind == :sample and b?.entry.kind == :sample and a?.source_id == b?.source_id
}

// The total weight and number that a line's mean weight comes from.
fn mean_of(lines: [Line], line: Line) -> (Kg, Int)? {
  alike = lines.filter(
    it => it.entry.name == line.entry.name
      and it.entry.kind == line.entry.kind
      and it.entry.is_weighed
      and it.entry.count is not none
      and fate_of(lines, it) == fate_of(lines, line)
  )
  own = alike.filter(it => it.source_id == line.source_id)
  pooled = alike.filter(it => are_pooled(source_of(lines, it), source_of(lines, line)))
  givers = if own.is_empty() { pooled } else { own }
  if givers.is_empty() { return none }
  (givers.sum(it => it.entry.weight), givers.sum(it => it.entry.count else 0))
}

// The number of fish that a tally had on deck, whether they were counted or have a mean weight.
pub fn plain_number(haul: Haul, id: Int) -> F64? {
  lines = lines_of(haul.root, none)
  line = try lines.first_where(it => it.entry.id == id and it.entry.kind is :species | :counted)
  if line.entry.count is some(count) { return F64(count) }
  (weight, count) = try mean_of(lines, line)
  F64(line.entry.weight.units) / (F64(weight.units) / F64(count))
}

// A line's weight in milligrams. It's none if that wasn't typed and there's no mean weight.
fn milligrams_of(lines: [Line], line: Line) -> i128? {
  if line.entry.is_weighed { return i128(line.entry.weight.units) }
  (weight, count) = try mean_of(lines, line)
  milligrams = i128(weight.units) * (try line.entry.count) / count
  max(10_000, (milligrams + 5000) / 10_000 * 10_000)
}

fn taken_from(lines: [Line], id: Int) -> i128? {
  var taken: i128 = 0
  for line in lines.filter(it => it.source_id == id) { taken += try milligrams_of(lines, line) }
  taken
}

// Fills in the weights that weren't typed, or returns none if the lines make no sense.
fn completed(lines: [Line]) -> List<Line>? {
  if reached(lines, none, 16).size != lines.size { return none }
  if not lines.any(line => line.source_id is none and line.entry.kind == :sorted) { return none }
  for line in lines {
    room = if line.entry.kind is :species | :counted { 0 } else { line.entry.weight.units }
    if (try taken_from(lines, line.entry.id)) > room { return none }
  }

  reached(lines, none, 16).map(line => {
    weight = Kg.units(Int(milligrams_of(lines, line) else panic("its source was added up")))
    Line { ..line, entry: Entry { ..line.entry, weight } }
  })
}

// Returns none if the request is about an entry that isn't there.
fn lines_after(before: [Line], request: Request) -> List<Line>? {
  var lines = before.map(line => line)
  match request {
    :add(source_id, entry) => {
      id = (try lines.map(line => line.entry.id).max()) + 1
      lines.push(Line { source_id, entry: Entry { ..entry, id } })
    }
    :correct(entry) => {
      at = try lines.find_where(line => line.entry.id == entry.id)
      lines[at].entry = entry
    }
    :move(id, source_id) => {
      at = try lines.find_where(line => line.entry.id == id)
      if lines[at].source_id != source_id {
        moved = lines.remove(at)
        lines.push(Line { ..moved, source_id })
      }
    }
    :remove(id) => {
      at = try lines.find_where(line => line.entry.id == id)
      _ = lines.remove(at)
      lines = reached(lines, none, 16)
    }
  }

  lines
}

// Makes the request of the haul and of its lines, and expects the same outcome.
fn check(edit haul: Haul, request: Request) {
  lines = lines_after(lines_of(haul.root, none), request) else []
  haul = changed_by(haul, request) catch refusal {
    expect completed(lines) is none
    return check_reason(lines, refusal)
  }

  expect lines_of(haul.root, none) == completed(lines)
}

// The weights and the animals that a refusal names are those that the change would have left.
fn check_reason(lines: [Line], refusal: Refusal) {
  if reached(lines, none, 16).size != lines.size { return }
  stranded = lines.filter(line => milligrams_of(lines, line) is none).map(line => line.entry.id)
  match refusal {
    :no_mean(animals) => expect not animals.is_empty() and animals.all(it => stranded.has(it.id))
    :too_heavy(source, taken, _) => expect taken_from(lines, source.id) == taken
    :misfit(:outweighed(source, parts)) =>
      expect taken_from(lines, source.id) == i128(parts.sum(part => part.entry.weight).units)
    else => {}
  }
}

test "each change does just what it would to a plain list, and is refused only if that would be" (
  changes: List<Change>,
) {
  var haul = haul_after([], none)
  for change in changes { check(edit haul, request_for(haul, change)) }
}

test "so does a day's work on a long haul" {
  seed = each(0..8)
  var haul = long_haul(u32(seed)), rng = random.new(seed)
  for _ in 0..100 { check(edit haul, request_for(haul, random_change(edit rng))) }
}

// The tallies are of one species and the portions are small, so that most entries are alike and
// many changes only just fit.
fn crowded_request(edit rng: random.Rng, haul: Haul) -> Request {
  entries = haul.root.entries()
  portions = entries.filter(it => not it.kind.is_tally())
  (picked, source) = (entries[rng.below(entries.size)], portions[rng.below(portions.size)])
  action = rng.below(10)
  kinds = [Kind.sorted, :sample, :sample, :species, :species, :counted, :counted, :counted]
  kind = if action is 5..=6 and rng.chance(0.8) { picked.kind } else { kinds[rng.below(8)] }
  entry = Entry {
    id: picked.id,
    kind,
    name: "Cod",
    weight: Kg.units(10_000 * (1 + rng.below(if kind.is_tally() { 400 } else { 2000 }))),
    count: if kind == :counted or rng.chance(0.5) { 1 + rng.below(6) } else { none },
    fate: if kind == :sample or rng.chance(0.7) { :unrecorded } else { Fate.all[rng.below(2)] },
    is_weighed: kind != :counted or rng.chance(0.5),
  }

  match action {
    0..=4 => :add(source.id, entry)
    5..=6 => :correct(entry)
    7..=8 => :move(picked.id, source.id)
    else => :remove(picked.id)
  }
}

test "so does a day's work with mean weights, whose figures are all as the list has them" {
  seed = each(0..24)
  var haul = Haul("Tow", 60, fate: :kept), rng = random.new(seed), worked_out = 0
  for _ in 0..250 {
    check(edit haul, crowded_request(edit rng, haul))
    lines = lines_of(haul.root, none)
    for finding in estimate(haul.root).filter(it => it.record.species is not none) {
      line = lines.first_where(it => it.entry.id == finding.record.id) else panic("it's an entry")
      is_typed = line.entry.is_weighed and line.entry.count is not none
      expect finding.mean.map(it => (it.weight, it.count))
        == if is_typed { none } else { mean_of(lines, line) }
      if finding.mean is not none { worked_out += 1 }
    }
  }

  expect worked_out > 0 and json.try_decode<Haul>(json.encode_deep(haul)) == haul
}

test "a request about an entry that has gone is refused" {
  var haul = long_haul(0)
  gone = haul.next_id()
  entry = Entry { id: gone, kind: :sorted, name: "Heap", weight: 1 }
  requests = [
    Request.add(gone, entry),
    :correct(entry),
    :move(gone, 0),
    :move(1, gone),
    :remove(gone),
  ]
  for request in requests { check(edit haul, request) }
  expect haul == long_haul(0)
}

// The lines with a tally's sample raised to the sum of its parts, if they were all weighed and
// that's at most 2% more.
fn with_raise(lines: [Line], id: Int) -> List<Line>? {
  line = try lines.first_where(it => it.entry.id == id and it.entry.kind is :species | :counted)
  sample = (try source_of(lines, line)).entry
  if lines.any(it => it.source_id == sample.id and not it.entry.is_weighed) { return none }
  taken = try taken_from(lines, sample.id)
  most = sample.weight.units + sample.weight.units / 50
  if sample.kind != :sample or taken <= sample.weight.units or taken > most { return none }
  raised = Entry { ..sample, weight: Kg.units(Int(taken)) }
  lines.map(it => if it.entry == sample { Line { ..it, entry: raised } } else { it })
}

type Outcome = as_typed | raised | refused | refused_with_its_raise

// As `check`, but an entry is added or corrected as the form does it.
fn check_from_form(edit haul: Haul, request: Request) -> Outcome? {
  (recording, id) = match request {
    :add(source_id, entry) => (Recording.add(source_id, entry), haul.next_id())
    :correct(entry) => (Recording.correct(entry), entry.id)
    else => {
      check(edit haul, request)
      return none
    }
  }

  typed = lines_after(lines_of(haul.root, none), request) else []
  lines = with_raise(typed, id) else typed
  recorded = record(haul, recording) catch refused {
    expect completed(lines) is none
    check_reason(lines, refused.reason)
    return if lines == typed { :refused } else { :refused_with_its_raise }
  }

  haul = recorded.haul
  expect lines_of(haul.root, none) == completed(lines)
  expect recorded.raise?.sample == typed.first_where(it => not lines.has(it))?.entry
  expect recorded.raise?.weight == lines.first_where(it => not typed.has(it))?.entry.weight
  if lines == typed { :as_typed } else { :raised }
}

// The same request, with a weight that overfills its source by up to 3%.
fn brimming(edit rng: random.Rng, haul: Haul, request: Request) -> Request? {
  (entry, source, freed) = match request {
    :add(source_id, added) => (added, try haul.find(source_id), Kg.units(0))
    :correct(it) => (it, try haul.source_of(it.id), try haul.find(it.id)?.entry.weight)
    else => return none
  }

  excess = Kg.units(10_000 * rng.below(2 + source.entry.weight.units / 10_000 * 3 / 100))
  heavy = Entry { ..entry, weight: try Weight.of(source.left() + freed + excess) }
  if request is :add(source_id, _) { :add(source_id, heavy) } else { :correct(heavy) }
}

test "the form raises a sample just when the list would, and to the same weight" {
  set_time_limit(120s)
  var outcomes = Set<Outcome>()
  for seed in 0..40 {
    var haul = Haul("Tow", 60, fate: :kept), rng = random.new(seed)
    for _ in 0..200 {
      var request = crowded_request(edit rng, haul)
      if rng.chance(0.4) and brimming(edit rng, haul, request) is some(heavy) { request = heavy }
      if check_from_form(edit haul, request) is some(outcome) { _ = outcomes.add(outcome) }
    }
  }

  expect outcomes == Set.of(Outcome.all)
}
