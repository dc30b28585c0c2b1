// Random work on deck, for tests that want hauls of every shape.
import random
import ./entry { Count, Entry, Fate, Kg, Kind, Weight }
import ./haul { Haul, max_steps }

pub type Pick = Int where 0 <= it < 1000
pub type Percent = Int where 1 <= it <= 110

// A weight is a percentage of what its source has left, so that most changes fit and some don't.
pub data Taking { kind: Kind, percent: Percent, name: Pick, count: Count?, fate: Fate }
pub type Change = add(Pick, Taking) | correct(Pick, Taking) | move(Pick, Pick) | remove(Pick)

// A change, with the ids and weights that it comes to in one haul.
pub type Request = add(Int, Entry) | correct(Entry) | move(Int, Int) | remove(Int)

// Generated picks are mostly small, so a prime spreads them over the whole of a long haul.
pub fn id_at(haul: Haul, pick: Pick) -> Int {
  entries = haul.root.entries()
  entries[pick * 7919 % entries.size].id
}

fn Taking.entry(self, id: Int, room: Kg) -> Entry {
  hundredths = room.units / 10_000 * @percent / 100
  Entry {
    id,
    kind: @kind,
    name: ["Cod", "Dab", "Ling"][@name % 3],
    weight: Kg.units(hundredths.clamp(1, 100_000_000) * 10_000),
    count: if @kind == :counted { @count else 1 } else { @count },
    fate: if @kind == :sample { :unrecorded } else { @fate },
  }
}

pub fn request_for(haul: Haul, change: Change) -> Request {
  match change {
    :add(pick, taking) => {
      source = haul.find(id_at(haul, pick)) else panic("it was picked from the haul")
      :add(source.entry.id, taking.entry(0, source.left()))
    }
    :correct(pick, taking) => {
      portion = haul.find(id_at(haul, pick)) else panic("it was picked from the haul")
      :correct(taking.entry(portion.entry.id, portion.entry.weight))
    }
    :move(pick, source) => :move(id_at(haul, pick), id_at(haul, source))
    :remove(pick) => :remove(id_at(haul, pick))
  }
}

pub fn changed_by(haul: Haul, request: Request) -> Haul {
  match request {
    :add(source_id, entry) => haul.adding(source_id, entry)
    :correct(entry) => haul.correcting(entry)
    :move(id, source_id) => haul.moving(id, source_id)
    :remove(id) => haul.removing(id)
  }
}

// Returns none if the request is refused.
pub fn carry_out(haul: Haul, request: Request) -> Haul? {
  changed_by(haul, request) catch _ { return none }
}

pub fn attempt(haul: Haul, change: Change) -> Haul? { carry_out(haul, request_for(haul, change)) }

// A short haul starts with a sample and a subsample, so that even a few changes reach a deep
// branch. With a seed, the changes are made to a long haul instead.
pub fn haul_after(changes: [Change], seed: u32?) -> Haul {
  sample = Taking { kind: :sample, percent: 37, name: 0, count: none, fate: :unrecorded }
  var haul = if seed is some(it) { long_haul(it) } else { Haul("Tow", 9_731.5) }
  for change in [Change.add(0, sample), :add(1, sample)] + changes {
    if attempt(haul, change) is some(changed) { haul = changed }
  }

  haul
}

// It has 60 to 90 entries, as a real haul does. One seed in four gives a path of the most steps.
pub fn long_haul(seed: u32) -> Haul {
  var rng = random.new(seed), haul = Haul("Long tow", 412_345.67), sources: List<Int> = [0]
  size = 60 + rng.below(31)
  while haul.next_id() < size {
    id = haul.next_id()
    is_deepening = seed % 4 == 0 and id <= max_steps
    source_id = if is_deepening { id - 1 } else { sources[rng.below(sources.size)] }
    var taking = random_taking(edit rng)
    if is_deepening or id == 1 {
      taking.kind = if rng.chance(0.5) { :sample } else { :sorted }
    }

    // The haul itself is never used up, so that there's always room for more.
    taking.percent = if source_id == 0 { 20 } else { max(taking.percent, 40) }
    if is_deepening { taking.percent = min(taking.percent, 90) }
    room = haul.find(source_id)?.left() else panic("nothing is removed")
    haul = carry_out(haul, :add(source_id, taking.entry(id, room))) else continue
    if not taking.kind.is_tally() { sources.push(id) }
  }

  haul
}

pub fn random_change(edit rng: random.Rng) -> Change {
  pick = rng.below(1000)
  match rng.below(10) {
    0..=3 => :add(pick, random_taking(edit rng))
    4..=5 => :correct(pick, random_taking(edit rng))
    6..=8 => :move(pick, rng.below(1000))
    else => :remove(pick)
  }
}

fn random_taking(edit rng: random.Rng) -> Taking {
  Taking {
    kind: Kind.all[rng.below(Kind.all.size)],
    percent: if rng.chance(0.1) { 100 } else { 1 + rng.below(110) },
    name: rng.below(3),
    count: if rng.chance(0.7) { 1 + rng.below(200) } else { none },
    fate: if rng.chance(0.5) { :unrecorded } else { Fate.all[rng.below(Fate.all.size)] },
  }
}

test "long hauls are as long and as deep as real ones can be" {
  hauls = List.filled_by(8, seed => long_haul(u32(seed)).root)
  expect hauls.all(haul => haul.entries().size >= 60)
  expect hauls.map(haul => haul.depth()).max() == max_steps
}

test "picks reach every entry of a long haul" {
  long = long_haul(1)
  size = long.root.entries().size
  expect Set.of(List.filled_by(size, pick => id_at(long, pick))).size == size
}
