// Random work on deck, for tests that want hauls of every shape.
import ./entry { Count, Entry, Fate, Kg, Kind, Weight }
import ./haul { Haul }

pub type Pick = Int where 0 <= it < 12
pub type Percent = Int where 1 <= it <= 110

// A weight is a percentage of what its source has left, so that most changes fit and some don't.
pub data Taking { kind: Kind, percent: Percent, name: Pick, count: Count?, fate: Fate }
pub type Change = add(Pick, Taking) | correct(Pick, Taking) | move(Pick, Pick) | remove(Pick)

pub fn id_at(haul: Haul, pick: Pick) -> Int {
  entries = haul.root.entries()
  entries[pick % entries.size].id
}

fn Taking.entry(self, id: Int, room: Kg) -> Entry {
  hundredths = room.units / 10_000 * @percent / 100
  Entry {
    id,
    kind: @kind,
    name: ["Cod", "Dab", "Ling"][@name % 3],
    weight: Kg.units(hundredths.clamp(1, 100_000_000) * 10_000),
    count: if @kind == :counted { @count else 1 } else { @count },
    fate: if @kind == :sample { :unrecorded } else { @fate },
  }
}

// Returns none if the change is refused.
pub fn attempt(haul: Haul, change: Change) -> Haul? {
  {
    match change {
      :add(pick, taking) => {
        source = try haul.find(id_at(haul, pick))
        haul.adding(source.entry.id, taking.entry(0, source.left()))
      }
      :correct(pick, taking) => {
        entry = (try haul.find(id_at(haul, pick))).entry
        haul.correcting(taking.entry(entry.id, entry.weight))
      }
      :move(pick, source) => haul.moving(id_at(haul, pick), id_at(haul, source))
      :remove(pick) => haul.removing(id_at(haul, pick))
    }
  } catch _ {
    return none
  }
}

// The haul starts with a sample and a subsample, so that even a few changes reach a deep branch.
pub fn haul_after(changes: [Change]) -> Haul {
  sample = Taking { kind: :sample, percent: 37, name: 0, count: none, fate: :unrecorded }
  var haul = Haul("Tow", 9_731.5)
  for change in [Change.add(0, sample), :add(1, sample)] + changes {
    if attempt(haul, change) is some(changed) { haul = changed }
  }

  haul
}
