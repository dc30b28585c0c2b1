// A deck scale wanders, so a sample's weight gives a little when its species come to more.
import ./entry { Entry, Kg, Weight }
import ./haul { Haul, Refusal }

pub const max_raise_percent = 2

// What the form does to a haul.
pub type Recording = add(source_id: Int, entry: Entry) | correct(entry: Entry)

// A sample as it was, and the weight that it's raised to.
pub type Raise { pub readonly sample: Entry, pub readonly weight: Weight }
  claim @sample.kind == :sample
  claim @sample.weight < @weight and 100 * @weight.units <= 102 * @sample.weight.units

pub fn Raise.raised(self) -> Entry { Entry { ..@sample, weight: @weight } }

pub data Recorded { haul: Haul, raise: Raise? = none }

// `blocked` is a raise that the sample's own source had no room for.
pub data Refused { reason: Refusal, blocked: Raise? = none }

// Adds or corrects an entry, after raising the sample that it's taken from if that's called for.
pub fn record(haul: Haul, recording: Recording) -> Recorded fails Refused {
  changed = recording.made_in(haul) catch refusal {
    raise = raise_for(haul, recording, refusal) else fail Refused { reason: refusal }
    roomier = haul.correcting(raise.raised()) catch reason {
      fail Refused { reason, blocked: raise }
    }

    filled = recording.made_in(roomier) catch reason { fail Refused { reason } }
    return Recorded { haul: filled, raise }
  }

  Recorded { haul: changed }
}

fn Recording.made_in(self, haul: Haul) -> Haul fails Refusal {
  match self {
    :add(source_id, entry) => haul.adding(source_id, entry)
    :correct(entry) => haul.correcting(entry)
  }
}

// Returns none unless a tally was refused for overfilling its own sample, and only by a little.
fn raise_for(haul: Haul, recording: Recording, refusal: Refusal) -> Raise? {
  (kind, source) = match recording {
    :add(source_id, entry) => (entry.kind, try haul.find(source_id)?.entry)
    :correct(entry) => (entry.kind, try haul.source_of(entry.id)?.entry)
  }

  if not kind.is_tally() or source.kind != :sample { return none }
  milligrams: i128 = match refusal {
    :misfit(:outweighed(full, parts)) if full.id == source.id =>
      parts.sum(part => part.entry.weight).units
    :too_heavy(full, taken, _) if full.id == source.id => taken
    else => return none
  }

  excess = milligrams - source.weight.units
  if not (0 < 100 * excess <= max_raise_percent * source.weight.units) { return none }
  Raise { sample: source, weight: try Weight.of(Kg.units(Int(milligrams))) }
}
