// A deck scale wanders, so a sample's weight gives a little when its species come to more.
import ./entry { Entry, Weight, max_weight }
import ./haul { Haul, Refusal }
import ./portion { Portion }
import ./proofs/lines { Line }

pub const max_raise_percent = 2

// What the form does to a haul.
pub type Recording = add(source_id: Int, entry: Entry) | correct(entry: Entry)

// A sample as it was, and the weight that it's raised to.
pub type Raise { pub readonly sample: Entry, pub readonly weight: Weight }
  claim @sample.kind == :sample
  claim @sample.weight < @weight and 100 * @weight.units <= 102 * @sample.weight.units

pub fn Raise.raised(self) -> Entry { Entry { ..@sample, weight: @weight } }

pub data Recorded { haul: Haul, raise: Raise? = none }

// `blocked` is a raise that the sample's own source had no room for.
pub data Refused { reason: Refusal, blocked: Raise? = none }

// Adds or corrects an entry, after raising the sample that it's taken from if that's called for.
pub fn record(haul: Haul, recording: Recording) -> Recorded fails Refused {
  // It's just the haul's own change, after the sample has been corrected as it could be by hand.
  claim match raise_for(haul, recording) {
    none => succeeds == (recording.made_in(haul) succeeds)
    some(due) => succeeds
      == (haul.correcting(due.raised()) returns raised and recording.made_in(raised) succeeds)
  }

  claim if succeeds { result.raise == raise_for(haul, recording) }
  claim if succeeds {
    match result.raise {
      none => recording.made_in(haul) returns made and result.haul == made
      some(due) => haul.correcting(due.raised()) returns raised
        and recording.made_in(raised) returns made
        and result.haul == made
    }
  }

  // No other entry is changed, unless it's the one sample that the page is given to tell of.
  claim if succeeds {
    every line: Line {
      recording.replaces(line.entry)
        or result.raise?.sample.id == line.entry.id
        or result.haul.notes.copies_of(line) >= haul.notes.copies_of(line)
    }
  }

  raise = raise_for(haul, recording) else return Recorded { haul: recording.made_in(haul) }
  roomier = haul.correcting(raise.raised()) catch reason { fail Refused { reason, blocked: raise } }
  Recorded { haul: recording.made_in(roomier), raise }
}

fn Recording.made_in(self, haul: Haul) -> Haul fails Refused {
  match self {
    :add(source_id, entry) => haul.adding(source_id, entry)
    :correct(entry) => haul.correcting(entry)
  } catch reason {
    fail Refused { reason }
  }
}

// Returns none unless a tally would overfill its own sample, and only by a little.
fn raise_for(haul: Haul, recording: Recording) -> Raise? {
  claim if recording.source_in(haul) is some(from) {
    own = recording.entry()
    parts = from.parts.filter(it => not recording.replaces(it.entry))
    (was, sum) =
      (from.entry.weight.units, own.weight.units + parts.sum(it => it.entry.weight.units))
    is_due = own.kind is :species | :counted
      and from.entry.kind == :sample
      and own.is_weighed
      and parts.all(it => it.entry.is_weighed)
      and was < sum <= min(was + was / 50, max_weight.units)
    if result is some(raise) {
      is_due and raise.sample == from.entry and raise.weight.units == sum
    } else {
      not is_due
    }
  } else {
    result is none
  }

  entry = recording.entry()
  source = try recording.source_in(haul)
  if not entry.kind.is_tally() or source.entry.kind != :sample { return none }
  others = source.parts.filter(part => not recording.replaces(part.entry))

  // A mean weight never changes a figure that was typed, such as the sample's weight.
  if not entry.is_weighed or others.any(part => not part.entry.is_weighed) { return none }
  weight = try Weight.of(entry.weight + others.sum(part => part.entry.weight))
  excess = weight - source.entry.weight
  if not (0 < 100 * excess.units <= max_raise_percent * source.entry.weight.units) { return none }
  Raise { sample: source.entry, weight }
}

fn Recording.entry(self) -> Entry {
  match self {
    :add(_, entry) | :correct(entry) => entry
  }
}

fn Recording.replaces(self, other: Entry) -> Bool {
  self is :correct(entry) and entry.id == other.id
}

// The portion that the entry is taken straight from, as it was typed.
fn Recording.source_in(self, haul: Haul) -> Portion? {
  match self {
    :add(source_id, _) => haul.notes.root.find(source_id)
    :correct(entry) => haul.notes.root.source_of(entry.id)
  }
}
