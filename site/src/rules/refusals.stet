// Why a change was refused, in an observer's words.
import ./entry { Entry }
import ./figures
import ./haul { Refusal, max_steps }
import ./raising { Refused }

// `id` is the entry that was being changed.
pub fn explain(refusal: Refusal, id: Int) -> Text {
  match refusal {
    :misfit(:outweighed(source, parts)) => {
      taken = parts.sum(part => part.entry.weight)
      if source.id == id {
        "{figures.recorded(taken)} kg has been taken from {source.name}, so it can't weigh less than that."
      } else {
        too_much(source, taken.units)
      }
    }
    :too_heavy(source, milligrams, animals) => "{too_much(source, milligrams)} That includes the weight that's worked out for {listed(animals)}."
    :no_mean(animals) =>
      "That would leave {listed(animals)} with no weight and no mean weight. A mean takes weighed "
        + "animals of the same species and fate, counted in full in their portion or a pooled sample."
    :misfit(:tally_with_parts(tally)) =>
      "Nothing can be taken from {tally.name}, since a species ends its branch."
    :missing => "That's no longer in this haul."
    :into_itself => "A portion can't come from itself, or from something that was taken from it."
    :too_deep => "A path can have at most {max_steps} steps."
    :is_the_haul => "The haul itself can't be removed or rewired, since everything comes from it."
  }
}

pub fn explain_recording(refused: Refused, id: Int) -> Text {
  reason = explain(refused.reason, id)
  raise = refused.blocked else return reason
  "{reason} So {raise.sample.name} can't be raised to {figures.recorded(raise.weight)} kg."
}

fn too_much(source: Entry, milligrams_taken: i128) -> Text {
  excess = figures.recorded_milligrams(milligrams_taken - source.weight.units)
  "That's {excess} kg too much. {source.name} weighs {figures.recorded(source.weight)} kg, and "
    + "{figures.recorded_milligrams(milligrams_taken)} kg would be taken from it."
}

// Such as "10 Halibut and 2 Skate".
pub fn listed(animals: [Entry]) -> Text {
  animals
    .group_by(it => it.name)
    .map((name, entries) => "{entries.sum(it => it.count else 0).with_commas()} {name}")
    .join(" and ")
}
