// Why a change was refused, in an observer's words.
import ./figures
import ./haul { Refusal, max_steps }

// `id` is the entry that was being changed.
pub fn explain(refusal: Refusal, id: Int) -> Text {
  match refusal {
    :misfit(:outweighed(source, taken)) if source.id == id => "{figures.recorded(taken)} kg has been taken from {source.name}, so it can't weigh less than that."
    :misfit(:outweighed(source, taken)) => {
      excess = figures.recorded(taken - source.weight)
      "That's {excess} kg too much. {source.name} weighs {figures.recorded(source.weight)} kg, and "
        + "{figures.recorded(taken)} kg would be taken from it."
    }
    :misfit(:tally_with_parts(tally)) =>
      "Nothing can be taken from {tally.name}, since a species ends its branch."
    :missing => "That's no longer in this haul."
    :into_itself => "A portion can't come from itself, or from something that was taken from it."
    :too_deep => "A path can have at most {max_steps} steps."
    :is_the_haul => "The haul itself can't be removed or rewired, since everything comes from it."
  }
}
