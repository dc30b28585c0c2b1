// Words for claims about the weights that are worked out. None of this runs.
import ../entry { Entry }
import ../means { Setting }
import ../portion { Portion }
import ./givers { givers_in, has_same_tallies, is_like, setting_of, total_count, total_milligrams }
import ./paths { is_within, path_of, size_of, times_in, way_to }

// An entry's weight in milligrams. If it wasn't typed, that's its number times the mean weight of
// these givers, to the nearest 0.01 kg with halves up, and at least 0.01 kg.
pub spec fn due_milligrams(entry: Entry, givers: [Entry]) -> Int {
  if entry.is_weighed { return entry.weight.units }
  (count, counted) = (entry.count else 0, total_count(givers))
  if counted <= 0 { return 0 }
  10_000 * max(1, (2 * count * total_milligrams(givers) + 10_000 * counted) / (20_000 * counted))
}

pub spec fn has_weight(entry: Entry, givers: [Entry]) -> Bool {
  entry.is_weighed or givers.size > 0
}

pub spec fn milligrams_in(entry: Entry, setting: Setting) -> Int {
  due_milligrams(entry, givers_in(setting, entry))
}

// Whether each of a portion's parts has a weight, and they fit in it together.
pub spec fn has_room(source: Entry, inside: Setting) -> Bool {
  (every part in inside.parts { has_weight(part.entry, givers_in(inside, part.entry)) })
    and inside.parts.sum(part => milligrams_in(part.entry, inside)) <= source.weight.units
}

// Whether that's so of a portion and of all that was taken from it.
pub spec fn can_be_weighed(typed: Portion, setting: Setting) -> Bool {
  decreases size_of(typed)

  inside = setting.enter(typed.entry, typed.parts)
  has_room(typed.entry, inside) and every part in typed.parts { can_be_weighed(part, inside) }
}

// Whether `weighed` is `typed` with the weights that are due, and no other change.
pub spec fn is_weighing(typed: Portion, setting: Setting, weighed: Portion) -> Bool {
  decreases size_of(typed)

  weighed.entry.as_typed() == typed.entry.as_typed()
    and has_weight(typed.entry, givers_in(setting, typed.entry))
    and weighed.entry.weight.units == milligrams_in(typed.entry, setting)
    and weighed.parts.size == typed.parts.size
    and every i in 0..typed.parts.size {
      is_weighing(typed.parts[i], setting.enter(typed.entry, typed.parts), weighed.parts[i])
    }
}

pub proof fn nothing_to_work_out(typed: Portion, setting: Setting) {
  decreases size_of(typed)

  require typed.counted == 0
  claim typed.entry.is_weighed
    and can_be_weighed(typed, setting)
    and is_weighing(typed, setting, typed)

  spec inside = setting.enter(typed.entry, typed.parts)
  prove every part in typed.parts {
    part.entry.is_weighed and can_be_weighed(part, inside) and is_weighing(part, inside, part)
  } by {
    nothing_to_work_out(part, inside)
  }
}

pub proof fn weighing_keeps_ids(typed: Portion, setting: Setting, weighed: Portion, id: Int) {
  decreases size_of(typed)

  require is_weighing(typed, setting, weighed)
  claim times_in(weighed, id) == times_in(typed, id)

  prove every i in 0..typed.parts.size {
    times_in(weighed.parts[i], id) == times_in(typed.parts[i], id)
  } by {
    weighing_keeps_ids(
      typed.parts[i],
      setting.enter(typed.entry, typed.parts),
      weighed.parts[i],
      id,
    )
  }
}

pub proof fn weighing_keeps_depth(typed: Portion, setting: Setting, weighed: Portion, steps: Int) {
  decreases size_of(typed)

  require is_weighing(typed, setting, weighed), is_within(typed, steps)
  claim is_within(weighed, steps)

  spec inside = setting.enter(typed.entry, typed.parts)
  prove every i in 0..typed.parts.size { is_within(weighed.parts[i], steps - 1) } by {
    weighing_keeps_depth(typed.parts[i], inside, weighed.parts[i], steps - 1)
  }
}

proof fn weighing_keeps_tallies(typed: Portion, setting: Setting, weighed: Portion) {
  require is_weighing(typed, setting, weighed)
  claim has_same_tallies(typed.parts, weighed.parts)
}

// A path goes through the same entries in both trees, and leads to the same typed figures.
pub proof fn weighing_keeps_path(
  typed: Portion,
  a: Setting,
  weighed: Portion,
  b: Setting,
  id: Int,
) {
  decreases size_of(typed)

  require is_weighing(typed, a, weighed), is_like(a, b), times_in(typed, id) == 1

  spec (before, after) = (path_of(typed, id), path_of(weighed, id))
  claim after.size == before.size
    and every i in 0..before.size { after[i].entry.as_typed() == before[i].entry.as_typed() }
  claim is_like(setting_of(typed, a, id), setting_of(weighed, b, id))
  claim is_weighing(before[before.size - 1], setting_of(typed, a, id), after[after.size - 1])

  weighing_keeps_ids(typed, a, weighed, id)
  if typed.entry.id != id and way_to(typed, id) is some(at) {
    spec inside = a.enter(typed.entry, typed.parts)
    paths.only_way(weighed, at, id)
    weighing_keeps_setting(typed, a, weighed, b)
    weighing_keeps_path(
      typed.parts[at],
      inside,
      weighed.parts[at],
      b.enter(weighed.entry, weighed.parts),
      id,
    )
  }
}

proof fn weighing_keeps_setting(typed: Portion, a: Setting, weighed: Portion, b: Setting) {
  require is_weighing(typed, a, weighed), is_like(a, b)

  spec inside = a.enter(typed.entry, typed.parts)
  claim is_like(inside, b.enter(weighed.entry, weighed.parts))

  weighing_keeps_tallies(typed, a, weighed)
}
