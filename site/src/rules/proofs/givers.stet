// Words for claims about where a mean weight comes from. None of this runs.
import ../entry { Entry, Fate }
import ../means { Mean, Setting }
import ../portion { Portion }
import ./paths { nearest_fate, path_of, size_of, times_in, way_to }

// Whether an entry is a tally with both of its figures typed.
pub spec fn is_whole(entry: Entry) -> Bool {
  entry.kind is :species | :counted and entry.is_weighed and entry.count is not none
}

pub spec fn is_same_sort(giver: Entry, entry: Entry) -> Bool {
  is_whole(giver) and giver.name == entry.name and giver.kind == entry.kind
}

// The entries that give the end of a path its mean weight, as README.md defines them. This shares
// nothing with `Setting`.
pub spec fn givers_on(path: [Portion]) -> [Entry] {
  if path.size < 2 { return [] }
  own = alike_under(path[..path.size - 1], path)
  if own.size > 0 or path.size < 3 or path[path.size - 2].entry.kind != :sample { return own }
  path[path.size - 3].parts.flat_map(part => if part.entry.kind == :sample {
    alike_under(path[..path.size - 2] + [part], path)
  } else {
    []
  })
}

// What was taken straight from the end of `place`, and is alike to the end of `path`.
spec fn alike_under(place: [Portion], path: [Portion]) -> [Entry] {
  require place.size > 0, path.size > 0

  place[place.size - 1].parts.flat_map(part => {
    is_alike = is_same_sort(part.entry, path[path.size - 1].entry)
      and nearest_fate(place + [part]) == nearest_fate(path)
    if is_alike { [part.entry] } else { [] }
  })
}

pub spec fn total_milligrams(givers: [Entry]) -> Int { givers.sum(it => it.weight.units) }

pub spec fn total_count(givers: [Entry]) -> Int { givers.sum(it => it.count else 0) }

// Whether an entry has the mean weight of these givers if it needs one, and otherwise has none.
pub spec fn is_mean_due(mean: Mean?, entry: Entry, givers: [Entry]) -> Bool {
  is_needed = if entry.kind == :species { entry.count is none } else { not entry.is_weighed }
  found = mean else return not is_needed or givers.size == 0
  is_needed
    and givers.size > 0
    and found.weight.units == total_milligrams(givers)
    and found.count == total_count(givers)
}

// The same givers, as the code finds them on its way down the tree.
pub spec fn givers_in(setting: Setting, entry: Entry) -> [Entry] {
  own = alike_in(setting.parts, entry, setting.fate)
  if own.size > 0 { own } else { pooled_in(setting.beside, entry, setting.fate) }
}

pub spec fn alike_in(parts: [Portion], entry: Entry, fate: Fate) -> [Entry] {
  parts.flat_map(part => if_alike(part.entry, entry, fate))
}

spec fn if_alike(giver: Entry, entry: Entry, fate: Fate) -> [Entry] {
  is_alike = is_same_sort(giver, entry) and giver.fate_within(fate) == entry.fate_within(fate)
  if is_alike { [giver] } else { [] }
}

pub spec fn pooled_in(parts: [Portion], entry: Entry, fate: Fate) -> [Entry] {
  parts.flat_map(part => if_sample(part, entry, fate))
}

spec fn if_sample(part: Portion, entry: Entry, fate: Fate) -> [Entry] {
  if part.entry.kind == :sample { alike_in(part.parts, entry, fate) } else { [] }
}

// The setting that's handed down a path to its end, if this portion is in `outer`.
pub spec fn setting_of(portion: Portion, outer: Setting, id: Int) -> Setting {
  decreases size_of(portion)

  if portion.entry.id == id { return outer }
  at = way_to(portion, id) else return outer
  setting_of(portion.parts[at], outer.enter(portion.entry, portion.parts), id)
}

// Whether this is the setting inside the end of a path from the haul.
spec fn is_at(setting: Setting, above: [Portion]) -> Bool {
  is_pooled = above.size >= 2 and above[above.size - 1].entry.kind == :sample
  setting.fate == nearest_fate(above)
    and (if above.size > 0 {
      setting.parts == above[above.size - 1].parts
    } else {
      setting.parts.size == 0
    })
    and (if is_pooled {
      setting.beside == above[above.size - 2].parts
    } else {
      setting.beside.size == 0
    })
}

// The code finds just the givers that the rule names.
pub proof fn setting_has_the_givers(haul: Portion, id: Int) {
  spec path = path_of(haul, id)

  require path.size > 0

  claim givers_in(setting_of(haul, Setting {}, id), path[path.size - 1].entry) == givers_on(path)

  setting_follows_path(haul, Setting {}, [], id)
  givers_agree(setting_of(haul, Setting {}, id), path)
}

proof fn setting_follows_path(portion: Portion, outer: Setting, above: [Portion], id: Int) {
  decreases size_of(portion)

  spec path = path_of(portion, id)

  require is_at(outer, above), path.size > 0

  claim is_at(setting_of(portion, outer, id), above + path[..path.size - 1])

  if portion.entry.id != id and way_to(portion, id) is some(at) {
    fate_of_part(above, portion)
    setting_follows_path(
      portion.parts[at],
      outer.enter(portion.entry, portion.parts),
      above + [portion],
      id,
    )
  }
}

proof fn fate_of_part(above: [Portion], part: Portion) {
  claim nearest_fate(above + [part]) == part.entry.fate_within(nearest_fate(above))
}

proof fn alike_agree(place: [Portion], path: [Portion]) {
  require place.size > 0, path.size > 0, nearest_fate(place) == nearest_fate(path[..path.size - 1])

  spec parts = place[place.size - 1].parts
  spec entry = path[path.size - 1].entry
  claim alike_under(place, path) == alike_in(parts, entry, nearest_fate(place))

  paths.fate_of_longer_path(path)
  prove every part in parts {
    nearest_fate(place + [part]) == part.entry.fate_within(nearest_fate(place))
  } by {
    fate_of_part(place, part)
  }
}

proof fn givers_agree(setting: Setting, path: [Portion]) {
  require path.size > 0, is_at(setting, path[..path.size - 1])

  spec entry = path[path.size - 1].entry
  claim givers_in(setting, entry) == givers_on(path)

  if path.size >= 2 { alike_agree(path[..path.size - 1], path) }
  if path.size >= 3 and path[path.size - 2].entry.kind == :sample {
    spec outer = path[..path.size - 2]
    prove every part in path[path.size - 3].parts {
      if part.entry.kind == :sample {
        alike_under(outer + [part], path) == alike_in(part.parts, entry, setting.fate)
      }
    }
  }
}

// Whether two lists of parts have the same entries that could give a mean weight.
pub spec fn has_same_tallies(a: [Portion], b: [Portion]) -> Bool {
  a.size == b.size and every i in 0..a.size {
    a[i].entry == b[i].entry or not (is_whole(a[i].entry) or is_whole(b[i].entry))
  }
}

pub spec fn has_same_pool(a: [Portion], b: [Portion]) -> Bool {
  a.size == b.size and every i in 0..a.size {
    a[i].entry.kind == b[i].entry.kind
      and (a[i].entry.kind != :sample or has_same_tallies(a[i].parts, b[i].parts))
  }
}

// Whether two settings have the same typed figures.
pub spec fn is_like(a: Setting, b: Setting) -> Bool {
  a.fate == b.fate
    and has_same_tallies(a.parts, b.parts)
    and has_same_pool(a.parts, b.parts)
    and has_same_pool(a.beside, b.beside)
}

proof fn same_tallies_are_alike(a: [Portion], b: [Portion], one: Entry, other: Entry, fate: Fate) {
  require has_same_tallies(a, b), one.as_typed() == other.as_typed()
  claim alike_in(a, one, fate) == alike_in(b, other, fate)
}

pub proof fn like_settings_give_alike(a: Setting, b: Setting, one: Entry, other: Entry) {
  require is_like(a, b), one.as_typed() == other.as_typed()
  claim givers_in(a, one) == givers_in(b, other)

  same_tallies_are_alike(a.parts, b.parts, one, other, a.fate)
  prove every i in 0..a.beside.size {
    if_sample(a.beside[i], one, a.fate) == if_sample(b.beside[i], other, a.fate)
  } by {
    if a.beside[i].entry.kind == :sample {
      same_tallies_are_alike(a.beside[i].parts, b.beside[i].parts, one, other, a.fate)
    }
  }

  flat_map_same(
    a.beside,
    part => if_sample(part, one, a.fate),
    b.beside,
    part => if_sample(part, other, a.fate),
  )
}
