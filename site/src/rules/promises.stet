// What holds for every haul, across the functions that the page puts together. None of this runs.
import ./entry { Entry }
import ./estimate { Finding, ends_in, estimate, handed_to, has_mean_due, is_end, is_record_of }
import ./haul { Haul, depth_is_limited, id_is_unique, max_steps }
import ./means { Setting }
import ./portion { Portion }
import ./proofs/givers { givers_on, is_mean_due, setting_of }
import ./proofs/multipliers { is_product, one, shown_multiplier }
import ./proofs/neighbors { is_inside, is_same_outside }
import ./proofs/paths { nearest_fate, one_if, path_of, times_in, way_to }
import ./proofs/weights { due_milligrams, has_weight }
import ./totals { overlap_of }
import ./working { steps_to }

part proofs/promises

// Each tally has exactly one estimate, and so has what's left of each portion with no sample. The
// second kind has no species. Nothing else has an estimate.
pub proof fn each_end_has_one_estimate(haul: Haul, id: Int) {
  spec path = path_of(haul.root, id)
  claim if estimate(haul.root) returns findings {
    findings.count(it => it.record.id == id) == one_if(path.last() is some(end) and is_end(end))
      and every it in findings { it.record.id != id or is_record_of(it.record, path) }
  }

  id_is_unique(haul, id)
  end_is_on_path(haul.root, id)
}

// Each estimate is its recorded weight times the multipliers that are shown on its path. It's off
// by 34 mg at most, which is two for each portion on the longest path.
pub proof fn multipliers_give_the_estimate(haul: Haul, finding: Finding) {
  require estimate(haul.root).has(finding)

  spec steps = steps_to(haul.root, finding.record.id)
  claim is_product(finding.weight, finding.record.weight, shown_multiplier(steps), 34)

  spec id = finding.record.id
  spec path = path_of(haul.root, id)
  id_is_unique(haul, id)
  prove is_record_of(finding.record, path)
  if finding.record.basis == :counted {
    multipliers.plain_steps_show_one(steps)
  } else {
    // The haul's own limit on its depth is what bounds the rounding.
    depth_is_limited(haul)
    paths.path_is_within(haul.root, id, max_steps)
    multipliers.path_keeps_to_multiplier(haul.root, haul.root.bulk(), id, one(), 0)
    multipliers.steps_show_multiplier(steps, path)
    mul_monotonic(2 * path.size, 34, shown_multiplier(steps).below)
  }
}

// An estimate is reported under the nearest fate on its path, which is also the one that the form
// and the outline show for its entry.
pub proof fn fates_agree(haul: Haul, finding: Finding) {
  require estimate(haul.root).has(finding)
  claim finding.record.fate == nearest_fate(path_of(haul.root, finding.record.id))
  claim if haul.fate_of(finding.record.id) returns shown { finding.record.fate == shown }

  id_is_unique(haul, finding.record.id)
}

// The form's "As its source" is true: an entry with no fate of its own has that of its source.
pub proof fn fate_is_inherited(haul: Haul, id: Int) {
  claim if haul.find(id) is some(portion) and haul.source_of(id) is some(source) {
    own = portion.entry.fate
    haul.fate_of(id) == if own == :unrecorded { haul.fate_of(source.entry.id) } else { own }
  }

  spec path = path_of(haul.root, id)
  if path.size >= 2 {
    id_is_unique(haul, path[path.size - 2].entry.id)
    paths.path_to_stop(haul.root, id, path.size - 2)
    paths.fate_of_longer_path(path)
  }
}

// Work inside one sorted portion leaves every estimate outside it just as it was: its species, its
// fate, its number and its weight, to the milligram. None is added or lost.
// - If the portion came out of a sample, counting animals in full there does change the estimates
//   outside, since their weight comes off the sample. So there that weight has to stay the same.
// - Each of notes.stet's changes claims `is_same_outside`, for any portion that it's made inside.
//   The next promise carries that over from the notes to the haul.
pub proof fn neighbors_are_untouched(before: Haul, after: Haul, id: Int, finding: Finding) {
  require is_same_outside(before.root, after.root, id)

  spec path = path_of(before.root, id)

  require path.last()?.entry.kind == :sorted
  require path.all(it => it.entry.kind != :sample)
    or path.last()?.counted == path_of(after.root, id).last()?.counted
  require not is_inside(before.root, id, finding.record.id)

  claim if estimate(before.root) returns earlier and estimate(after.root) returns later {
    earlier.has(finding) == later.has(finding)
  }

  spec outer_id = finding.record.id
  spec (a, b) = (before.root, after.root)
  id_is_unique(before, id)
  id_is_unique(after, id)
  neighbors.path_shows_sorted_apart(a, b, id, false)
  id_is_unique(before, outer_id)
  id_is_unique(after, outer_id)
  neighbors.outside_gets_the_same(a, a.bulk(), b, b.bulk(), id, false, outer_id)
  neighbors.same_path_has_same_fate(path_of(a, outer_id), path_of(b, outer_id))
  neighbors.path_shows_sorted(a, id)
  neighbors.outside_has_like_setting(a, Setting {}, b, Setting {}, id, outer_id)
  if path_of(a, outer_id).last() is some(end) {
    givers.like_settings_give_alike(
      setting_of(a, Setting {}, outer_id),
      setting_of(b, Setting {}, outer_id),
      end.entry,
      end.entry,
    )
  }

  prove is_due(finding, a) == is_due(finding, b)
  estimate_has_what_is_due(before, finding)
  estimate_has_what_is_due(after, finding)
}

// What's typed inside one sorted portion moves no worked-out weight outside it.
pub proof fn mean_weights_stay_inside(before: Haul, after: Haul, id: Int) {
  spec (a, b) = (before.notes.root, after.notes.root)

  require is_same_outside(a, b, id), path_of(a, id).last()?.entry.kind == :sorted

  claim is_same_outside(before.root, after.root, id)

  id_is_unique(before, id)
  neighbors.path_shows_sorted(a, id)
  neighbors.weighing_stays_inside(a, Setting {}, before.root, b, Setting {}, after.root, id)
}

// An estimate has a mean weight just when its entry lacks a figure and has givers, and it's then
// theirs as they now stand.
pub proof fn mean_comes_from_alike_entries(haul: Haul, finding: Finding) {
  require estimate(haul.root).has(finding)

  spec path = path_of(haul.root, finding.record.id)
  claim path.last() is some(end) and is_mean_due(finding.mean, end.entry, givers_on(path))

  id_is_unique(haul, finding.record.id)
  givers.setting_has_the_givers(haul.root, finding.record.id)
}

// Animals that weren't weighed always have givers, and weigh their number times the mean weight of
// those as they now stand.
pub proof fn worked_out_weight_is_up_to_date(haul: Haul, id: Int) {
  spec path = path_of(haul.root, id)
  claim if path.last() is some(end) {
    has_weight(end.entry, givers_on(path))
      and end.entry.weight.units == due_milligrams(end.entry, givers_on(path))
  }

  id_is_unique(haul, id)
  if path.last() is some(end) and path_of(haul.notes.root, id).last() is some(typed) {
    weights.weighing_keeps_path(haul.notes.root, Setting {}, haul.root, Setting {}, id)
    givers.like_settings_give_alike(
      setting_of(haul.notes.root, Setting {}, id),
      setting_of(haul.root, Setting {}, id),
      typed.entry,
      end.entry,
    )
    givers.setting_has_the_givers(haul.root, id)
  }
}

// A mean weight changes nothing that was typed. Each entry is where the notes have it, and is just
// as it is there, but for a weight that was left empty.
pub proof fn typed_figures_are_untouched(haul: Haul, id: Int) {
  spec (typed, shown) = (path_of(haul.notes.root, id), path_of(haul.root, id))
  claim shown.size == typed.size and every i in 0..typed.size {
    shown[i].entry
      == if typed[i].entry.is_weighed {
        typed[i].entry
      } else {
        Entry { ..typed[i].entry, weight: shown[i].entry.weight }
      }
  }

  id_is_unique(haul, id)
  if typed.size > 0 {
    weights.weighing_keeps_path(haul.notes.root, Setting {}, haul.root, Setting {}, id)
  }
}

// A species is warned of just when the haul has it both counted in full and recorded as a species
// inside a sample, however far down.
pub proof fn warns_of_just_what_may_be_counted_twice(haul: Haul, species: Text) {
  spec is_counted = any id: Int { is_counted_as(species, path_of(haul.root, id)) }
  spec is_sampled = any id: Int { is_sampled_as(species, path_of(haul.root, id)) }
  claim if estimate(haul.root) returns findings and overlap_of(species, findings) returns overlap {
    (overlap is not none) == (is_counted and is_sampled)
  }

  prove every id: Int { times_in(haul.root, id) <= 1 } by { id_is_unique(haul, id) }
  prove every id: Int {
    ends_in(haul.root, id) == one_if(path_of(haul.root, id).last() is some(end) and is_end(end))
  } by {
    end_is_on_path(haul.root, id)
  }
}

spec fn is_counted_as(species: Text, path: [Portion]) -> Bool {
  path.last() is some(end) and end.entry.name == species and end.entry.kind == :counted
}

spec fn is_sampled_as(species: Text, path: [Portion]) -> Bool {
  path.last() is some(end)
    and end.entry.name == species
    and end.entry.kind == :species
    and path.any(it => it.entry.kind == :sample)
}
