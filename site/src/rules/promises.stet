// What holds for every haul, across the functions that the page puts together. None of this runs.
import ./estimate { Finding, ends_in, estimate, is_end, is_record_of }
import ./haul { Haul, depth_is_limited, id_is_unique, max_steps }
import ./multipliers { is_product, one, shown_multiplier }
import ./paths { nearest_fate, one_if, path_of, times_in, way_to }
import ./portion { Portion }
import ./working { steps_to }

// Each tally has exactly one estimate, and so has what's left of each portion with no sample. The
// second kind has no species. Nothing else has an estimate.
pub proof fn each_end_has_one_estimate(haul: Haul, id: Int) {
  spec path = path_of(haul.root, id)
  spec findings = estimate(haul.root)
  claim findings.count(it => it.record.id == id) == one_if(path.last() is some(end) and is_end(end))
  claim every it in findings {
    if it.record.id == id { is_record_of(it.record, path) }
  }

  id_is_unique(haul, id)
  end_is_on_path(haul.root, id)
}

// Each estimate is its recorded weight times the multipliers that are shown on its path. It's off
// by 34 mg at most, which is two for each portion on the longest path.
pub proof fn multipliers_give_the_estimate(haul: Haul, finding: Finding) {
  require estimate(haul.root).has(finding)

  spec steps = steps_to(haul.root, finding.record.id)
  claim is_product(finding.weight, finding.record.weight, shown_multiplier(steps), 34)

  spec id = finding.record.id
  spec path = path_of(haul.root, id)
  id_is_unique(haul, id)
  prove is_record_of(finding.record, path)
  if finding.record.basis == :counted {
    multipliers.plain_steps_show_one(steps)
  } else {
    depth_is_limited(haul)
    paths.path_is_within(haul.root, id, max_steps)
    multipliers.path_keeps_to_multiplier(haul.root, haul.root.bulk(), id, one(), 0)
    multipliers.steps_show_multiplier(steps, path)
    prove shown_multiplier(steps) == multipliers.path_multiplier(path)
    mul_monotonic(2 * path.size, 34, shown_multiplier(steps).below)
  }
}

// An estimate is reported under the nearest fate on its path, which is also the one that the form
// and the outline show for its entry.
pub proof fn fates_agree(haul: Haul) {
  claim every it in estimate(haul.root) {
    it.record.fate == nearest_fate(path_of(haul.root, it.record.id))
      and it.record.fate == haul.fate_of(it.record.id)
  } by {
    id_is_unique(haul, it.record.id)
  }
}

// The form's "As its source" is true: an entry with no fate of its own has that of its source.
pub proof fn fate_is_inherited(haul: Haul, id: Int) {
  claim if haul.find(id) is some(portion) and haul.source_of(id) is some(source) {
    own = portion.entry.fate
    haul.fate_of(id) == if own == :unrecorded { haul.fate_of(source.entry.id) } else { own }
  }

  spec path = path_of(haul.root, id)
  if path.size >= 2 {
    id_is_unique(haul, path[path.size - 2].entry.id)
    paths.path_to_stop(haul.root, id, path.size - 2)
    paths.fate_of_longer_path(path)
  }
}

proof fn end_is_on_path(portion: Portion, id: Int) {
  require times_in(portion, id) <= 1
  claim ends_in(portion, id) == one_if(path_of(portion, id).last() is some(end) and is_end(end))

  prove every part in portion.parts {
    ends_in(part, id) == one_if(path_of(part, id).last() is some(end) and is_end(end))
  } by {
    end_is_on_path(part, id)
  }

  if way_to(portion, id) is some(at) {
    paths.only_way(portion, at, id)
    sum_without(portion.parts, at, part => ends_in(part, id))
  }
}
