// The lemmas that say which findings an estimate has.
part of promises

// Whether a finding is what the path to its entry makes it.
spec fn is_due(finding: Finding, haul: Portion) -> Bool {
  id = finding.record.id
  is_record_of(finding.record, path_of(haul, id))
    and finding.weight == handed_to(haul, haul.bulk(), id)
    and has_mean_due(finding, haul, Setting {})
}

proof fn estimate_has_what_is_due(haul: Haul, finding: Finding) {
  claim if estimate(haul.root) returns findings {
    findings.has(finding) == is_due(finding, haul.root)
  } by {
    id_is_unique(haul, finding.record.id)
    each_end_has_one_estimate(haul, finding.record.id)
    only_one_is_due(estimate(haul.root), finding, haul.root)
  }
}

proof fn only_one_is_due(findings: [Finding], finding: Finding, haul: Portion) {
  spec id = finding.record.id

  require times_in(haul, id) <= 1
  require every it in findings { it.record.id != id or is_due(it, haul) }
  require if is_due(finding, haul) { findings.count(it => it.record.id == id) > 0 }

  claim findings.has(finding) == is_due(finding, haul)
}

proof fn end_is_on_path(portion: Portion, id: Int) {
  require times_in(portion, id) <= 1
  claim ends_in(portion, id) == one_if(path_of(portion, id).last() is some(end) and is_end(end))

  prove every part in portion.parts {
    ends_in(part, id) == one_if(path_of(part, id).last() is some(end) and is_end(end))
  } by {
    end_is_on_path(part, id)
  }

  if way_to(portion, id) is some(at) {
    paths.only_way(portion, at, id)
    sum_without(portion.parts, at, part => ends_in(part, id))
  }
}
