// How a finding is traced back up its path.
part of estimate

// This is `is_record_of` for the lower part of a path, whose upper part gave this context.
spec fn Context.explains(self, record: Record, path: [Portion]) -> Bool {
  end = path.last() else return false
  is_as_weighed(record, end)
    and record.fate == (if nearest_fate(path) == :unrecorded { @fate } else { nearest_fate(path) })
    and record.basis == (if basis_of(path) == :weighed { @basis } else { basis_of(path) })
}

// Whether a finding is what the path from this portion to its entry makes it.
spec fn is_traced(finding: Finding, portion: Portion, scaled: Kg, outer: Context) -> Bool {
  id = finding.record.id
  if times_in(portion, id) > 1 { return true }
  outer.explains(finding.record, path_of(portion, id))
    and finding.weight == handed_to(portion, scaled, id)
}

proof fn traced_from_source(
  finding: Finding,
  portion: Portion,
  scaled: Kg,
  at: Int,
  outer: Context,
) {
  require 0 <= at < portion.parts.size
  require is_traced(
    finding,
    portion.parts[at],
    share_of(portion, scaled, at),
    outer.enter(portion.entry),
  )
  claim is_traced(finding, portion, scaled, outer)

  spec id = finding.record.id
  if times_in(portion, id) <= 1 {
    paths.only_way(portion, at, id)
    spec below = path_of(portion.parts[at], id)
    prove ([portion] + below)[1..] == below
  }
}

proof fn mean_is_from_source(finding: Finding, portion: Portion, setting: Setting, at: Int) {
  require 0 <= at < portion.parts.size
  require has_mean_due(finding, portion.parts[at], setting.enter(portion.entry, portion.parts))
  claim has_mean_due(finding, portion, setting)
}
