// What someone has picked to look at, and which branches of the diagram that lights up.
import ./estimate { Finding }
import ./haul { Haul }
import ./layout { Subject }

pub type Focus = card(Subject) | species(Text?)

pub fn subject_of(finding: Finding) -> Subject {
  if finding.record.species is none {
    :leftover(finding.record.id)
  } else {
    :entry(finding.record.id)
  }
}

// The cards on every path through the focus. It's empty if the focus is no longer in the haul.
pub fn lit_cards(haul: Haul, findings: [Finding], focus: Focus) -> Set<Subject> {
  var lit = Set<Subject>()
  for finding in findings {
    var path = haul.root.path_to(finding.record.id).map(it => Subject.entry(it.entry.id))
    path.push(subject_of(finding))
    is_lit = match focus {
      :card(subject) => path.has(subject)
      :species(species) => finding.record.species == species
    }

    if is_lit {
      for subject in path { lit.add(subject) }
    }
  }

  lit
}
