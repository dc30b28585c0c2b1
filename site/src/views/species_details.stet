// The panel for one species: every path that leads to it, and their sum.
import ../rules/estimate { Finding }
import ../rules/focus { subject_of }
import ../rules/working
import ../selection
import ../state
import ./arithmetic { Outcome }
import ./words { fate_label, number_of, species_label, weight_of }

pub view SpeciesDetails(species: Text?) {
  live findings = state.findings.filter(it => it.record.species == species)

  total = state.species_totals.first_where(it => it.species == species) else return

  <article class="details">
    <header>
      <p class="kind">{@findings.size.with_noun("path", "paths")}</p>
      <h2>{species_label(species)}</h2>
    </header>
    <ol class="routes">
      for finding in @findings key finding.record.id { <Route finding={finding}/> }
    </ol>
    <p class="grand-total">
      <span>"In all "</span>
      <b>"{weight_of(total.all)} · {number_of(total.all)}"</b>
    </p>
  </article>
}

view Route(finding: Finding) {
  live steps = working.steps_to(state.haul.root, finding.record.id)

  <li class="fate-{finding.record.fate.name}">
    <p class="kind">
      <span>{fate_label(finding.record.fate)}</span>
      if finding.record.basis == :counted { " · Counted in full" }
    </p>
    <button class="link" on.click={selection.pick(:card(subject_of(finding)))}>
      {working.route(@steps)}
    </button>
    <Outcome finding={finding} steps={@steps}/>
  </li>
}
