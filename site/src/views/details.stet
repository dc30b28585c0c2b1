// The panel for one card: what it is, and the arithmetic that leads to it.
import ../rules/estimate { Finding }
import ../rules/haul { haul_id }
import ../rules/layout { Card, Subject, lay_out }
import ../rules/portion { Portion }
import ../rules/working
import ../selection
import ../state
import ./arithmetic { MeanSum, Outcome, Path, ScalingSum }
import ./card_actions { AddButtons, EntryButtons }
import ./species_details { SpeciesDetails }
import ./words { estimated_kg, fate_label, kg, kind_label, species_label, weight_on_deck }

pub view Details() {
  match selection.focus else :card(:entry(haul_id)) {
    :card(subject) => <CardDetails subject={subject}/>
    :species(species) => <SpeciesDetails species={species}/>
  }
}

view CardDetails(subject: Subject) {
  card = card_for(subject) else return
  portion = state.haul.find(card.entry.id) else return

  <article class="details fate-{card.fate.name}">
    <header>
      <p class="kind">"{role_of(card)} · " <span>{fate_label(card.fate)}</span></p>
      <h2>
        if card.subject is :leftover(_) { "Unidentified" } else { {card.entry.name} }
      </h2>
    </header>
    if subject is :entry(_) { <EntryButtons entry={card.entry}/> }
    if not card.entry.kind.is_tally() {
      <h3>"Take from {card.entry.name}"</h3>
      <AddButtons source_id={card.entry.id}/>
    }
    if card.finding is some(finding) {
      <EndDetails finding={finding}/>
    } else {
      <PortionDetails card={card} portion={portion}/>
    }
  </article>
}

// A card that's folded away can still be picked, as from the outline.
fn card_for(subject: Subject) -> Card? {
  if state.layout.cards.first_where(it => it.subject == subject) is some(card) { return card }
  lay_out(state.haul.root, state.findings).cards.first_where(it => it.subject == subject)
}

fn role_of(card: Card) -> Text {
  if card.subject is :leftover(_) { return "Left in {card.entry.name}" }
  if card.entry.id == haul_id { "The haul" } else { kind_label(card.entry.kind) }
}

view EndDetails(finding: Finding) {
  live steps = working.steps_to(state.haul.root, finding.record.id)

  if remark_on(finding) is some(remark) { <p class="remark">{remark}</p> }
  <h3>"From the haul to here"</h3>
  <Path steps={@steps}/>
  if finding.mean is some(mean) {
    <h3>"Its mean weight"</h3>
    <MeanSum id={finding.record.id} mean={mean}/>
  }
  <h3>"In the whole haul"</h3>
  <Outcome finding={finding} steps={@steps}/>
  <button class="link" on.click={selection.pick(:species(finding.record.species))}>
    "Every path to {species_label(finding.record.species)}"
  </button>
}

fn remark_on(finding: Finding) -> Text? {
  if finding.record.species is none {
    return "No sample speaks for these fish, so they stay unidentified. Nothing is borrowed from the portions beside them."
  }

  match finding.record.basis {
    :counted if finding.is_weight_worked_out() =>
      "These animals weren't weighed, so their weight is worked out. It enters the total once."
    :counted => "Animals counted in full enter the total once, just as they were weighed."
    :weighed => "These fish weren't in a sample, so they stand only for themselves."
    :sampled => none
  }
}

view PortionDetails(card: Card, portion: Portion) {
  <h3>"Where its weight went"</h3>
  <ul class="ledger">
    <li class="opening"><span>"Weighed"</span> <span>{kg(portion.entry.weight)}</span></li>
    for part in portion.parts key part.entry.id {
      <li><span>{part.entry.name}</span> <span>"− {weight_on_deck(part.entry)}"</span></li>
    }
    <li class="closing"><span>"Left"</span> <span>{kg(portion.left())}</span></li>
  </ul>
  if working.scaling_of(portion) is some(scaling) {
    <h3>"The multiplier for its samples"</h3>
    <ScalingSum scaling={scaling}/>
  } else if portion.left() > 0 {
    <p class="remark">
      "No sample speaks for the {kg(portion.left())} that's left, so it stays unidentified."
    </p>
  }
  if portion.entry.id != haul_id {
    <h3>"From the haul to here"</h3>
    <Path steps={working.steps_to(state.haul.root, portion.entry.id)}/>
    <div class="outcome"><p>"It stands for {estimated_kg(card.stands_for)} of the haul."</p></div>
  }
}
