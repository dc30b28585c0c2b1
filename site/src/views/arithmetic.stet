// The arithmetic along a path, from the haul down.
import ../rules/estimate { Finding }
import ../rules/figures
import ../rules/means { Mean }
import ../rules/working { Scaling, Step, equation }
import ../selection
import ../state
import ./words { EntryIcon, kg, weight_on_deck }

pub view Path(steps: List<Step>) {
  <ol class="path">
    for step in steps key step.entry.id {
      <li>
        <span class="stop"><EntryIcon entry={step.entry}/></span>
        <div class="line">
          <button
            class="link"
            aria-label="Go to {step.entry.name}"
            on.click={selection.pick(:card(:entry(step.entry.id)))}
          >
            {step.entry.name}
          </button>
          <span class="muted">{weight_on_deck(step.entry)}</span>
        </div>
        if step.scaling is some(scaling) { <ScalingSum scaling={scaling}/> }
      </li>
    }
  </ol>
}

pub view ScalingSum(scaling: Scaling) {
  <div class="scaling">
    <div class="sum">
      <span class="fraction">
        <span>"{scaling.above()} kg"</span>
        <span class="sr-only">" over "</span>
        <span>"{scaling.below()} kg"</span>
      </span>
      " {scaling.sign()} "
      <b>"×{figures.factor(scaling.factor())}"</b>
    </div>
    <p>{explain(scaling)}</p>
  </div>
}

fn explain(scaling: Scaling) -> Text {
  var text = scaling.source.name
  if scaling.set_apart > 0 { text.add(", less {kg(scaling.set_apart)} set apart,") }
  text.add(
    if scaling.sample_count == 1 {
      " over its sample."
    } else {
      " over its {scaling.sample_count} samples, pooled."
    }
  )
  if scaling.counted_in_samples > 0 {
    text.add(
      " The {kg(scaling.counted_in_samples)} in a sample that was counted in full comes off both."
    )
  }

  text
}

// An entry's mean weight, and the entries that it comes from.
pub view MeanSum(id: Int, mean: Mean) {
  <ul class="ledger givers">
    for giver in working.givers_to(state.haul.root, id) key giver.id {
      <li>
        <button class="link" on.click={selection.pick(:card(:entry(giver.id)))}>
          "{giver.name} in {state.haul.source_of(giver.id)?.entry.name else "the haul"}"
        </button>
        <span>"{kg(giver.weight)} · {giver.count?.with_commas() else "no"} fish"</span>
      </li>
    }
  </ul>
  <div class="scaling mean">
    <div class="sum">
      <span class="fraction">
        <span>{kg(mean.weight)}</span>
        <span class="sr-only">" over "</span>
        <span>"{mean.count.with_commas()} fish"</span>
      </span>
      if mean.weight.units % mean.count == 0 { " = " } else { " ≈ " }
      <b>"{figures.fine(mean.rounded())} kg each"</b>
    </div>
  </div>
}

// What the end of a path comes to, by weight and by number.
pub view Outcome(finding: Finding, steps: List<Step>) {
  live record = finding.record
  live factors = working.factors(steps)
  live on_deck = finding.number_on_deck().map(figures.part_fish)

  <div class="outcome">
    if finding.mean is some(mean) {
      <p>
        match @record.count {
          some(count) => "{working.weight_equation(count, mean, @record.weight)}"
          none => "{working.number_equation(@record.weight, mean)}"
        }
      </p>
    }
    if @factors.is_empty() {
      <p>"{kg(@record.weight)}, not multiplied"</p>
      if @on_deck is some(count) { <p>"{count} fish, not multiplied"</p> }
    } else {
      <p>
        {equation(
          figures.recorded(@record.weight),
          @factors,
          figures.estimated(finding.weight),
          "kg",
        )}
      </p>
      if @on_deck is some(count) and finding.number is some(number) {
        <p>{equation(count, @factors, figures.part_fish(number), "fish")}</p>
      }
    }
  </div>
}
