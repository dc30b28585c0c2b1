// The arithmetic along a path, from the haul down.
import ../rules/estimate { Finding }
import ../rules/figures
import ../rules/working { Scaling, Step, equation }
import ../selection
import ./words { EntryIcon, kg }

pub view Path(steps: List<Step>) {
  <ol class="path">
    for step in steps key step.entry.id {
      <li>
        <span class="stop"><EntryIcon entry={step.entry}/></span>
        <div class="line">
          <button
            class="link"
            aria-label="Go to {step.entry.name}"
            on.click={selection.pick(:card(:entry(step.entry.id)))}
          >
            {step.entry.name}
          </button>
          <span class="muted">{kg(step.entry.weight)}</span>
        </div>
        if step.scaling is some(scaling) { <ScalingSum scaling={scaling}/> }
      </li>
    }
  </ol>
}

pub view ScalingSum(scaling: Scaling) {
  <div class="scaling">
    <div class="sum">
      <span class="fraction">
        <span>"{scaling.above()} kg"</span>
        <span class="sr-only">" over "</span>
        <span>"{scaling.below()} kg"</span>
      </span>
      " {scaling.sign()} "
      <b>"×{figures.factor(scaling.factor())}"</b>
    </div>
    <p>{explain(scaling)}</p>
  </div>
}

fn explain(scaling: Scaling) -> Text {
  var text = scaling.source.name
  if scaling.set_apart > 0 { text.add(", less {kg(scaling.set_apart)} set apart,") }
  text.add(
    if scaling.sample_count == 1 {
      " over its sample."
    } else {
      " over its {scaling.sample_count} samples, pooled."
    }
  )
  if scaling.counted_in_samples > 0 {
    text.add(
      " The {kg(scaling.counted_in_samples)} in a sample that was counted in full comes off both."
    )
  }

  text
}

// What the end of a path comes to, by weight and by number.
pub view Outcome(finding: Finding, steps: List<Step>) {
  live record = finding.record
  live factors = working.factors(steps)

  <div class="outcome">
    if @factors.is_empty() {
      <p>"{kg(@record.weight)}, not multiplied"</p>
      if @record.count is some(count) { <p>"{count.with_commas()} fish, not multiplied"</p> }
    } else {
      <p>
        {equation(
          figures.recorded(@record.weight),
          @factors,
          figures.estimated(finding.weight),
          "kg",
        )}
      </p>
      if @record.count is some(count) and finding.number is some(number) {
        <p>{equation(count.with_commas(), @factors, figures.part_fish(number), "fish")}</p>
      }
    }
  </div>
}
