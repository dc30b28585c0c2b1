// The estimated weight and number of each species, kept and discarded.
import icons { Icon }
import extra/data_table { Column }
import ../rules/entry { Fate }
import ../rules/figures
import ../rules/totals { Amount, Overlap, Total, overlap_of }
import ../selection
import ../state
import ./words { estimated_kg, fate_label, number_of, species_label, weight_of }

const columns: List<Column> = [
  data_table.column("species", "Species", cell_class: "wrap"),
  data_table.column("kept.weight", "Kept"),
  data_table.column("discarded.weight", "Discarded"),
  data_table.column("all.weight", "Total", cell_class: "sum"),
]

// A longer word may be broken, so that it doesn't crowd the figures out.
const longest_whole_word = 14

pub view TotalsPanel() {
  live total = state.grand_total
  live table = data_table.table(state.species_totals, row_id, columns, is_paged: false)

  <dl class="fates">
    <FateTotal fate={:kept} amount={@total.kept}/>
    <FateTotal fate={:discarded} amount={@total.discarded}/>
    if @total.unrecorded.weight > 0 {
      <FateTotal fate={:unrecorded} amount={@total.unrecorded}/>
    }
  </dl>
  <data_table.Table table={@table} label="Totals by species" cards={false} class="totals">
    view cell(row, field) {
      match field {
        "species" => <SpeciesCell total={row}/>
        "kept.weight" => <AmountCell amount={row.kept}/>
        "discarded.weight" => <AmountCell amount={row.discarded}/>
        else => <AmountCell amount={row.all}/>
      }
    }
  </data_table.Table>
  <p class="footnote">
    "Pick a species to see its arithmetic. Totals are rounded to 0.1 kg and to whole fish."
  </p>
}

fn row_id(total: Total) -> Text {
  if total.species is some(name) { "species {name}" } else { "unidentified" }
}

view FateTotal(fate: Fate, amount: Amount) {
  <div class="fate-{fate.name}">
    <dt>{fate_label(fate)}</dt>
    <dd>
      "{estimated_kg(amount.weight)} "
      <small>{figures.percent(amount.weight, state.grand_total.all.weight)}</small>
    </dd>
  </div>
}

view SpeciesCell(total: Total) {
  <div><NameAndBar total={total}/></div>
  if total.species is some(name) and overlap_of(name, state.findings) is some(overlap) {
    <OverlapWarning overlap={overlap}/>
  }
}

// Every bar is to the same scale, on which the heaviest row fills its cell.
view NameAndBar(total: Total) {
  live heaviest = state.species_totals.map(it => it.all.weight).max() else total.all.weight
  live label = species_label(total.species)

  <button
    class="species plain row-link"
    class.unidentified={total.species is none}
    class.breakable={@label.words().list().any(word => word.char_count() > longest_whole_word)}
    on.click={selection.pick(:species(total.species))}
  >
    {@label}
  </button>
  <span class="bar" aria-hidden="true">
    <span
      class="fate-kept"
      style.width="{100.0 * figures.ratio(total.kept.weight, @heaviest)}%"
    ></span>
    <span
      class="fate-discarded"
      style.width="{100.0 * figures.ratio(total.discarded.weight, @heaviest)}%"
    ></span>
    <span
      class="fate-unrecorded"
      style.width="{100.0 * figures.ratio(total.unrecorded.weight, @heaviest)}%"
    ></span>
  </span>
  if total.unrecorded.weight > 0 {
    <small>"{weight_of(total.unrecorded)} has no fate"</small>
  }
}

view OverlapWarning(overlap: Overlap) {
  <p class="overlap alert warning">
    <Icon name={icons.triangle_alert} width="16" height="16"/>
    <span>
      "{weight_and_number(overlap.counted)} was counted in full and "
      "{weight_and_number(overlap.scaled)} was scaled up. Check that they aren't the same fish."
    </span>
  </p>
}

fn weight_and_number(amount: Amount) -> Text { "{weight_of(amount)} ({number_of(amount)})" }

view AmountCell(amount: Amount) {
  if amount.weight == 0 {
    <span class="muted">"–"</span>
  } else {
    "{weight_of(amount)} "
    <small>{number_of(amount)}</small>
  }
}
