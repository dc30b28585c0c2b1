// The haul's weight as one bar, split by how each kilogram is known.
import ../rules/entry { Kg }
import ../rules/figures
import ../state
import ./words { estimated_kg }

data Piece { key label: Text, style: Literal, weight: Kg }

pub view BalanceBar() {
  live haul_weight = state.haul.root.entry.weight
  live pieces = [
    Piece { style: "scaled", label: "Scaled up from samples", weight: state.balance.scaled },
    Piece { style: "weighed", label: "Weighed whole", weight: state.balance.weighed },
    Piece { style: "counted", label: "Counted in full", weight: state.balance.counted },
    Piece { style: "unidentified", label: "Unidentified", weight: state.balance.unidentified },
  ].filter(it => it.weight > 0)

  <section class="balance" aria-label="How the haul's weight is known">
    <dl>
      <div class="whole"><dt>"Whole haul"</dt><dd>{estimated_kg(@haul_weight)}</dd></div>
      for piece in @pieces {
        <div class={piece.style}>
          <dt>{piece.label}</dt>
          <dd>
            "{estimated_kg(piece.weight)} "
            <small>{figures.percent(piece.weight, @haul_weight)}</small>
          </dd>
        </div>
      }
    </dl>
    <div class="bar" aria-hidden="true">
      for piece in @pieces {
        <span
          class={piece.style}
          style.width="{100.0 * figures.ratio(piece.weight, @haul_weight)}%"
        ></span>
      }
    </div>
  </section>
}
