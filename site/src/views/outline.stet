// The tree as an indented list, which is easier than the diagram on a phone or a screen reader.
import extra/tree_view { Item }
import ../rules/portion { Portion }
import ../selection
import ../state
import ./words { EntryIcon, weight_on_deck }

pub view Outline() {
  live picked = if selection.focus is some(:card(:entry(id))) { "{id}" } else { "" }

  <tree_view.Tree
    class="outline"
    label="Outline of the haul"
    items={[item_of(state.haul.root)]}
    open={state.haul.root.entries().map(entry => "{entry.id}")}
    selected={@picked}
    selects_branches={true}
    on.select={if value.to_int() is some(id) { selection.pick(:card(:entry(id))) }}
  >
    view text(row) {
      if row.id.to_int() is some(id) and state.haul.find(id) is some(portion) {
        <span class="symbol fate-{state.haul.fate_of(portion.entry.id).name}">
          <EntryIcon entry={portion.entry}/>
        </span>
      }
      <tree_view.Label row={row}/>
    }
  </tree_view.Tree>
}

fn item_of(portion: Portion) -> Item {
  Item {
    id: "{portion.entry.id}",
    label: portion.entry.name,
    detail: weight_on_deck(portion.entry),
    children: portion.parts.map(item_of),
  }
}
