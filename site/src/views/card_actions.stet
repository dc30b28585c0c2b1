// The buttons that change what a card shows.
import icons { Icon }
import widgets/menus
import ../editing
import ../rules/entry { Entry, Kind }
import ../rules/haul { haul_id }
import ../rules/refusals
import ../rules/wires { Wire }
import ../state
import ./words { KindIcon, kg }

table adding_label(kind: Kind) -> Str {
  :sorted  => "Sort out a portion"
  :sample  => "Take a sample"
  :species => "Record a species"
  :counted => "Count animals in full"
}

pub view EntryButtons(entry: Entry) {
  <div class="entry-buttons">
    <button class="small" on.click={editing.begin_correcting(entry.id)}>
      <Icon name={icons.pencil}/>"Correct"
    </button>
    if entry.id != haul_id {
      <MoveMenu id={entry.id}/>
      <button class="small" on.click={editing.remove(entry.id)}>
        <Icon name={icons.trash_2}/>"Remove"
      </button>
    }
  </div>
}

// This rewires an entry without a drag.
view MoveMenu(id: Int) {
  live sources = Wire.to(id).targets(state.haul).filter_map(source_id => state.haul.find(source_id))

  <menus.Menu class="small" popup_label="Portions with room for it">
    view label() {
      <Icon name={icons.spline}/>
      "Rewire"
    }
    for source in @sources key source.entry.id {
      <menus.MenuItem on.click={editing.move(id, source.entry.id)}>
        "From {source.entry.name} ({kg(source.left())} left)"
      </menus.MenuItem>
    }
    if @sources.is_empty() {
      <menus.MenuItem disabled on.click={}>{why_none(id)}</menus.MenuItem>
    }
  </menus.Menu>
}

fn why_none(id: Int) -> Text {
  animals = Wire.to(id).stranded_animals(state.haul)
  if animals.is_empty() { return "No other portion has room for it" }
  "That would leave {refusals.listed(animals)} with no mean weight"
}

pub view AddButtons(source_id: Int) {
  <div class="add-buttons">
    for kind in Kind.all {
      <button on.click={editing.begin_adding(source_id, kind: kind)}>
        <KindIcon kind={kind}/>{adding_label(kind)}
      </button>
    }
  </div>
}
