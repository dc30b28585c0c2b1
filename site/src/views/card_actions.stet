// The buttons that change what a card shows.
import icons { Icon }
import ../editing
import ../rules/entry { Entry, Kind }
import ../rules/haul { haul_id }
import ./words { KindIcon }

table adding_label(kind: Kind) -> Str {
  :sorted  => "Sort out a portion"
  :sample  => "Take a sample"
  :species => "Record a species"
  :counted => "Count animals in full"
}

pub view EntryButtons(entry: Entry) {
  <div class="entry-buttons">
    <button class="small" on.click={editing.begin_correcting(entry.id)}>
      <Icon name={icons.pencil}/>"Correct"
    </button>
    if entry.id != haul_id {
      <button class="small" on.click={editing.remove(entry.id)}>
        <Icon name={icons.trash_2}/>"Remove"
      </button>
    }
  </div>
}

pub view AddButtons(source_id: Int) {
  <div class="add-buttons">
    for kind in Kind.all {
      <button on.click={editing.begin_adding(source_id, kind: kind)}>
        <KindIcon kind={kind}/>{adding_label(kind)}
      </button>
    }
  </div>
}
