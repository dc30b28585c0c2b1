// The menu that lists the hauls in the logbook.
import icons { Icon }
import widgets/menus
import ../editing
import ../saving
import ../state
import ./words { kg }

pub view HaulMenu() {
  <menus.Menu class="haul-menu" aria-label="Hauls" popup_label="Hauls">
    view label() {
      <span>{state.haul.name()}</span>
      <Icon name={icons.chevron_down}/>
    }
    for sheet in state.sheets {
      <menus.RadioItem checked={sheet.id == state.sheet_id} on.click={saving.open(sheet.id)}>
        "{sheet.haul.name()} ({kg(sheet.haul.root.entry.weight)})"
      </menus.RadioItem>
    }
    <hr/>
    <menus.MenuItem disabled={state.sheets.size == 1} on.click={editing.delete_haul()}>
      <Icon name={icons.trash_2}/>
      "Delete this haul"
    </menus.MenuItem>
  </menus.Menu>
}
