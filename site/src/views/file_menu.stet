// Downloading a haul's figures, and taking a haul to another device.
import browser
import icons { Icon }
import uploads
import widgets/menus
import widgets/toasts
import ../rules/haul_file
import ../rules/reports
import ../state

fn download(text: Str, ending: Str) { Files.download(File([text], "{state.haul.name()}{ending}")) }

action open_file(file: File) {
  queue if running

  text = if Files.size(file) <= haul_file.most_bytes { await Files.read_text(file) } else { none }
  if haul_file.read(text else "") is some(haul) {
    state.add_haul(haul)
    toasts.show("Added {haul.name()} to your hauls.", kind: :success)
  } else {
    toasts.show("That file isn't a haul from this page, or its weights don't add up.", kind: :error)
  }
}

pub view FileButtons() {
  <uploads.FileButton
    class="ghost icon"
    aria-label="Open a haul file"
    data-tip="Open a haul file"
    accept=".json"
    on.files={for file in value { open_file(file) }}
  >
    <Icon name={icons.folder_open}/>
  </uploads.FileButton>
  <menus.Menu class="ghost icon" aria-label="Download" data-tip="Download">
    view label() { <Icon name={icons.download}/> }
    <menus.MenuItem on.click={download(reports.totals_csv(state.haul), " totals.csv")}>
      "Totals, as CSV"
    </menus.MenuItem>
    <menus.MenuItem on.click={download(reports.paths_csv(state.haul), " paths.csv")}>
      "Each path's arithmetic, as CSV"
    </menus.MenuItem>
    <menus.MenuItem on.click={download(haul_file.write(state.haul), ".json")}>
      "This haul, to open elsewhere"
    </menus.MenuItem>
  </menus.Menu>
}
