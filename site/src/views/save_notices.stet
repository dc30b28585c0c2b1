// The notices about work that couldn't be saved.
import ../state

pub const unsaved_warning = "Your changes couldn't be saved on this device."

pub view SaveNotices() {
  if state.is_unsaved {
    <div class="unsaved alert danger" role="alert">
      <p>
        <b>{unsaved_warning}</b>
        " Keep this tab open. Once there's room, your next change saves them."
      </p>
    </div>
  }
  if not state.lost.is_empty() {
    <div class="lost alert warning" role="alert">
      <p>
        <b>"{state.lost.join(" and ")} lost changes."</b>
        " This tab couldn't save them, and another tab's work has taken their place."
      </p>
      <button on.click={state.dismiss_lost()}>"Dismiss"</button>
    </div>
  }
}
