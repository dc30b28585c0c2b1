// The notices about work that couldn't be saved.
import ../saving

pub const unsaved_warning = "Your changes couldn't be saved on this device."

pub view SaveNotices() {
  if saving.is_unsaved {
    <div class="unsaved alert danger" role="alert">
      <p>
        <b>{unsaved_warning}</b>
        " Keep this tab open. Once there's room, your next change saves them."
      </p>
    </div>
  }
  if not saving.lost_names.is_empty() {
    <div class="lost alert warning" role="alert">
      <p>
        <b>"{saving.lost_names.join(" and ")} lost changes."</b>
        " This tab couldn't save them, and another tab's work has taken their place."
      </p>
      <button on.click={saving.forget_lost_names()}>"Dismiss"</button>
    </div>
  }
}
