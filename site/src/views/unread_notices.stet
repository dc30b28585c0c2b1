// The notices about saved work that couldn't be read.
import browser
import ../rules/salvage { Salvage }
import ../unread

pub view UnreadNotices() {
  <div class="unread-notices">
    for it in unread.texts {
      <div class="unread alert warning" role="alert">
        <p>
          <b>{headline(it.salvage)}</b>
          if it.salvage.book is none {
            " The page went back to the examples or an older copy."
          } else {
            " All that could be read was opened."
          }
          " The saved text is kept until you dismiss this, and is then deleted."
        </p>
        <button on.click={Files.download(File([it.text], "Unread logbook.txt"))}>
          "Download the saved text"
        </button>
        <button on.click={unread.dismiss_text(it.digest)}>"Dismiss"</button>
      </div>
    }
  </div>
}

fn headline(salvage: Salvage) -> Text {
  if salvage.book is none { return "None of your saved hauls could be read." }
  if salvage.lost == 0 { return "Part of the saved text couldn't be read." }
  hauls = salvage.lost.with_noun("saved haul", "saved hauls")
  "{if salvage.is_count_sure { "" } else { "At least " }}{hauls} couldn't be read."
}
