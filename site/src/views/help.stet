// The dialog that explains the method.
import widgets/dialog
import widgets/shortcuts
import ../commands
import ../rules/entry { Kind }
import ../rules/raising { max_raise_percent }
import ./words { KindIcon, kind_hint, kind_label }

pub view Help() {
  <dialog.Dialog class="help" aria-label="How it works" on.close={commands.set_help(false)}>
    <h2 tabindex="-1" autofocus>"How it works"</h2>
    <p>
      "An observer can examine only a few baskets from a haul of many tons. Draw what happened on deck, "
      "and each basket is scaled up by the weight that it stands for, divided by its own. "
      "A ribbon is as thick as the share of the haul that its branch stands for."
    </p>
    <h3>"Four things can be taken from a portion"</h3>
    <ul class="kind-list">
      for kind in Kind.all {
        <li><KindIcon kind={kind}/><span><b>"{kind_label(kind)}. "</b>{kind_hint(kind)}</span></li>
      }
    </ul>
    <h3>"No fish is counted twice"</h3>
    <ul>
      <li>"What's taken from a portion can never outweigh it."</li>
      <li>
        "Animals counted in full enter the total once. If one came up in a basket, its weight comes off both the basket and what that stands for."
      </li>
      <li>
        "A portion with no sample stays unidentified, and borrows nothing from its neighbors."
      </li>
    </ul>
    <h3>"Mean weights"</h3>
    <p>
      "Leave out a species' number, or the weight of animals counted in full, and it's worked out from "
      "alike fish that have both, in the same portion or else its pooled samples. It then reads “about”. "
      "Alike fish are taken to be of one size, so put different sizes in separate sorted portions."
    </p>
    <h3>"A basket's weight gives a little"</h3>
    <p>
      "If a species, or animals counted in full, overfill their sample by {max_raise_percent}% or less as you add "
      "or correct them, the sample is raised to the sum of its parts, and the page says so. "
      "That takes a typed weight for each of those parts."
    </p>
    <h3>"Keys"</h3>
    <shortcuts.Sheet commands={commands.all}/>
    <footer>
      <small class="muted">"Your hauls are kept in this browser, and are sent nowhere."</small>
      <button class="primary" on.click={commands.set_help(false)}>"Close"</button>
    </footer>
  </dialog.Dialog>
}
