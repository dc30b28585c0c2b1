// The bar along the top of the page.
import icons { Icon }
import ../commands
import ../editing
import ../history
import ./file_menu { FileButtons }
import ./haul_menu { HaulMenu }

pub view TopBar() {
  <header class="top-bar">
    <h1><img src="/icon.svg" alt=""/><span>"Catch Sampling Tree"</span></h1>
    <HaulMenu/>
    <button class="new-haul" aria-label="New haul" on.click={editing.begin_haul()}>
      <Icon name={icons.plus}/><span>"New haul"</span>
    </button>
    <div class="tools dark">
      <button
        class="ghost icon"
        aria-label="Undo"
        data-tip="Undo"
        disabled={not history.can_undo}
        on.click={editing.undo()}
      >
        <Icon name={icons.undo_2}/>
      </button>
      <button
        class="ghost icon"
        aria-label="Redo"
        data-tip="Redo"
        disabled={not history.can_redo}
        on.click={editing.redo()}
      >
        <Icon name={icons.redo_2}/>
      </button>
      <FileButtons/>
      <button
        class="ghost icon"
        aria-label="How it works"
        data-tip="How it works"
        on.click={commands.set_help(true)}
      >
        <Icon name={icons.circle_question_mark}/>
      </button>
    </div>
  </header>
}
