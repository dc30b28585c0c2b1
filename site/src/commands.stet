// The keyboard's shortcuts.
import widgets/shortcuts { Command }
import ./editing
import ./rules/haul { haul_id }
import ./selection
import ./state
import ./wiring

pub type Action = take_from | correct | remove | let_go | undo | redo | help

pub const all: List<Command<Action>> = [
  Command { id: Action.take_from, label: "Take from the picked portion", keys: "t" },
  Command { id: Action.correct, label: "Correct the picked card", keys: "c" },
  Command { id: Action.remove, label: "Remove the picked card", keys: "delete" },
  Command { id: Action.let_go, label: "Let go of a card or a wire", keys: "escape" },
  Command { id: Action.undo, label: "Undo", keys: "mod+z" },
  Command { id: Action.redo, label: "Redo", keys: "mod+shift+z" },
  Command { id: Action.help, label: "How it works", keys: "?" },
]

pub var shows_help = false

pub fn set_help(is_shown: Bool) { @shows_help = is_shown }

pub fn run(action: Action) {
  picked_id: Int? = if selection.focus is some(:card(:entry(id))) { id } else { none }
  match action {
    :take_from => editing.begin_adding(picked_portion())
    :correct => if picked_id is some(id) { editing.begin_correcting(id) }
    :remove => if picked_id is some(id) { editing.remove(id) }
    :let_go => if wiring.wire is none { selection.clear() } else { wiring.cancel() }
    :undo => editing.undo()
    :redo => editing.redo()
    :help => set_help(true)
  }
}

// Nothing is taken from a tally, so its source stands in for it.
fn picked_portion() -> Int {
  some(:card(:entry(id) | :leftover(id))) = selection.focus else return haul_id
  state.haul.root.path_to(id).last_where(it => not it.entry.kind.is_tally())?.entry.id else haul_id
}
