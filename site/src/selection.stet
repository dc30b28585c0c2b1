// What's picked in the diagram or the totals, and which tab of the panel shows.
import ./rules/focus { Focus, lit_cards }
import ./rules/layout { Subject }
import ./state

pub table Tab | label: Str {
  totals      | "Totals"
  details     | "Details"
  outline     | "Outline"
}

var picked: Focus? = none
pub var tab = Tab.totals

pub live lit = if @picked is some(focus) {
  lit_cards(state.haul, state.findings, focus)
} else {
  Set<Subject>()
}

// A change or an Undo can take away what was picked.
pub live focus = if @lit.is_empty() { none } else { @picked }

// What was picked has an id, which would mean something else in another haul.
task clear_with_haul {
  restart on state.sheet_id

  clear()
}

pub fn pick(focus: Focus) {
  @picked = focus
  @tab = :details
}

pub fn show(tab: Tab) { @tab = tab }

pub fn clear() {
  @picked = none
  @tab = :totals
}

pub fn is_dimmed(subject: Subject) -> Bool { not @lit.is_empty() and not @lit.has(subject) }
