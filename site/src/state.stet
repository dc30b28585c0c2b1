// The haul that's open, and all that follows from it.
import extra/undo
import ./rules/estimate { estimate }
import ./rules/examples
import ./rules/haul { Haul }
import ./rules/layout { lay_out }
import ./rules/totals { balance_of, by_species, total_of }

pub var haul = examples.sorted_trawl()
var history = undo.History<Haul>.new()

pub live can_undo = @history.can_undo()
pub live can_redo = @history.can_redo()

pub live findings = estimate(@haul.root)
pub live layout = lay_out(@haul.root, @findings)
pub live species_totals = by_species(@findings)
pub live grand_total = total_of(none, @findings)
pub live balance = balance_of(@findings)

pub fn change_to(changed: Haul) { @history.change(edit @haul, it => it = changed) }

pub fn step_back() { @history.undo(edit @haul) }

pub fn step_forward() { @history.redo(edit @haul) }
