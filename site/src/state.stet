// The haul that's open, and all that follows from it.
import ./rules/estimate { estimate }
import ./rules/examples
import ./rules/layout { lay_out }
import ./rules/totals { balance_of, by_species, total_of }

pub var haul = examples.sorted_trawl()

pub live findings = estimate(@haul.root)
pub live layout = lay_out(@haul.root, @findings)
pub live species_totals = by_species(@findings)
pub live grand_total = total_of(none, @findings)
pub live balance = balance_of(@findings)
