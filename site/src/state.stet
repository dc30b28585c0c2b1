// The haul that's open, and all that follows from it.
import ./rules/estimate { estimate }
import ./rules/examples
import ./rules/layout { lay_out }

pub var haul = examples.sorted_trawl()

pub live findings = estimate(@haul.root)
pub live layout = lay_out(@haul.root, @findings)
