// The haul that's open, all that follows from it, and the ways to add, change or delete one.
import ./folding
import ./history
import ./rules/estimate { estimate }
import ./rules/haul { Haul }
import ./rules/layout { lay_out }
import ./rules/totals { balance_of, by_species, total_of }
import ./saving { Outdated }
import ./screen

live sheet = saving.book.sheet(saving.open_id)

pub live sheets = saving.book.sheets
pub live sheet_id = @sheet.id

pub live haul = @sheet.haul
pub live findings = estimate(@haul.root)

pub live layout = lay_out(
  @haul.root,
  @findings,
  least_width: if screen.is_narrow { 0.0 } else { 900.0 },
  folded: folding.folded,
)

pub live species_totals = by_species(@findings)
pub live grand_total = total_of(none, @findings)
pub live balance = balance_of(@findings)

pub fn add_haul(haul: Haul) { saving.open(history.save_step(it => it.add(haul))) }

pub fn change_to(changed: Haul) fails Outdated {
  if changed == @haul { return }
  seen = copy @sheet
  if not history.save_step(it => it.put(seen, changed)) { fail Outdated {} }
}

pub fn delete_open_haul() fails Outdated {
  seen = copy @sheet
  if not history.save_step(it => it.remove(seen)) { fail Outdated {} }
}
