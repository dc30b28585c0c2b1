// Works out the weights of animals that were counted in full and not weighed.
import ./entry { Entry, Kg, least_weight }
import ./haul { Refusal }
import ./means { Setting }
import ./portion { Portion }
import ./proofs/givers { givers_in }
import ./proofs/weights { can_be_weighed, has_room, has_weight, is_weighing, milligrams_in }

// The same haul, with a weight worked out for each entry that has none.
pub fn weigh(typed: Portion) -> Portion fails Refusal {
  claim succeeds == can_be_weighed(typed, Setting {})
  claim if succeeds { is_weighing(typed, Setting {}, result) }

  weighed(typed, Setting {}) catch :no_mean(_) {
    fail Refusal.no_mean(without_mean(typed, Setting {}))
  }
}

fn weighed(typed: Portion, setting: Setting) -> Portion fails Refusal {
  claim succeeds == can_be_weighed(typed, setting)
  claim if succeeds { is_weighing(typed, setting, result) }

  // Most portions have no animals counted in full, and so have nothing to work out.
  proof if typed.counted == 0 { weights.nothing_to_work_out(typed, setting) }
  if typed.counted == 0 { return copy typed }
  inside = setting.enter(typed.entry, typed.parts)
  check_room(typed.entry, inside)
  weight = weight_of(typed.entry, setting) else panic("its source's room was checked")
  parts = typed.parts.map(part => weighed(part, inside))
  Portion(Entry { ..typed.entry, weight }, parts) catch _ { panic("its room was checked") }
}

// Returns none if the entry wasn't weighed and has no mean weight.
fn weight_of(entry: Entry, setting: Setting) -> Kg? {
  claim (result is not none) == has_weight(entry, givers_in(setting, entry))
  claim if result is some(weight) { weight.units == milligrams_in(entry, setting) }

  if entry.is_weighed { return entry.weight }
  max((try setting.mean_for(entry)).weight_of(try entry.count), least_weight)
}

// Fails unless each of a portion's parts has a weight, and they fit in it together.
fn check_room(source: Entry, inside: Setting) fails Refusal {
  claim succeeds == has_room(source, inside)

  // A million animals may each come out at a thousand tonnes, and a few such sums overflow an Int.
  var milligrams: i128 = 0
  for at, part in inside.parts {
    invariant milligrams == inside.parts[..at].sum(it => milligrams_in(it.entry, inside))
    invariant every it in inside.parts[..at] { has_weight(it.entry, givers_in(inside, it.entry)) }

    weight = weight_of(part.entry, inside) else fail Refusal.no_mean([part.entry])
    milligrams += weight.units
  }

  if milligrams > source.weight.units {
    animals = inside.parts.map(part => part.entry).filter(it => not it.is_weighed)
    fail Refusal.too_heavy(source, milligrams, animals)
  }
}

fn without_mean(portion: Portion, setting: Setting) -> List<Entry> {
  if weight_of(portion.entry, setting) is none { return [portion.entry] }
  inside = setting.enter(portion.entry, portion.parts)
  portion.parts.flat_map(part => without_mean(part, inside))
}

// The notes hold unweighed animals at the least weight, so their own refusal of a change would
// understate the excess. This gives the one that the worked-out weights call for.
pub fn restated(refusal: Refusal, typed: Portion) -> Refusal {
  :misfit(:outweighed(source, parts)) = refusal else return copy refusal
  if parts.all(part => part.entry.is_weighed) { return copy refusal }
  path = typed.path_to(source.id)
  outside = Setting.at_end_of(path)

  // Its pool has neither its old self, nor a sample that was being rewired into it.
  gone = [source.id] + parts.map(part => part.entry.id)
  others = outside.parts.filter(part => not gone.has(part.entry.id))
  check_room(source, Setting { ..outside, parts: others }.enter(source, parts)) catch fuller {
    return fuller
  }

  panic("a worked-out weight is never less than the least")
}
