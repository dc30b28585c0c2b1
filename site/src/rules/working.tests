import ./builders { animals, basket, fish, heap }
import ./changes { Change, haul_after }
import ./estimate { estimate }

test "what was set apart comes off the top, and an animal in a basket off both sides" {
  baskets = [basket(30, [animals("Skate", 10, 1)]), basket(20)]
  scaling = scaling_of(heap(1000, [heap(150), animals("Shark", 40, 1)] + baskets))
    else panic("it has samples")
  expect (scaling.above(), scaling.below()) == ("1,000 − 190 − 10", "50 − 10")
  expect scaling.factor() == 20.0
}

test "a portion with no sample has no multiplier" {
  expect scaling_of(heap(1000, [fish("Cod", 30, 10)])) is none
}

test "an equation says when it's been rounded" {
  expect equation("5.4", [40.0, 5.0], "1,080.0", "kg") == "5.4 kg × 40 × 5 = 1,080.0 kg"
  expect equation("3", [100.0 / 3.0], "100.0", "kg") == "3 kg × 33.333 ≈ 100.0 kg"
  expect equation("3", [2.5], "8", "fish") == "3 fish × 2.5 ≈ 8 fish"
}

test "the working for any finding gives its estimate" (changes: List<Change>, seed: u32?) {
  haul = haul_after(changes, seed).root
  for finding in estimate(haul) {
    steps = steps_to(haul, finding.record.id)
    worked_out = F64(finding.record.weight.units) * multiplier(steps)
    expect (worked_out - F64(finding.weight.units)).abs() < 100.0
    for scaling in steps.filter_map(step => step.scaling) {
      expect scaling.source.weight - scaling.set_apart - scaling.counted_in_samples == scaling.rest
      expect scaling.in_samples - scaling.counted_in_samples == scaling.sampled
    }
  }
}

// Works out a difference such as "2,180 − 20", as a reader would.
fn read_difference(text: Str) -> F64 {
  var left = 0.0
  for at, term in text.split_text(" − ") {
    value = term.replace(",", "").to_float() else panic("{term} isn't a number")
    left += if at == 0 { value } else { -value }
  }

  left
}

test "any fraction, as it's written, gives the multiplier that's written beside it" (
  changes: List<Change>,
  seed: u32?,
) {
  haul = haul_after(changes, seed)
  for entry in haul.root.entries() {
    scaling = steps_to(haul.root, entry.id).last()?.scaling else continue
    quotient = read_difference(scaling.above()) / read_difference(scaling.below())
    shown = read_difference(figures.factor(scaling.factor()))
    rounding = if scaling.sign() == "=" { 0.0 } else { 0.0005 }
    expect (quotient - shown).abs() <= rounding + quotient * 1e-7
  }
}

test "any count, times the multipliers on its path, gives its number" (
  changes: List<Change>,
  seed: u32?,
) {
  haul = haul_after(changes, seed).root
  for finding in estimate(haul) {
    count = finding.record.count else continue
    number = finding.number else panic("a count gives a number")
    worked_out = F64(count) * multiplier(steps_to(haul, finding.record.id))

    // The number follows the weight, which may be off by 34 mg.
    fish_in_34_mg = 34.0 * F64(count) / F64(finding.record.weight.units)
    expect (worked_out - F64(number.units) / 10_000.0).abs() <= 0.00005 + fish_in_34_mg
  }
}

test "a number from a mean weight says when it's been rounded" {
  mean = Mean { weight: 2, count: 3 }
  expect number_equation(1, mean) == "1 kg ÷ (2 kg ÷ 3) = 1.5 fish"
  expect number_equation(0.01, mean) == "0.01 kg ÷ (2 kg ÷ 3) ≈ 0.02 fish"
  expect figures.fine(mean.rounded()) == "0.666667"
}
