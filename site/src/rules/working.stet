// The arithmetic along a path, as an observer would write it out. The estimate doesn't use these
// multipliers, but promises.stet proves that it comes to their product.
import ./division { rest_weight, sampled_weight, weight_above, weight_below }
import ./entry { Entry, Kg }
import ./figures
import ./means { Mean, Setting }
import ./portion { Portion }
import ./proofs/paths { path_of }

// How a portion's samples are scaled up to the fish that they stand for.
pub data Scaling {
  source: Entry,
  sample_count: Int,
  in_samples: Kg,
  set_apart: Kg,           // All else that was taken from the source.
  counted_in_samples: Kg,  // This comes off both sides of the fraction.
  rest: Kg,
  sampled: Kg,
}

// One portion on a path. It has a scaling if it's a sample.
pub data Step { entry: Entry, scaling: Scaling? }

spec fn is_scaling_of(shown: Scaling?, portion: Portion) -> Bool {
  scaling = shown else return weight_below(portion) == 0
  scaling.rest == weight_above(portion) and scaling.sampled == weight_below(portion)
}

// Whether the step to a part has its source's multiplier if the part is a sample, and else none.
pub spec fn is_step_to(step: Step, source: Portion, part: Portion) -> Bool {
  if part.entry.kind == :sample {
    is_scaling_of(step.scaling, source)
  } else {
    step.scaling is none
  }
}

// Returns none if no sample speaks for the portion.
pub fn scaling_of(portion: Portion) -> Scaling? {
  claim if result is some(scaling) { 0 < scaling.sampled <= scaling.rest <= portion.entry.weight }
  claim is_scaling_of(result, portion)

  // The differences that are written above and below the line come to the multiplier's weights.
  claim if result is some(scaling) {
    scaling.source == portion.entry
      and scaling.source.weight - scaling.set_apart - scaling.counted_in_samples == scaling.rest
      and scaling.in_samples - scaling.counted_in_samples == scaling.sampled
  }

  if sampled_weight(portion) == 0 { return none }
  samples = portion.parts.filter(part => part.entry.kind == :sample)
  Scaling {
    source: portion.entry,
    sample_count: samples.size,
    in_samples: samples.sum(part => part.entry.weight),
    set_apart: portion.parts
      .filter(part => part.entry.kind != :sample)
      .sum(part => part.entry.weight),
    counted_in_samples: samples.sum(part => part.counted),
    rest: rest_weight(portion),
    sampled: sampled_weight(portion),
  }
}

pub fn Scaling.factor(self) -> F64 { figures.ratio(@rest, @sampled) }

// The top of the fraction, such as "2,180 − 20".
pub fn Scaling.above(self) -> Text {
  difference(@source.weight, [@set_apart, @counted_in_samples])
}

pub fn Scaling.below(self) -> Text { difference(@in_samples, [@counted_in_samples]) }

// The sign between the fraction and its multiplier, which is written to three decimals.
pub fn Scaling.sign(self) -> Str {
  if @rest.units * 1000 % @sampled.units == 0 { "=" } else { "≈" }
}

fn difference(weight: Kg, deductions: [Kg]) -> Text {
  ([weight] + deductions.filter(it => it > 0)).map(figures.recorded).join(" − ")
}

// The steps from the haul down to an entry. Those to animals counted in full have no scalings.
pub fn steps_to(haul: Portion, id: Int) -> List<Step> {
  spec stops = path_of(haul, id)
  claim result.size == stops.size
  claim every i in 0..stops.size { result[i].entry == stops[i].entry }
  claim every i in 0..stops.size {
    if i == 0 or stops[stops.size - 1].entry.kind == :counted {
      result[i].scaling is none
    } else {
      is_step_to(result[i], stops[i - 1], stops[i])
    }
  }

  path = haul.path_to(id)
  is_counted = path.last()?.entry.kind == :counted
  List.filled_by(path.size, at => {
    is_scaled = at > 0 and path[at].entry.kind == :sample and not is_counted
    Step { entry: path[at].entry, scaling: if is_scaled { scaling_of(path[at - 1]) } else { none } }
  })
}

// The entries that give the entry with this id its mean weight.
pub fn givers_to(haul: Portion, id: Int) -> List<Entry> {
  path = haul.path_to(id)
  end = path.last() else return []
  Setting.at_end_of(path).givers(end.entry)
}

// The portions that a path goes through, such as "Haul 1 → Discards → Basket 2".
pub fn route(steps: [Step]) -> Text {
  steps.filter(step => not step.entry.kind.is_tally()).map(step => step.entry.name).join(" → ")
}

pub fn factors(steps: [Step]) -> List<F64> { steps.filter_map(step => step.scaling?.factor()) }

pub fn multiplier(steps: [Step]) -> F64 {
  var product = 1.0
  for factor in factors(steps) { product *= factor }
  product
}

// Writes a sum such as "5.4 kg × 40 × 5 = 1,080.0 kg". The sign is ≈ unless the figures give the
// answer just as they're written.
pub fn equation(start: Str, factors: [F64], answer: Str, unit: Str) -> Text {
  var text = "{start} {unit}", product = as_written(start)
  for factor in factors {
    text.add(" × {figures.factor(factor)}")
    product *= as_written(figures.factor(factor))
  }

  "{text} {sign_between(product, answer)} {answer} {unit}"
}

// Writes a sum such as "20 kg ÷ (10 kg ÷ 12) = 24 fish". The mean weight stays a fraction, since it
// isn't rounded.
pub fn number_equation(weight: Kg, mean: Mean) -> Text {
  answer = figures.part_fish(mean.fish_in(weight))
  sign = sign_between(figures.ratio(weight, mean.weight) * F64(mean.count), answer)
  "{figures.recorded(weight)} kg ÷ {fraction_of(mean)} {sign} {answer} fish"
}

// Writes a sum such as "10 fish × (64 kg ÷ 3) ≈ 213.33 kg".
pub fn weight_equation(count: Int, mean: Mean, weight: Kg) -> Text {
  answer = figures.recorded(weight)
  sign = sign_between(figures.ratio(mean.weight, 1) * F64(count) / F64(mean.count), answer)
  "{count.with_commas()} fish × {fraction_of(mean)} {sign} {answer} kg"
}

fn fraction_of(mean: Mean) -> Text {
  "({figures.recorded(mean.weight)} kg ÷ {mean.count.with_commas()})"
}

fn sign_between(exact: F64, answer: Str) -> Str {
  if (exact - as_written(answer)).abs() <= exact * 1e-12 { "=" } else { "≈" }
}

// A figure such as "<0.1" isn't a number, and so equals no product.
fn as_written(figure: Str) -> F64 { figure.replace(",", "").to_float() else 0.0 }
