// How weights, numbers and multipliers are written and read.
import ./entry { Fish, Kg, milligrams_in_a_hundredth, units_in_a_fish }

const milligrams_in_a_tenth = 100_000

// A weight from the scale, with no needless zeros, such as "1,250" or "3.05".
pub fn recorded(weight: Kg) -> Text { recorded_milligrams(weight.units) }

pub fn recorded_milligrams(milligrams: i128) -> Text {
  trimmed(Int((milligrams + milligrams_in_a_hundredth / 2) / milligrams_in_a_hundredth), 2)
}

// An estimate, always to one decimal so that a column of them lines up.
pub fn estimated(weight: Kg) -> Text {
  tenths = rounded(weight.units, milligrams_in_a_tenth)
  if tenths == 0 and weight > 0 { "<0.1" } else { with_places(tenths, 1) }
}

// A mean weight, to at most six decimals.
pub fn fine(weight: Kg) -> Text { trimmed(weight.units, 6) }

// A total's number, to the nearest fish.
pub fn whole_fish(number: Fish) -> Text { rounded(number.units, units_in_a_fish).with_commas() }

// One path's number, to at most two decimals, so that a reader can add the paths up.
pub fn part_fish(number: Fish) -> Text { trimmed(rounded(number.units, units_in_a_fish / 100), 2) }

// A multiplier, to at most three decimals.
pub fn factor(value: F64) -> Text {
  trimmed((value * 1000.0).round().to_int() else panic("a multiplier is at most 100 million"), 3)
}

// A share never rounds to nothing or to everything unless that's what it is.
pub fn percent(part: Kg, whole: Kg) -> Text {
  tenths = (2000 * part.units + whole.units) / (2 * whole.units)
  if tenths == 0 and part > 0 { return "<0.1%" }
  if tenths == 1000 and part < whole { return ">99.9%" }
  "{trimmed(tenths, 1)}%"
}

pub fn ratio(part: Kg, whole: Kg) -> F64 { F64(part.units) / F64(whole.units) }

fn rounded(units: Int, step: Int) -> Int { (units + step / 2) / step }

fn with_places(units: Int, places: Int) -> Text {
  one = Int(10).pow(places)
  "{(units / one).with_commas()}.{(units % one).zero_pad(places)}"
}

fn trimmed(units: Int, places: Int) -> Text {
  if places == 0 { return units.with_commas() }
  if units % 10 == 0 { trimmed(units / 10, places - 1) } else { with_places(units, places) }
}

expect [recorded(1250), recorded(3.05), recorded(3.5), recorded(0)] == ["1,250", "3.05", "3.5", "0"]

expect [estimated(1250), estimated(3.05), estimated(0.04), estimated(0)]
  == ["1,250.0", "3.1", "<0.1", "0.0"]

expect [whole_fish(1234.5), whole_fish(1.4999), part_fish(1234.5), part_fish(6.6667), part_fish(7)]
  == ["1,235", "1", "1,234.5", "6.67", "7"]

expect [factor(80.0), factor(100.0 / 3.0), factor(1234.5)] == ["80", "33.333", "1,234.5"]

expect [percent(1, 3), percent(1, 9000), percent(8999, 9000), percent(2, 2)]
  == ["33.3%", "<0.1%", ">99.9%", "100%"]
