import ./builders { cod_tow, halibut_tow, mixed_tow, pollock_tow, ten_baskets }
import ./changes { Change, haul_after }
import ./examples
import ./ledger { plain_number }

fn lines(text: Str) -> List<Text> {
  (text.strip_prefix(byte_order_mark) else "").lines().map(line => line.trim().replace(`"`, ""))
}

test "the totals have a row for each species and fate" {
  rows = lines(totals_csv(examples.sorted_trawl()))
  expect rows.size == 12
  expect rows[1..3] == [
    "North Sea trawl,Haddock,kept,3400,6320,0,no",
    "North Sea trawl,Haddock,discarded,480,4080,0,no",
  ]
  expect rows[11] == "North Sea trawl,Unidentified,discarded,460,,460,no"
}

test "each path has its multiplier" {
  rows = lines(paths_csv(examples.sorted_trawl()))
  expect rows.size == 13
  expect rows[7]
    == "North Sea trawl → Discard chute,Flapper skate,discarded,counted,20,1,1.000000,20,1,"
  expect rows[9]
    == "North Sea trawl → Discard chute → Basket 3 → Small fish,Whiting,discarded,sampled,4.5,31,240.000000,1080,7440,"
}

test "each fate's row has its own weight, number and uncounted weight" {
  expect lines(totals_csv(mixed_tow()))[1..] == [
    "Mixed tow,Cod,kept,360,120,0,no",
    "Mixed tow,Cod,discarded,187,2,180,no",
    "Mixed tow,Cod,unrecorded,25,,25,no",
    "Mixed tow,Halibut,kept,10,1,0,no",
    "Mixed tow,Unidentified,kept,60,,60,no",
    "Mixed tow,Unidentified,discarded,193,,193,no",
    "Mixed tow,Unidentified,unrecorded,1165,,1165,no",
  ]
}

test "each path's row has its own fate and basis" {
  expect lines(paths_csv(mixed_tow()))[1..] == [
    "Mixed tow → Hold,Halibut,kept,counted,10,1,1.000000,10,1,",
    "Mixed tow → Hold → Basket,Cod,kept,sampled,18,6,20.000000,360,120,",
    "Mixed tow → Hold → Basket,Cod,discarded,sampled,9,,20.000000,180,,",
    "Mixed tow → Hold → Basket,Unidentified,kept,sampled,3,,20.000000,60,,",
    "Mixed tow → Chute,Cod,discarded,weighed,7,2,1.000000,7,2,",
    "Mixed tow → Chute,Unidentified,discarded,weighed,193,,1.000000,193,,",
    "Mixed tow,Cod,unrecorded,weighed,25,,1.000000,25,,",
    "Mixed tow,Unidentified,unrecorded,weighed,1165,,1.000000,1165,,",
  ]
}

test "the paths' numbers keep their fractions, so that a spreadsheet adds them up to the total" {
  expect lines(paths_csv(ten_baskets()))[1].ends_with(",10,1,1.400000,14,1.4,")
  expect lines(totals_csv(ten_baskets()))[1..] == ["Small tow,Cod,kept,140,14,0,no"]
}

test "both files say where a mean weight gave a number" {
  expect lines(totals_csv(pollock_tow())) == [
    "Haul,Species,Fate,Estimated kg,Estimated number,Kg not in that number,Uses a mean weight",
    "Tow,Walleye pollock,kept,31500,37800,0,yes",
    "Tow,Arrowtooth flounder,discarded,10500,9450,0,no",
  ]
  expect lines(paths_csv(pollock_tow())) == [
    "Path,Species,Fate,Basis,Kg on deck,Number on deck,Multiplier,Estimated kg,Estimated number,Mean kg",
    "Tow → Basket,Walleye pollock,kept,sampled,20,,1050.000000,21000,25200,0.833333",
    "Tow → Basket,Walleye pollock,kept,sampled,10,12,1050.000000,10500,12600,",
    "Tow → Basket,Arrowtooth flounder,discarded,sampled,10,9,1050.000000,10500,9450,",
  ]
  expect lines(paths_csv(cod_tow()))[4].ends_with(",30,,100.000000,3000,3000,1.000000")
}

test "both files say where a mean weight gave a weight" {
  expect lines(totals_csv(halibut_tow()))[1..]
    == ["Tow,Cod,kept,9722.67,4861,0,no", "Tow,Halibut,kept,277.33,13,0,yes"]
  expect lines(paths_csv(halibut_tow()))[2..] == [
    "Tow,Halibut,kept,counted,64,3,1.000000,64,3,",
    "Tow,Halibut,kept,counted,,10,1.000000,213.33,10,21.333333",
  ]
}

test "any total's number is the nearest fish to its numbers on deck times their multipliers" (
  changes: List<Change>,
  seed: u32?,
) {
  haul = haul_after(changes, seed)
  for row in lines(totals_csv(haul))[1..] {
    [_, species, fate, _, number, _, _] = row.split(',').list() else panic("a row has seven cells")
    var worked_out = 0.0, leeway = 0.5
    for record in estimate(haul.root).map(it => it.record) {
      if record.species != species or record.fate.name != fate { continue }
      count = plain_number(haul, record.id) else continue
      worked_out += count * working.multiplier(working.steps_to(haul.root, record.id))

      // A path's number is held to four decimals, and follows a weight that may be 34 mg off.
      leeway += 0.00005 + 34.0 * count / F64(record.weight.units)
    }

    expect (worked_out - (number.to_float() else 0.0)).abs() <= leeway
  }
}
