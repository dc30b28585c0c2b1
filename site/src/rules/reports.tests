import ./examples

fn lines(text: Str) -> List<Text> {
  (text.strip_prefix(byte_order_mark) else "").lines().map(line => line.trim().replace(`"`, ""))
}

test "the totals have a row for each species and fate" {
  rows = lines(totals_csv(examples.sorted_trawl()))
  expect rows.size == 12
  expect rows[1..3]
    == ["North Sea trawl,Haddock,kept,3400,6320,0", "North Sea trawl,Haddock,discarded,480,4080,0"]
  expect rows[11] == "North Sea trawl,Unidentified,discarded,460,,460"
}

test "each path has its multiplier" {
  rows = lines(paths_csv(examples.sorted_trawl()))
  expect rows.size == 13
  expect rows[7]
    == "North Sea trawl → Discard chute,Flapper skate,discarded,counted,20,1,1.000000,20,1"
  expect rows[9]
    == "North Sea trawl → Discard chute → Basket 3 → Small fish,Whiting,discarded,sampled,4.5,31,240.000000,1080,7440"
}

test "a haul's file reads back, unless it's been changed to break a rule" {
  text = write_haul(examples.sorted_trawl())
  expect read_haul(text) == examples.sorted_trawl()
  expect read_haul(text.replace("22.500000", "22.510000")) is none
  expect read_haul(text.replace("22.500000", "22.499000")) is none
  expect read_haul(text.replace(`"id":5,`, `"id":9223372036854775807,`)) is none
}

test "a file can't give a species two rows, or pass one off as the unidentified catch" {
  text = write_haul(examples.sorted_trawl())
  expect read_haul(text.replace(`"Saithe"`, `"Cod"`)) is not none
  name = each("cod", "Cod ", "Flapper  skate", "Unidentified", "unidentified")
  expect read_haul(text.replace(`"Saithe"`, "\"{name}\"")) is none
}
