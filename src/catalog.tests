const types: List<BracketType> = [
  BracketType { name: "S", shortest: 60, longest: 120 },
  BracketType { name: "M", shortest: 100, longest: 160 },
  BracketType { name: "fixed", shortest: 200, longest: 200 },
]

fn chosen(reach: Mm) -> Text { choose(types, reach)?.name else "none" }

test "a type covers both ends of its range, and nothing beyond them" {
  expect chosen(60) == "S" and chosen(160) == "M" and chosen(200) == "fixed"
  expect chosen(each(0, 59.9, 160.1, 199.9, 200.1)) == "none"
  expect choose([], 100) is none
}

test "the type with the most to spare wins, and a tie goes to the first" {
  expect chosen(109.9) == "S" and chosen(110.1) == "M"
  expect chosen(110) == "S"
  expect choose(types.reversed(), 110)?.name == "M"
}
