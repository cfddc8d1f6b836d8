// Nothing here is in its natural order, and landing 1 has no reading of the right wall.
const jumbled = """
  rail car x -300 y 50 wall left from A
    brackets 4000 100
    brackets 2000
  landing 2 at 6000
    right -402 from A
    left 403 from A
  landing G at 0
    left 401 from A
    right -400 from A
  landing 1 at 3000
    left 405.5 from A
  plumb A x 10 y 20
  limit shift 10
  limit spacing 3000
  positive y back
  positive x left
  """

fn summary(profile: Profile) -> Text {
  readings = profile.readings.map(each => "{each.landing} at {each.height}: {each.offset}")
  "{profile.wall}: {readings.join(", ")}"
}

test "readings are sorted by height, and keep their signs" {
  survey = read_sheet(jumbled).survey
  expect survey.limits == Limits { spacing: 3000, shift: 10 }
  expect survey.profiles.map(summary) == [
    "left: G at 0.0: 401.0, 1 at 3000.0: 405.5, 2 at 6000.0: 403.0",
    "right: G at 0.0: -400.0, 2 at 6000.0: -402.0",
  ]
}

test "two plumb lines' readings of one wall are kept apart" {
  second_line = """
    plumb B x -10 y 0
    landing 3 at 9000
      left 424 from B
      left 404 from A
    """
  profiles = read_sheet("{jumbled}\n{second_line}").survey.profiles
  expect profiles.map(each => "{each.plumb.name}, {summary(each)}") == [
    "A, left: G at 0.0: 401.0, 1 at 3000.0: 405.5, 2 at 6000.0: 403.0, 3 at 9000.0: 404.0",
    "A, right: G at 0.0: -400.0, 2 at 6000.0: -402.0",
    "B, left: 3 at 9000.0: 424.0",
  ]
}

test "a rail gets its plumb line, and its brackets in order" {
  rail = read_sheet(jumbled).rails[0]
  expect rail.plumb.position.x == 10 and rail.plumb.position.y == 20
  expect rail.bracket_heights == [100, 2000, 4000]
}

test "one wrong sign refuses the whole sheet, even on a wall that no rail uses" {
  expect read_sheet(jumbled.replace("-402", "402")) fails Refusal {
    problems: [syntax.Problem { line: 5, .. }],
  }
}

test "a rail gets the types that it uses, or else all of them, in their declared order" {
  sheet = read_sheet("""
    type S from 1 to 2
    type M from 2 to 3
    rail weight x 0 y 0 wall left from A
      use L
      brackets 0
      use S
    {jumbled}
    type L from 3 to 4
    """)
  expect sheet.rails.map(rail => rail.types.map(each => each.name)) == [["S", "L"], ["S", "M", "L"]]
  expect sheet.types == sheet.rails[1].types
}
