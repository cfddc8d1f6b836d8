const sound_sheet = """
  positive x right
  positive y front
  limit spacing 3000
  limit shift 10
  plumb A x 0 y 0
  rail car x 0 y 0 wall left from A
  brackets 100
  landing G at 0
  """

fn complaints(sheet: Str) -> List<Text> {
  problems_of(draft.gather(syntax.parse(sheet))).map(problem => {
    if problem.line is some(line) { "{line}: {problem.message}" } else { problem.message }
  })
}

// The added lines begin at line 9.
fn complaints_after(lines: [Str]) -> List<Text> { complaints("{sound_sheet}\n{lines.join("\n")}") }

test "correctly signed readings are accepted" {
  expect complaints_after(["left -1 from A", "right 1 from A", "front +1 from A", "back -1 from A"])
    .is_empty()
}

test "every wrongly signed reading is refused with its line number" {
  expect complaints_after([
    "left 412 from A", "right 5 from A", "front -3 from A", "back -0 from A",
  ])
    == [
      "9: 412.0 puts the left wall on the wrong side of plumb line A: "
        + "positive x is toward the right, so a left reading has to be negative",
      "11: -3.0 puts the front wall on the wrong side of plumb line A: "
        + "positive y is toward the front, so a front reading has to be positive",
      "12: a reading of 0 has plumb line A touching the back wall",
    ]
}

test "of readings with every mix of signs, just the wrong ones are refused" {
  // Each has whether its sign is wrong, with right and front positive.
  readings = [
    each(("left -1", false), ("left 1", true), ("left 0", true)),
    each(("right 1", false), ("right -1", true), ("right 0", true)),
    each(("front 1", false), ("front -1", true), ("front 0", true)),
    each(("back -1", false), ("back 1", true), ("back 0", true)),
  ]
  var lines = List<Text>(), expected = List<Text>()
  for index, (reading, is_wrong) in readings {
    lines.push("{reading} from A")
    if is_wrong { expected.push("{9 + index}") }
  }

  refused = complaints_after([lines.join("\n")]).map(complaint => "{complaint.cut(':').0}")
  expect refused == expected
}

test "nothing has a default" {
  expect complaints("") == [
    "the sheet has no 'positive x' line",
    "the sheet has no 'positive y' line",
    "the sheet has no 'limit spacing' line",
    "the sheet has no 'limit shift' line",
    "the sheet has no 'rail' line",
  ]
  expect complaints_after(["rail r x 0 y 0 wall left from A"]) == ["9: rail r has no brackets"]
}

test "on an axis with no direction, only a reading of zero is known to be wrong" {
  readings = "left 1 from A\nright 1 from A\nfront -1 from A\nback 0 from A"
  expect complaints("{sound_sheet.replace("positive y front", "")}\n{readings}") == [
    "the sheet has no 'positive y' line",
    "9: 1.0 puts the left wall on the wrong side of plumb line A: "
      + "positive x is toward the right, so a left reading has to be negative",
    "12: a reading of 0 has plumb line A touching the back wall",
  ]
}

test "nothing may be given twice" {
  (lines, complaint) = each(
    ("positive x left", "9: the positive direction of x is already given on line 1"),
    ("limit shift 10", "9: the shift limit is already given on line 4"),
    ("plumb A x 1 y 1", "9: plumb line A is already given on line 5"),
    ("landing G at 5", "9: landing G is already given on line 8"),
    ("landing 1 at -0.0", "9: a landing at 0.0 is already given on line 8"),
    ("rail car x 1 y 1 wall left from A\nbrackets 100", "9: rail car is already given on line 6"),
    (
      "left -1 from A\nleft -2 from A",
      "10: this landing's left reading from A is already given on line 9",
    ),
    (
      "rail r x 1 y 1 wall left from A\nbrackets 5 5.0",
      "10: this rail's bracket at 5.0 is already given on line 10",
    ),
  )
  expect complaints_after([lines]) == [complaint]
}

test "a plumb line has to be declared, and problems come in line order" {
  expect complaints_after([
    "left -1 from a",
    "limit shift 1",
    "rail r x 0 y 0 wall left from B",
    "brackets 1",
  ])
    == [
      "9: the sheet has no plumb line named a",
      "10: the shift limit is already given on line 4",
      "11: the sheet has no plumb line named B",
    ]
}

test "a type is declared once, and a rail uses only declared types, once each" {
  expect complaints_after([
    "type S from 1 to 2",
    "type S from 3 to 4",
    "rail r x 0 y 0 wall left from A",
    "brackets 1",
    "use S m M",
    "use S",
    "type M from 1 to 2",
    "rail q x 1 y 0 wall left from A",
    "brackets 1",
    "use S M M",
  ])
    == [
      "10: type S is already given on line 9",
      "13: the sheet has no type named m",
      "14: this rail's use of S is already given on line 13",
      "18: this rail's use of M is already given on line 18",
    ]
}

test "`use` is refused on a sheet with no types" {
  expect complaints_after(["rail r x 0 y 0 wall left from A", "brackets 1", "use S"])
    == ["11: the sheet has no type named S"]
}

test "each rail may be pinned once, and a repeat is listed with the sheet's other problems" {
  expect complaints_after([
    "rail r x 0 y 0 wall left from A",
    "pinned",
    "brackets 1",
    "rail q x 1 y 0 wall left from A",
    "pinned",
    "pinned",
    "brackets 1 1",
    "pinned",
  ])
    == [
      "14: this rail's 'pinned' is already given on line 13",
      "15: this rail's bracket at 1.0 is already given on line 15",
      "16: this rail's 'pinned' is already given on line 13",
    ]
}

test "a repeated rail has one problem, which names the first rail that it shares a height with" {
  same_place = "x 5 y 5 wall left from A"
  alike = "has the same position and wall as rail"
  expect complaints_after([
    "rail a {same_place}\nbrackets 1 2",
    "rail b {same_place}\nbrackets 3 2 1",
    "rail c {same_place}\nbrackets 3 4",
    "rail d {same_place}\nbrackets 4 3 2",
  ])
    == [
      "11: rail b {alike} a on line 9, and shares a bracket height with it",
      "13: rail c {alike} b on line 11, and shares a bracket height with it",
      "15: rail d {alike} a on line 9, and shares a bracket height with it",
    ]
}

test "a repeated rail is listed with the sheet's other problems, even a repeat of its name" {
  expect complaints_after(["left 0 from A", "rail car x -0 y 0 wall left from B", "brackets 100"])
    == [
      "9: a reading of 0 has plumb line A touching the left wall",
      "10: rail car is already given on line 6",
      "10: rail car has the same position and wall as rail car on line 6, "
        + "and shares a bracket height with it",
      "10: the sheet has no plumb line named B",
    ]
}
