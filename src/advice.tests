import ./sheet { read_sheet }

const heading = """
  positive x right
  positive y back
  limit spacing 4000
  limit shift 15
  plumb A x 0 y 0
  plumb B x 0 y 100
  """

fn advice_for(lines: [Str], axis: Axis = :x) -> Advice {
  sheet = read_sheet("{heading}\n{lines.join("\n")}")
  advise(sheet.survey, sheet.rails, axis)
}

fn move(toward: Wall, shortest: Mm, furthest: Mm?) -> Advice {
  :move(Move { toward, shortest, furthest })
}

const ground = "landing G at 0\nleft -1000 from A\nfront -1000 from A"

// Each has a reach of 100.
const on_left = "rail car x -900 y 0 wall left from A\nbrackets 0"
const on_front = "rail weight x 0 y -900 wall front from A\nbrackets 0"

test "an axis that fits stays, whatever is wrong on the other" {
  lines = [
    ground,
    on_left,
    "use S",
    on_front,
    "use L",
    "type S from 100 to 100",
    "type L from 150 to 200",
  ]
  expect advice_for(lines, :x) == :stay
  expect advice_for(lines, :y) == move(:back, 50, 100)
}

test "the shorter move wins, and a tie goes to the right or the back" {
  lines = [ground, on_left, on_front, "type S from 40 to 90"]
  expect advice_for(lines + ["type L from 110 to 110"], :x) == move(:right, 10, 10)
  expect advice_for(lines + ["type L from 110 to 110"], :y) == move(:back, 10, 10)
  expect advice_for(lines + ["type L from 110.1 to 120"], :x) == move(:left, 10, 60)
}

test "a move goes on through types that meet, and ends at the first reach that's missing" {
  types = ["type S from 110 to 120", "type M from 120.1 to 130", "type L from 130.2 to 140"]
  expect advice_for([ground, on_left] + types) == move(:right, 10, 30)
}

test "any reading of either wall can end a move, for a rail that's fixed to any wall" {
  lines = [
    ground,
    on_left,
    "type S from 110 to 300",
    "rail weight x 500 y 0 wall front from A",
    "brackets 0",
  ]
  expect advice_for(lines + ["landing top at 9000", "right 520 from B"]) == move(:right, 10, 20)
  expect advice_for(lines + ["landing top at 9000", "right 509.9 from B"]) == :no_move_fits
}

test "a clashing bracket counts by the reach that it would be given, and not by its depth" {
  // The rail is 5.02 inside the wall at its bracket, which is printed as 5.1.
  lines = [
    "landing G at 0",
    "left -1000 from A",
    "landing 1 at 1000",
    "left -999.9 from A",
    "rail car x -1005 y 0 wall left from A",
    "brackets 200",
    "type S from 60 to 70",
  ]
  expect advice_for(lines) == move(:right, 65, 75)
}

test "a clashing bracket doesn't count if its estimate is contradicted" {
  lines = [
    "landing G at 0",
    "left -1000 from A",
    "landing 1 at 3000",
    "left -1000 from A",
    "rail car x -1005 y 0 wall left from A",
    "brackets 1000",
    "type S from 60 to 70",
    "landing mid at 2000",
  ]
  expect advice_for(lines + ["left -1015 from B"]) == move(:right, 65, 75)
  expect advice_for(lines + ["left -1015.1 from B"]) == move(:right, 5, none)
}

test "a move may be longer than 10 km" {
  lines = [
    "plumb far x 10000000 y 0",
    "landing G at 0",
    "left -0.1 from far",
    "rail car x -10000000 y 0 wall left from far",
    "brackets 0",
    "type S from 9999999 to 10000000",
  ]
  expect advice_for(lines) == move(:right, 29_999_998.9, 29_999_999.9)
}

test "a pinned rail that fits neither ends a move nor rules one out" {
  lines = [ground, "right 600 from B", on_left, "type L from 150 to 200", "use L"]
  touching = "rail r x 600 y -850 wall front from A\nbrackets 0"
  expect advice_for(lines + [touching]) == :no_move_fits
  expect advice_for(lines + [touching, "pinned"]) == move(:right, 50, 100)
}

test "no move fits an axis where a pinned rail clashes or has no type, whatever the others need" {
  // It's short of its type, or 0.1 inside the left wall.
  pinned = each("x -900.1 y 0 wall left", "x -1000.1 y -900 wall front")
  others = each("", on_left, "rail car x -950 y 0 wall left from A\nbrackets 0")
  lines = [ground, "type S from 100 to 200", "rail r {pinned} from A\nbrackets 0\npinned", others]
  expect advice_for(lines, :x) == :no_move_fits
  expect advice_for(lines, :y) == :stay
}

test "a pinned rail that only needs a measurement holds back no move" {
  pinned = "rail r x -999 y 0 wall left from A\nbrackets 1\npinned"
  expect advice_for([ground, "type S from 110 to 120", on_left, pinned]) == move(:right, 10, 20)
}
