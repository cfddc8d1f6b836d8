fn complaint(line: [u8]) -> Text {
  _ = parse_line(line) catch bad { return bad.message }
  "accepted"
}

test "each kind of statement is read" {
  position = Point { x: -1.5, y: 2 }
  expect parse_line("positive x left") == :positive(:left)
  expect parse_line("positive y back") == :positive(:back)
  expect parse_line("limit shift 0") == :limit(Limit { kind: :shift, amount: 0 })
  expect parse_line("plumb A x -1.5 y +2") == :plumb(Plumb { name: "A", position })
  expect parse_line("landing Süd at -1200") == :landing("Süd", -1200)
  expect parse_line("\tfront  -212.5 from A # rough")
    == :reading(WallReading { wall: :front, offset: -212.5, plumb: "A" })
  expect parse_line("rail car x -1.5 y 2 wall back from B")
    == :rail(RailHeading { name: "car", position, wall: :back, plumb: "B" })
  expect parse_line("brackets 500 -20") == :brackets([500, -20])
}

test "a type and the names that a rail may use are read" {
  expect parse_line("type S from 0 to +90.5")
    == :bracket_type(BracketType { name: "S", shortest: 0, longest: 90.5 })
  expect parse_line("type fixed from 75 to 75") is some(:bracket_type(_))
  expect parse_line("use S M") == :use(["S", "M"])
  expect parse_line("use 5 from A") == :use(["5", "from", "A"])  // This is shaped like a reading.
}

test "a type with a negative end, or with its ends swapped, can't be read" {
  expect complaint("type S from {each("-0.1 to 5", "5 to -1", "-2 to -1")}")
    == "a type's reach can't be negative"
  expect complaint("type S from 60.1 to 60") == "a type's first length can't be above its second"
  expect complaint("type S from 60") == "expected 'type NAME from LENGTH to LENGTH'"
  expect complaint("use") == "expected 'use NAME NAME ...'"
}

test "`pinned` is read only on a line of its own" {
  expect parse_line(each("pinned", "  pinned # set from the sill")) == :pinned
  expect complaint("pinned {each("car", "pinned", "5 from A")}")
    == "expected 'pinned' with nothing after it"
  expect complaint("rail r x 1 y 2 wall left from A pinned").starts_with("expected 'rail NAME")
}

test "a length keeps its sign and its value" (length: Length) {
  expect parse_length("{length}") == length
  if length >= 0 { expect parse_length("+{length}") == length }
}

test "a number that could be misread is refused" {
  word =
    each("3.200", "3,200", "1e3", "--5", "-+5", "+-5", "5-", "−5", "-", ".5", "5.", "5mm", "nan")
  expect complaint("left {word} from A")
    == "'{word}' isn't a number of millimeters, with at most one decimal place"
}

test "a number that's out of range is refused" {
  word = each("10000000.1", "-10000000.1", "99999999999999999999999")
  expect complaint("brackets {word}") == "{word} is more than 10000000.0 mm from zero"
  expect parse_line("brackets -10000000 10000000") == :brackets([-max_length, max_length])
}

test "a line with the wrong shape is told the right one" {
  expect complaint("positive x back")
    == "expected 'positive x left|right' or 'positive y front|back'"
  expect complaint("left - 412 from A") == "expected 'WALL OFFSET from PLUMB'"
  expect complaint("plumb A y 1 x 2") == "expected 'plumb NAME x LENGTH y LENGTH'"
  expect complaint("landing G 0") == "expected 'landing NAME at HEIGHT'"
  expect complaint("rail r x 1 y 2 wall left")
    == "expected 'rail NAME x LENGTH y LENGTH wall WALL from PLUMB'"
  expect complaint("brackets") == "expected 'brackets HEIGHT HEIGHT ...'"
  expect complaint("limit shift -1") == "a limit can't be negative"
  expect complaint("rail r x 1 y 2 wall top from A") == "'top' isn't left, right, front or back"
  expect complaint("rear 5 from A")
    == "'rear' isn't positive, limit, plumb, landing, rail, brackets, type, use, pinned or a wall"
}

test "only a comment may have bytes that can't be printed" {
  expect complaint("landing \u{1b}[2J at 0") == "the line has a control character"
  expect complaint([0xff]) == "the line isn't UTF-8 text"
  expect parse_line(['#', 0xff]) is none
}

test "a line break inside a line is refused, even in a comment" {
  line = each("brackets 1\r2", "# low\rbrackets 1", "brackets 1 # low\u{2028}brackets 2")
  expect complaint(line) == "the line has a line break that isn't LF or CR LF"
}

test "a page break, or a comment with a byte of some line break, is accepted" {
  expect parse_line("\u{c}brackets 1\r\r") == :brackets([1])
  expect parse_line("# Åsa – 2nd visit…") is none
  expect parse_line(['#', 0x85, 'x']) is none  // This is an ellipsis in Windows-1252.
}

test "line numbers count blank lines and comments, in a file from Windows too" {
  expect parse("\u{feff}# survey\r\n\r\npositive x left\r\n")
    == [Numbered { line: 3, value: Statement.positive(:left) }]
  expect parse("# survey\nwhat\n\npositive x left\nlimit") fails Refusal {
    problems: [Problem { line: 2, .. }, Problem { line: 5, .. }],
  }
}

// Unicode's line endings, and two that come of converting a file badly.
fn any_line_ending() -> Str {
  each("\n", "\r\n", "\r", "\u{b}", "\u{c}", "\u{85}", "\u{2028}", "\u{2029}", "\r\r\n", "\n\r")
}

fn statements_in(sheet: Str) -> List<Statement> { parse(sheet).map(each => each.value) }

test "however its lines end, a sheet is read as it looks or is refused" {
  lines = [
    each("landing G at 0", "landing G at 0 # lobby", "# lobby", ""),
    each("left -5 from A", "brackets 1", "brackets 1 # low"),
    each("brackets 2", "3"),
  ]
  endings = [any_line_ending(), any_line_ending()]
  sheet = "{lines[0]}{endings[0]}{lines[1]}{endings[1]}{lines[2]}"
  expected = statements_in(lines.join("\n")) catch _ {
    expect statements_in(sheet) fails Refusal { .. }
    return
  }

  found = statements_in(sheet) catch _ {
    expect endings.any(ending => not ending.contains("\n"))
    return
  }

  expect found == expected
}
