// Reads each line of a sheet as a statement, without comparing it with the other lines.
import ./catalog { BracketType }
import ./profile { Plumb }
import ./shaft { Axis, Length, Mm, Point, Wall, max_length }

// Something wrong with a sheet. It has no line if something is missing.
pub data Problem { line: Int?, message: Text }

// The failure for a sheet that can't be used.
pub data Refusal { problems: List<Problem> }

pub data Numbered<T> { line: Int, value: T }

pub type LimitKind = spacing | shift
pub data Limit { kind: LimitKind, amount: Length }
pub data WallReading { wall: Wall, offset: Length, plumb: Text }
pub data RailHeading { name: Text, position: Point, wall: Wall, plumb: Text }

pub type Statement =
  | positive(Wall)
  | limit(Limit)
  | plumb(Plumb)
  | landing(name: Text, height: Length)
  | reading(WallReading)
  | rail(RailHeading)
  | brackets(List<Length>)
  | bracket_type(BracketType)
  | use(List<Text>)
  | pinned

const byte_order_mark = "\u{feff}"

// Besides LF, an editor may start a new line at any of these.
const other_line_breaks: List<Text> = ["\r", "\u{b}", "\u{c}", "\u{85}", "\u{2028}", "\u{2029}"]

type BadLine { message: Text }

table usage(keyword: Str) -> Str? {
  "positive"                             => "'positive x left|right' or 'positive y front|back'"
  "limit"                                => "'limit spacing LENGTH' or 'limit shift LENGTH'"
  "plumb"                                => "'plumb NAME x LENGTH y LENGTH'"
  "landing"                              => "'landing NAME at HEIGHT'"
  "left" or "right" or "front" or "back" => "'WALL OFFSET from PLUMB'"
  "rail"                                 => "'rail NAME x LENGTH y LENGTH wall WALL from PLUMB'"
  "brackets"                             => "'brackets HEIGHT HEIGHT ...'"
  "type"                                 => "'type NAME from LENGTH to LENGTH'"
  "use"                                  => "'use NAME NAME ...'"
  "pinned"                               => "'pinned' with nothing after it"
  else                                   => none
}

fn is_digits(text: Str) -> Bool {
  not text.is_empty() and text.bytes.all(byte => byte.is_digit())
}

// This is stricter than `Mm.read`, which would take 3.200, meant as meters, for 3.2 mm.
fn is_number(word: Str) -> Bool {
  unsigned = word.strip_prefix("-") else word.trim_prefix("+")
  (whole, fraction) = unsigned.cut('.')
  is_digits(whole)
    and if fraction is some(tenths) { tenths.size == 1 and is_digits(tenths) } else { true }
}

// Whether the word is that number in decimal, sign and all.
spec fn spells(word: Str, length: Length) -> Bool {
  Mm.read(word) is some(number) and number == length
}

fn parse_length(word: Str) -> Length {
  claim if succeeds { spells(word, result) }
  claim if succeeds {
    if word.starts_with("-") { result <= 0 } else { result >= 0 }
  }

  if not is_number(word) {
    fail BadLine {
      message: "'{word}' isn't a number of millimeters, with at most one decimal place",
    }
  }

  if Mm.read(word) is some(number) and Length.of(number) is some(length) { return length }
  fail BadLine { message: "{word} is more than {max_length} mm from zero" }
}

fn parse_point(x: Str, y: Str) -> Point { Point { x: parse_length(x), y: parse_length(y) } }

fn parse_wall(word: Str) -> Wall {
  Wall.from_name(word) else fail BadLine { message: "'{word}' isn't left, right, front or back" }
}

fn parse_type(name: Str, from: Str, to: Str) -> BracketType {
  shortest = parse_length(from)
  longest = parse_length(to)
  if shortest < 0 or longest < 0 { fail BadLine { message: "a type's reach can't be negative" } }
  if shortest > longest {
    fail BadLine { message: "a type's first length can't be above its second" }
  }

  BracketType { name, shortest, longest }
}

// Whether the words are how README.md says to write the statement.
spec fn says(words: [Str], statement: Statement) -> Bool {
  match statement {
    :positive(wall) =>
      words is ["positive", axis, direction] and axis == wall.axis.name and direction == wall.name
    :limit(limit) =>
      words is ["limit", kind, amount] and kind == limit.kind.name and spells(amount, limit.amount)
    :plumb(plumb) => words is ["plumb", name, "x", x, "y", y]
      and name == plumb.name
      and spells(x, plumb.position.x)
      and spells(y, plumb.position.y)
    :landing(landing, level) =>
      words is ["landing", name, "at", height] and name == landing and spells(height, level)
    :reading(reading) => words is [wall, offset, "from", plumb]
      and wall == reading.wall.name
      and spells(offset, reading.offset)
      and plumb == reading.plumb
    :rail(rail) => words is ["rail", name, "x", x, "y", y, "wall", wall, "from", plumb]
      and name == rail.name
      and spells(x, rail.position.x)
      and spells(y, rail.position.y)
      and wall == rail.wall.name
      and plumb == rail.plumb
    :brackets(heights) => words is ["brackets", ..]
      and words.size == heights.size + 1
      and every i, height in heights { spells(words[i + 1], height) }
    :bracket_type(declared) => words is ["type", name, "from", shortest, "to", longest]
      and name == declared.name
      and spells(shortest, declared.shortest)
      and spells(longest, declared.longest)
    :use(names) => words is ["use", ..]
      and words.size == names.size + 1
      and every i, name in names { words[i + 1] == name }
    :pinned => words is ["pinned"]
  }
}

// Returns none if the words don't have the shape of any statement.
fn parse_words(words: [Str]) -> Statement? {
  claim if succeeds and result is some(statement) { says(words, statement) }

  match words {
    ["positive", axis, direction] => {
      wall = try Wall.from_name(direction)
      if Axis.from_name(axis) != wall.axis { return none }
      :positive(wall)
    }
    ["limit", name, length] => {
      kind = try LimitKind.from_name(name)
      amount = parse_length(length)
      if amount < 0 { fail BadLine { message: "a limit can't be negative" } }
      :limit(Limit { kind, amount })
    }
    ["plumb", name, "x", x, "y", y] => :plumb(Plumb { name, position: parse_point(x, y) })
    ["landing", name, "at", height] => :landing(name, parse_length(height))
    ["rail", name, "x", x, "y", y, "wall", wall, "from", plumb] => {
      :rail(RailHeading { name, position: parse_point(x, y), wall: parse_wall(wall), plumb })
    }
    ["brackets", _, ..] => :brackets(words[1..].map(word => parse_length(word)))
    ["type", name, "from", from, "to", to] => :bracket_type(parse_type(name, from, to))
    ["use", _, ..] => :use(words[1..].map(word => copy word))
    ["pinned"] => :pinned
    [wall, offset, "from", plumb] => {
      :reading(WallReading { wall: try Wall.from_name(wall), offset: parse_length(offset), plumb })
    }
    else => none
  }
}

// Returns none for a line that's blank or only has a comment.
fn parse_line(line: [u8]) -> Statement? {
  claim if succeeds {
    line.cut('#').0.utf8() is some(written) and match result {
      some(statement) => says(written.words().list(), statement)
      none => written.word_list().is_empty()
    }
  }

  (code, _) = line.cut('#')
  text = code.utf8() else fail BadLine { message: "the line isn't UTF-8 text" }
  words = text.words().list()

  // Words are printed in messages and in the report.
  if words.any(word => word.chars.any(char => char.is_unsafe_to_print())) {
    fail BadLine { message: "the line has a control character" }
  }

  // What looks like the next line would otherwise be taken for part of this one, or of its comment.
  if other_line_breaks.any(line_break => line.trim().contains(line_break)) {
    fail BadLine { message: "the line has a line break that isn't LF or CR LF" }
  }

  keyword = try words.first()
  if parse_words(words) is some(statement) { return statement }
  if usage(keyword) is some(form) { fail BadLine { message: "expected {form}" } }
  fail BadLine {
    message: "'{keyword}' isn't positive, limit, plumb, landing, rail, brackets, type, use, pinned or a wall",
  }
}

// Fails with every line that can't be read.
pub fn parse(sheet: [u8]) -> List<Numbered<Statement>> {
  spec lines = (sheet.strip_prefix(byte_order_mark) else sheet).parts('\n')

  // Each statement is what its line says, no line is skipped, and they stay in order.
  claim if succeeds {
    every statement in result {
      1 <= statement.line <= lines.size
        and parse_line(lines[statement.line - 1]) returns some(value)
        and value == statement.value
    }
  }

  claim if succeeds {
    every index, text in lines {
      parse_line(text) returns found
        and (found is none or any statement in result { statement.line == index + 1 })
    }
  }

  claim if succeeds {
    every i in 1..result.size { result[i - 1].line < result[i].line }
  }

  body = sheet.strip_prefix(byte_order_mark) else sheet
  var statements = List<Numbered<Statement>>(), problems = List<Problem>()
  for index, text in body.split('\n').list() {
    invariant every statement in statements {
      1 <= statement.line <= index
        and parse_line(lines[statement.line - 1]) returns some(value)
        and value == statement.value
    }

    invariant if problems.is_empty() {
      every i in 0..index {
        parse_line(lines[i]) returns found
          and (found is none or any statement in statements { statement.line == i + 1 })
      }
    }

    line = index + 1
    statement = parse_line(text) catch bad {
      problems.push(Problem { line, message: bad.message })
      continue
    }

    if statement is some(value) { statements.push(Numbered { line, value }) }
  }

  if not problems.is_empty() { fail Refusal { problems } }
  statements
}
