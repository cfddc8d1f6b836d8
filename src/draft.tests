const rail_line = "rail car x 0 y 0 wall left from A"

fn draft_of(lines: [Str]) -> Draft { gather(syntax.parse(lines.join("\n"))) }

test "readings belong to the landing above them" {
  draft = draft_of([
    "landing G at 0", "left -1 from A", "right 1 from A", "landing 1 at 9", "left -2 from A",
  ])
  lines = draft.landings.map(landing => landing.value.readings.map(reading => reading.line))
  expect lines == [[2, 3], [5]]
}

test "a rail's brackets may take several lines" {
  draft = draft_of([rail_line, "brackets 1 2", "brackets 3", rail_line, "brackets 4"])
  heights = draft.rails.map(rail => rail.value.bracket_heights.map(height => "{height.value}"))
  expect heights == [["1.0", "2.0", "3.0"], ["4.0"]]
}

test "a reading or a bracket that's out of place is refused" {
  stray_reading = "a reading has to be listed under its landing"
  stray_brackets = "brackets have to be listed under their rail"
  lines = [
    "left -1 from A",
    "brackets 1",
    "landing G at 0",
    rail_line,
    "left -1 from A",
    "landing 1 at 9",
    "brackets 1",
  ]
  _ = draft_of(lines) catch refusal {
    expect refusal.problems == [
      Problem { line: 1, message: stray_reading },
      Problem { line: 2, message: stray_brackets },
      Problem { line: 5, message: stray_reading },
      Problem { line: 7, message: stray_brackets },
    ]
    return
  }

  expect false
}

test "a type may go anywhere, and a rail's `use` may take several lines" {
  draft = draft_of([
    "landing G at 0",
    "type S from 1 to 2",
    "left -1 from A",
    rail_line,
    "use S M",
    "type M from 2 to 3",
    "brackets 1",
    "use L",
    rail_line,
  ])
  expect draft.types.map(each => each.line) == [2, 6]
  expect draft.rails.map(rail => rail.value.type_names.map(name => name.line)) == [[5, 5, 8], []]
}

test "a `use` that's out of place is refused" {
  expect draft_of(["use S", rail_line, "landing G at 0", "use S"]) fails Refusal {
    problems: [Problem { line: 1, .. }, Problem { line: 4, .. }],
  }
}

test "`pinned` goes before, among or after its rail's other lines, and ends nothing" {
  var lines: List<Str> = ["brackets 1", "type S from 1 to 2", "use S", "brackets 2"]
  at = each(0..=4)
  lines.insert(at, "pinned")
  draft = draft_of([rail_line, rail_line, lines.join("\n"), rail_line])
  expect draft.rails.map(rail => rail.value.pin_lines) == [[], [3 + at], []]
  expect draft.rails[1].value.bracket_heights.size == 2
  expect draft.rails[1].value.type_names.size == 1
}

test "a `pinned` that's out of place is refused" {
  expect draft_of(["pinned", rail_line, "landing G at 0", "pinned"]) fails Refusal {
    problems: [Problem { line: 1, .. }, Problem { line: 4, .. }],
  }
}
