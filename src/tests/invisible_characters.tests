// Invisible characters, which a refusal spells out and a report keeps.
import server/scenarios { CommandResult, run_command }
import ../main { sample, sample_report, with_tool }
import ./sheets { expect_refusal, with_limits }

test "a refusal shows the invisible characters in a word that looks right" with scenarios {
  (indent, ending, complaint) = each(
    (
      "\u{a0}\u{a0}",
      "",
      "line 9: '<U+00A0><U+00A0>left' isn't "
        + "positive, limit, plumb, landing, rail, brackets, type, use, pinned or a wall",
    ),
    ("  ", "\u{200b}", "line 10: the sheet has no plumb line named A<U+200B>"),
  )
  sheet = """
    positive x right
    positive y back
    plumb A x 0 y 0
    plumb B x 100 y 0
    type S from 40 to 110
    landing G at 0
    {indent}left -1000 from A
    rail car x -940 y 700 wall left from A{ending}
      brackets 0
    """
  expect_refusal(with_limits(sheet), [complaint])
}

const invisible_codes: List<Text> = [
  "00A0", "00AD", "1680", "2000", "2001", "2002", "2003", "2004", "2005", "2006", "2007", "2008",
  "2009", "200A", "200B", "200C", "200D", "202F", "205F", "2060", "3000", "FEFF",
]

fn invisible_run() -> Text {
  var run = ""
  for code in invisible_codes {
    run.push_char(
      Char.of(u32(code.parse_digits(16) else panic("it's hex"))) else panic("it's valid")
    )
  }

  run
}

// This has every problem that repeats a name, and any of its words can make a line unreadable.
const faulty_sheet = """
  positive x right
  limit shift 15
  plumb A x 0 y 0
  plumb A x 0 y 0
  type S from 40 to 110
  type S from 40 to 110
  landing G at 0
    left 1000 from A
    left 0 from A
    right 1000 from B
  landing G at 0
  rail car x 0 y 0 wall left from B
    use M M
    brackets 0
  rail car x 0 y 0 wall left from A
    pinned
  rail weight x 0 y 0 wall left from A
    brackets 0
  """

test "whichever word has invisible characters, the refusal spells them out where they are"
    with scenarios {
  word = each(Set.of(faulty_sheet.words().list()).keys())
  lines = faulty_sheet.lines().map(line => {
    line.words().map(each => if each == word { "§{each}§" } else { "{each}" }).join(" ")
  })

  // The comment keeps a leading U+FEFF from being the sheet's byte-order mark.
  marked = "# survey\n{lines.join("\n")}"
  spelled = invisible_codes.map(code => "<U+{code}>").join("")
  with_tool(() => {
    stderr = run_command("-", input: marked).stderr.replace("§", spelled)
    expect run_command("-", input: marked.replace("§", invisible_run()))
      == CommandResult { exit_code: 2, stderr }
  })
}

test "a report and a file's name keep their invisible characters" with scenarios {
  name = "car{invisible_run()}left"
  stdout = sample_report().replace("car-left", name)
  with_tool(() => {
    expect run_command("-", input: sample().replace("car-left", name))
      == CommandResult { exit_code: 1, stdout }
    expect run_command("no\u{ad}file").stderr.contains("no\u{ad}file")
  })
}
