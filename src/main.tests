// The command line, tested by running the real main on a simulated machine. The tests of what it
// says about a sheet are in tests/, by topic.
import server/scenarios { CommandResult, run_command, start_command }
import ./tests/sheets { limits, report_heading }

const sample_bytes: [u8] = embed "../examples/mill-street.txt"
const report_bytes: [u8] = embed "../examples/mill-street.report.txt"

pub fn sample() -> Text { sample_bytes.utf8_lossy() }
pub fn sample_report() -> Text { report_bytes.utf8_lossy() }

pub fn with_tool(scene: fn()) {
  scenarios.run(main, autostart: false, files: [("sheet", sample())], scene)
}

test "the sample's report is the same from a file and from standard input" with scenarios {
  expected = CommandResult { exit_code: 1, stdout: sample_report() }
  with_tool(() => {
    expect run_command("sheet") == expected
    expect run_command("-", input: sample()) == expected
  })
}

test "a file may have a byte-order mark, CR LF, tabs and its declarations last" with scenarios {
  sheet = """
    \u{feff}rail car x -900 y 0 wall left from A
    \tbrackets 1500 -1200 # pit
    landing 1 at 2800
    \tleft -1015 from A
    landing pit at -1200
    \tleft -1000 from A

    positive x right
    positive y back
    {limits}
    plumb A x 0 y 0

    """
  report = """
    Rail car at x -900.0, y 0.0, fixed to the left wall (plumb line A)
       Height  Reach  Notes
      -1200.0  100.0  measured at landing pit
       1500.0  110.1  estimated between landings pit and 1

    Walls with no readings, and so no check for clashes: right, front, back.
    Brackets with a reach: 2 of 2. Brackets to measure: 0. Rails that clash: 0.
    """
  with_tool(() => {
    scenarios.write_file("sheet.txt", sheet.replace("\n", "\r\n"))
    expect run_command("sheet.txt")
      == CommandResult { exit_code: 0, stdout: "{report_heading}\n\n{report}\n" }
  })
}

test "a missing file, a missing operand and --help" with scenarios {
  with_tool(() => {
    expect run_command("x")
      == CommandResult { exit_code: 2, stderr: "shaft-survey: \"x\": no such file or folder\n" }
    expect run_command("").exit_code == 2
    expect run_command("--help").stdout.contains("usage")
  })
}

test "a reader that goes away ends the tool with 141" with scenarios {
  with_tool(() => {
    process = start_command("sheet")
    process.close_output()
    expect process.wait_for_exit(1m) == 141
  })
}
