// The command line, tested by running the real main on a simulated machine. The tests of what it
// says about a sheet are in tests/, by topic.
import server/scenarios { CommandResult, run_command, start_command }

const sample_bytes: [u8] = embed "../examples/mill-street.txt"
const report_bytes: [u8] = embed "../examples/mill-street.report.txt"

pub fn sample() -> Text { sample_bytes.utf8_lossy() }
pub fn sample_report() -> Text { report_bytes.utf8_lossy() }

pub fn with_tool(scene: fn()) {
  scenarios.run(main, autostart: false, files: [("sheet", sample())], scene)
}

test "the sample's report is the same from a file and from standard input" with scenarios {
  expected = CommandResult { exit_code: 1, stdout: sample_report() }
  with_tool(() => {
    expect run_command("sheet") == expected
    expect run_command("-", input: sample()) == expected
  })
}

test "a missing file, a missing operand and --help" with scenarios {
  with_tool(() => {
    expect run_command("x")
      == CommandResult { exit_code: 2, stderr: "shaft-survey: \"x\": no such file or folder\n" }
    expect run_command("").exit_code == 2
    expect run_command("--help").stdout.contains("usage")
  })
}

test "a reader that goes away ends the tool with 141" with scenarios {
  with_tool(() => {
    process = start_command("sheet")
    process.close_output()
    expect process.wait_for_exit(1m) == 141
  })
}
