// These tests run the real main on a simulated machine.
import server/scenarios { CommandResult, run_command, start_command }

const sample_bytes: [u8] = embed "../examples/mill-street.txt"
const report_bytes: [u8] = embed "../examples/mill-street.report.txt"

fn sample() -> Text { sample_bytes.utf8_lossy() }

fn with_tool(scene: fn()) {
  scenarios.run(main, autostart: false, files: [("sheet", sample())], scene)
}

test "the sample's report is the same from a file and from standard input" with scenarios {
  expected = CommandResult { exit_code: 1, stdout: report_bytes.utf8_lossy() }
  with_tool(() => {
    expect run_command("sheet") == expected
    expect run_command("-", input: sample()) == expected
  })
}

test "the sample succeeds once it has more readings and the clash is mended" with scenarios {
  mended = sample().replace("x 985", "x 900") + """
    landing extra at 5000
      left -558 from A
    landing head at 7500
      right +529 from B
    """
  with_tool(() => {
    result = run_command("-", input: mended)
    expect result.exit_code == 0
    expect result.stdout.contains("5000.0  158.0  measured at landing extra\n")
    expect result.stdout.ends_with(
      "\n\nBrackets with a reach: 7 of 7. Brackets to measure: 0. Rails that clash: 0.\n"
    )
  })
}

test "a wrong sign is refused with its line number, and nothing else is printed" with scenarios {
  stderr = "shaft-survey: line 16: 570.0 puts the left wall on the wrong side of plumb line A: "
    + "positive x is toward the right, so a left reading has to be negative\n"
  with_tool(() => {
    expect run_command("-", input: sample().replace("-570", "570"))
      == CommandResult { exit_code: 2, stderr }
  })
}

test "an omission is refused without a line number" with scenarios {
  with_tool(() => {
    expect run_command("-", input: sample().replace("limit shift 15", "")) == CommandResult {
      exit_code: 2,
      stderr: "shaft-survey: the sheet has no 'limit shift' line\n",
    }
  })
}

test "a missing file, a missing operand and --help" with scenarios {
  with_tool(() => {
    expect run_command("x")
      == CommandResult { exit_code: 2, stderr: "shaft-survey: \"x\": no such file or folder\n" }
    expect run_command("").exit_code == 2
    expect run_command("--help").stdout.contains("usage")
  })
}

test "a reader that goes away ends the tool with 141" with scenarios {
  with_tool(() => {
    process = start_command("sheet")
    process.close_output()
    expect process.wait_for_exit(1m) == 141
  })
}
