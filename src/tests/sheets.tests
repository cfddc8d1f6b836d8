// What the tests in this folder share: some sheets, and how to run the whole command on one.
import server/scenarios { CommandResult, run_command }
import ../main { sample, with_tool }

// These are the sample's limits, and those of every sheet that's written out in this folder.
pub const limits = "limit spacing 4000\nlimit shift 15"

pub const report_heading =
  "Lengths are in mm. Limits for an estimate: landing spacing 4000.0, wall shift 15.0."

pub fn sample_without_rails() -> Text { sample().cut_text("rail ").0 }

// The limits become the sheet's first two lines.
pub fn with_limits(sheet: Str) -> Text { "{limits}\n{sheet}\n" }

// Expects these lines below the report's heading.
pub fn expect_report(sheet: Str, exit_code: u8, report: Str) {
  with_tool(() => {
    expect run_command("-", input: sheet)
      == CommandResult { exit_code, stdout: "{report_heading}\n\n{report}\n" }
  })
}

pub fn refusal(complaints: [Text]) -> CommandResult {
  CommandResult { exit_code: 2, stderr: complaints.map(each => "shaft-survey: {each}\n").join("") }
}

// Expects just these complaints, and no report.
pub fn expect_refusal(sheet: Str, complaints: [Text]) {
  with_tool(() => { expect run_command("-", input: sheet) == refusal(complaints) })
}
