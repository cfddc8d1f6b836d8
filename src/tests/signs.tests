// Wrong signs, and the other slips in writing out a survey.
import server/scenarios { run_command }
import ../main { sample, with_tool }
import ./generators { LonePlan }
import ./model { Job }
import ./model_runs { sheet_of }
import ./sheets { expect_refusal }

const wrong_sign = "line 16: 570.0 puts the left wall on the wrong side of plumb line A: "
  + "positive x is toward the right, so a left reading has to be negative"

test "a wrong sign is refused with its line number, and nothing else is printed" with scenarios {
  expect_refusal(sample().replace("-570", "570"), [wrong_sign])
}

test "a wrong sign on x is listed even if y has no direction" with scenarios {
  sheet = sample().replace("positive y back", "").replace("-570", "570")
  expect_refusal(sheet, ["the sheet has no 'positive y' line", wrong_sign])
}

test "an omission is refused without a line number" with scenarios {
  expect_refusal(sample().replace("limit shift 15", ""), ["the sheet has no 'limit shift' line"])
}

test "a comment that ends with a lone CR doesn't hide the bracket below it" with scenarios {
  sheet = sample().replace("0 2500 5000", "0 2500 5000  # and one in the headroom\rbrackets 7000")
  with_tool(() => {
    result = run_command("-", input: sheet)
    expect result.exit_code == 2 and result.stdout == ""
    expect result.stderr.starts_with("shaft-survey: line 27: ")
  })
}

fn expect_flips_to_be_refused(job: Job, picks: [u8]) {
  readings = job.site.readings
  if readings.is_empty() { return }

  right = sheet_of(job)
  wrong = sheet_of(job, picks.map(pick => readings[Int(pick) % readings.size]))
  right_lines = right.lines()
  var expected = List<Text>()
  for index, line in wrong.lines() {
    if line != right_lines[index] { expected.push("shaft-survey: line {index + 1}: ") }
  }

  with_tool(() => {
    result = run_command("-", input: wrong)
    expect result.exit_code == 2 and result.stdout == ""
    complaints = result.stderr.lines()
    expect complaints.size == expected.size
    for index, start in expected { expect complaints[index].starts_with(start) }
  })
}

test "flipping any one reading refuses the sheet at that line" (plan: LonePlan, pick: u8)
    with scenarios {
  expect_flips_to_be_refused(plan.job(), [pick])
}

test "flipping several readings refuses the sheet at just those lines" (
  plan: LonePlan,
  picks: [u8; 4],
) with scenarios {
  expect_flips_to_be_refused(plan.job(), picks)
}
