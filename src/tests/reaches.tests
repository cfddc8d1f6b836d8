// Reaches, requests for a reading and clashes, with the summary and the exit code.
import server/scenarios { run_command }
import ../main { sample, with_tool }
import ./generators { mended }
import ./sheets { sample_without_rails }

test "the sample succeeds once it has more readings and the clash is mended" with scenarios {
  mended = sample().replace("x 985", "x 900") + """
    landing extra at 5000
      left -558 from A
    landing head at 7500
      right +529 from B
    """
  with_tool(() => {
    result = run_command("-", input: mended)
    expect result.exit_code == 0
    expect result.stdout.contains("5000.0  158.0  measured at landing extra\n")
    expect result.stdout.ends_with(
      "\n\nBrackets with a reach: 7 of 7. Brackets to measure: 0. Rails that clash: 0.\n"
    )
  })
}

test "one rail in trouble fails the run, wherever it's listed" with scenarios {
  (trouble, summary) = each(
    (
      "x 900 y 0 wall right from B\nbrackets 6401",
      "2 of 3. Brackets to measure: 1. Rails that clash: 0.",
    ),
    (
      "x 995 y 0 wall right from B\nbrackets 3200",
      "2 of 3. Brackets to measure: 0. Rails that clash: 1.",
    ),
    // This one's bracket is clear, and the clash is only at landing 2.
    (
      "x 985 y 0 wall right from B\nbrackets 500",
      "3 of 3. Brackets to measure: 0. Rails that clash: 1.",
    ),
  )
  var rails: List<Text> = [
    "rail car-left x -850 y 700 wall left from A\nbrackets 2500",
    "rail car-right x 850 y 700 wall right from B\nbrackets 2500",
  ]
  rails.insert(each(0..3), "rail weight {trouble}")
  with_tool(() => {
    result = run_command("-", input: sample_without_rails() + rails.join("\n"))
    expect result.exit_code == 1
    expect result.stdout.ends_with("\nBrackets with a reach: {summary}\n")
  })
}
