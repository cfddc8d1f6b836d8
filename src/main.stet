// shaft-survey SHEET
//
// Reads a survey sheet, and prints either its report or the reasons why it was refused.
must not panic

import cli
import io
import system
import ./invisible { is_invisible, spell_out_invisible }
import ./order { covers_every_reach, has_misfit }
import ./report
import ./sheet { read_sheet }
import ./survey { is_clear_and_settled }
import ./syntax { Refusal }

const exit_ready: u8 = 0
const exit_needs_attention: u8 = 1
const exit_bad_input: u8 = 2
const exit_output_lost: u8 = 3

// Checks an elevator shaft survey sheet, and prints how far each rail bracket has to reach.
//
// Exits with 0 if every bracket can go in, 1 if a rail clashes, a measurement is needed or no type
// fits a bracket, 2 if the sheet is refused or can't be read, and 3 if the report can't be written.
data Options {
  sheet: cli.FileOrDash,  // the survey sheet, or - for standard input
}

Options is cli.Cli { sheet as "SHEET" }

fn complain(message: Str) { Log.line("shaft-survey: {system.unquoted_line(message)}") }

fn print_refusal(refusal: Refusal) {
  claim before complain(message) {
    every char in message.chars { not is_invisible(char) }
  }

  for problem in refusal.problems {
    place = if problem.line is some(line) { "line {line}: " } else { "" }
    complain(spell_out_invisible("{place}{problem.message}"))
  }
}

fn main() -> u8 {
  // These give the codes as numbers, so that they also check the constants.
  claim if read_sheet failed _ { result == 2 }
  claim if io.with_stdout failed _ { result == 3 }
  claim not (io.with_stdout returned _) or any read_sheet(_) returned accepted {
    all_are_settled = accepted.rails.all(rail => is_clear_and_settled(accepted.survey, rail))
    all_have_types = accepted.types.is_empty()
      or accepted.rails.all(rail => covers_every_reach(accepted.survey.assess(rail)))
    result == if all_are_settled and all_have_types { 0 } else { 1 }
  }

  // The run can't end early: each step leads to the next, unless it fails or is asked for --help.
  claim cli.report called
    or io.reader_or_stdin failed _
    or io.Reader.read_all failed _
    or read_sheet called
  claim after read_sheet(_) returned _ { io.with_stdout called }
  claim if result <= 1 { io.with_stdout returned _ or cli.report called }

  // What's printed is the report on every rail of the accepted sheet.
  claim not (io.with_stdout returned _)
    or any report.render(_, _) returned page { io.printed() == page.bytes }
  claim before read_sheet(input) {
    any io.Reader.read_all(_) returned contents { input == contents }
  }

  claim before io.with_stdout(_) { read_sheet returned _ }
  claim before report.render(shown, assessments) {
    any read_sheet(_) returned accepted {
      shown == accepted and assessments == shown.rails.map(rail => shown.survey.assess(rail))
    }
  }

  options = cli.read<Options>("shaft-survey") catch e { return cli.report(e) }
  text = io.reader_or_stdin(options.sheet.path()).read_all() catch e {
    complain("{e}")
    return exit_bad_input
  }

  sheet = read_sheet(text) catch refusal {
    print_refusal(refusal)
    return exit_bad_input
  }

  assessments = sheet.rails.map(rail => sheet.survey.assess(rail))
  io.with_stdout(print => print(report.render(sheet, assessments))) catch e {
    complain("the report is incomplete: {e}")
    return exit_output_lost
  }

  all_can_go_in =
    assessments.all(each => each.is_clear_with_all_reaches() and not has_misfit(sheet, each))
  if all_can_go_in { exit_ready } else { exit_needs_attention }
}
