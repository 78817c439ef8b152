import cli
import io
import system
import ./parse { parse }
import ./report
import ./search { find_accidents }

// Finds how few doubled, dropped or neighboring presses turn a keyboard command into a harmful one.
// Exits with 1 if an accident is too easy, or a confirmation is no protection.
data Options {
  file: cli.File,  // the definition file: keyboard, slips, modes, commands and confirmations
  top: Size = 10,  // show the N easiest accidents
}

Options is cli.Cli { file as "FILE", top as "-n --top" }

table Exit    | code: u8 {
  all_clear   | 0
  unsafe      | 1
  bad_input   | 2
  output_lost | 3
}

fn complain(exit: Exit, message: Str) -> u8 {
  io.report(exit.code, "steady: {system.unquoted_line(message)}")
}

fn main() -> u8 {
  options = cli.read<Options>("steady") catch e { return cli.report(e) }
  source = io.read_text(options.file.path()) catch e { return complain(:bad_input, e.unquoted()) }
  definition = parse(source) catch mistake {
    line = if mistake.line is some(number) { ", line {number}" } else { "" }
    return complain(:bad_input, "{options.file.text()}{line}: {mistake.message}")
  }

  accidents = find_accidents(definition)
  io.write_stdout(report.findings(definition, accidents, options.top)) catch e {
    return complain(:output_lost, "the report is incomplete: {e}")
  }

  if report.is_all_clear(definition, accidents) { Exit.all_clear.code } else { Exit.unsafe.code }
}
