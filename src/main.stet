import cli
import io
import system
import ./parse { parse }
import ./report
import ./search { find_accidents }
import ./suggest { advise }
import ./verdict

// Finds how few doubled, dropped, neighboring or brushed presses turn a keyboard command into a
// harmful one. Exits with 1 if an accident is too easy, or a confirmation is no protection.
data Options {
  file: cli.File,  // the definition file: keyboard, slips, modes, commands and confirmations
  top: Size = 10,  // show the N easiest accidents, and suggest keys for them
}

Options is cli.Cli { file as "FILE", top as "-n --top" }

table Exit    | code: u8 {
  all_clear   | 0
  unsafe      | 1
  bad_input   | 2
  output_lost | 3
}

fn complain(exit: Exit, message: Str) -> u8 {
  io.report(exit.code, "steady: {system.unquoted_line(message)}")
}

fn main() -> u8 {
  // Apart from --help, it only exits with 0 if the file was read and understood, what it defines is
  // safe, and the report was written.
  claim if result == 0 {
    cli.read failed _
      or (last io.read_text returned text
        and last parse(text) returned checked
        and verdict.is_safe(checked)
        and io.write_stdout returned _)
  }

  options = cli.read<Options>("steady") catch e { return cli.report(e) }
  source = io.read_text(options.file.path()) catch e { return complain(:bad_input, e.unquoted()) }
  definition = parse(source) catch mistake {
    line = if mistake.line is some(number) { ", line {number}" } else { "" }
    return complain(:bad_input, "{options.file.text()}{line}: {mistake.message}")
  }

  accidents = find_accidents(definition)
  shown = accidents.first_items(options.top)
  is_all_clear = verdict.is_all_clear(definition, accidents)
  ending = if is_all_clear {
    report.search_limit(definition)
  } else {
    report.suggested_keys(advise(definition, shown))
  }

  output = "{report.findings(definition, accidents, shown)}\n{ending}"
  io.write_stdout(output) catch e {
    return complain(:output_lost, "the report is incomplete: {e}")
  }

  if is_all_clear { Exit.all_clear.code } else { Exit.unsafe.code }
}
