// The command: reads a schedule, prints the report, and exits with a code that sums it up.
import cli
import io
import ./clashes
import ./report
import ./schedule

const exit_clear = 0
const exit_clashes = 1
const exit_bad_input = 2
const exit_output_lost = 3

// Finds the coach, field and rest clashes that some outcome of a tournament would produce.
data Options {
  file: cli.FileOrDash,  // the schedule, or - for standard input
  all: Bool,             // list every team or coach that a clash could affect
  reach: Bool,           // list the teams that can reach each game, and not the clashes
} where not (all and reach), "--all and --reach can't be used together"

Options is cli.Cli { file as "FILE" }

fn main() -> u8 {
  options = cli.read<Options>("clashes") catch e { return cli.report(e) }
  input = io.reader_or_stdin(options.file.path()).read_all() catch e {
    return io.report(exit_bad_input, "clashes: {e}")
  }

  plan = schedule.parse(input) catch mistake {
    position = if mistake.line is some(line) { "line {line}: " } else { "" }
    io.print_error("clashes: {position}{mistake.message}")
    return exit_bad_input
  }

  if options.reach { return finish_with(report.of_reach(plan), exit_clear) }

  found = clashes.find_left(plan)
  text = report.of_clashes(plan, found, lists_all_cases: options.all)
  finish_with(text, if found.left.is_empty() { exit_clear } else { exit_clashes })
}

fn finish_with(text: Str, exit_code: u8) -> u8 {
  io.with_stdout(add => add(text)) catch e {
    return io.report(exit_output_lost, "clashes: the report is incomplete: {e}")
  }

  exit_code
}
