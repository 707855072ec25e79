// The command, which reads a script and checks it.
import cli
import io
import system
import ./script

// Checks a script of workflows.
data Options {
  script: cli.FileOrDash,  // the script, or - for standard input
}

Options is cli.Cli { script as "SCRIPT" }

fn report_error(exit_code: u8, message: Str) -> u8 {
  io.report(exit_code, "unwind: {system.unquoted_line(message)}")
}

fn main() -> u8 {
  options = cli.read<Options>("unwind") catch e { return cli.report(e) }
  contents = io.reader_or_stdin(options.script.path()).read_all() catch e {
    return report_error(2, "{e}")
  }

  text = contents.utf8() else return report_error(2, "the script isn't UTF-8")
  plan = script.parse(text) catch e { return report_error(2, "line {e.line_number}: {e.problem}") }
  Console.print(plan.workflows.size.with_noun("workflow"))
  0
}
