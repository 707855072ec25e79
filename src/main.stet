// The command, which reads a script, simulates it and reports how each workflow ended.
import cli
import io
import system
import ./plan { Millis, Plan }
import ./report
import ./script
import ./simulation { Faults, Percent }
import ./tally { Tally }
import ./timeline

// Runs a script of workflows on simulated services, and shows which finished, which were rescued
// and why the others were unwound.
data Options {
  script: cli.FileOrDash,  // the script, or - for standard input
  seed: Size = 1,          // decides every delay and fault
  delay: Millis = 20,      // the longest that a packet takes
  loss: Percent = 10,      // how many packets are lost
  repeat: Percent = 5,     // how many packets arrive twice
  crashes: Size = 2,       // the most random crashes, besides the script's own
  trace: Bool,             // also list everything that happened
  runs: Runs?,             // try this many seeds, from --seed up, and count the outcomes
} where not trace or runs is none, "--trace shows one run, so it can't go with --runs"

type Runs = Int where it >= 1

Options is cli.Cli {
  script as "SCRIPT", delay as "--delay MS", loss as "--loss PERCENT", repeat as "--repeat PERCENT"
}

type Unusable { reason: Text }

// `breach` says which rule was broken, if the audit found one.
type Answer { text: Text, breach: Text? }

fn Options.faults(self) -> Faults {
  Faults { max_delay: @delay, loss: @loss, repeat: @repeat, crashes: @crashes }
}

fn read_plan(file: cli.FileOrDash) -> Plan {
  contents = io.reader_or_stdin(file.path()).read_all() catch e { fail Unusable { reason: "{e}" } }
  text = contents.utf8() else fail Unusable { reason: "the script isn't UTF-8" }
  script.parse(text.trim_prefix("\u{feff}")) catch e {
    fail Unusable { reason: "line {e.line_number}: {e.problem}" }
  }
}

fn run_once(plan: Plan, faults: Faults, seed: Int, is_traced: Bool) -> Answer {
  run = simulation.simulate_plan(plan, faults, seed)
  history = if is_traced { timeline.text(plan, run) } else { "" }
  Answer {
    text: history + report.summary(plan, run),
    breach: run.breach.map(breach => "{breach.message}"),
  }
}

fn run_many(plan: Plan, faults: Faults, first_seed: Size, runs: Runs) -> Answer {
  var counted = Tally.new()
  for done in 0..runs {
    seed = first_seed + done
    run = simulation.simulate_plan(plan, faults, seed)
    if run.breach is some(breach) {
      return Answer { text: counted.text(plan), breach: "{breach.message}, with --seed {seed}" }
    }

    counted.add(plan, run.world)
  }

  Answer { text: counted.text(plan), breach: none }
}

fn report_error(exit_code: u8, message: Str) -> u8 {
  io.report(exit_code, "unwind: {system.unquoted_line(message)}")
}

fn main() -> u8 {
  options = cli.read<Options>("unwind") catch e { return cli.report(e) }
  plan = read_plan(options.script) catch e { return report_error(2, e.reason) }
  answer = match options.runs {
    some(runs) => run_many(plan, options.faults(), options.seed, runs)
    none => run_once(plan, options.faults(), options.seed, options.trace)
  }

  verdict = if answer.breach is none { "Every rule held.\n" } else { "" }
  io.with_stdout(print => print(answer.text + verdict)) catch e {
    return report_error(3, "the output is incomplete: {e.text()}")
  }

  if answer.breach is some(breach) { report_error(1, "a rule was broken: {breach}") } else { 0 }
}
