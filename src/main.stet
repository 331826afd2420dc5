import cli
import io
import system
import ./audit { Rule }
import ./chaos { Chaos }
import ./cluster { Stuck }
import ./script { Script }
import ./simulation
import ./summary
import ./trace
import ./words

// Simulates clients that retry list edits on a replicated log, while its leaders change.
data Options {
  quiet: Bool,  // print only the summary
  command: Command,
}

type Command =
  | play(script: cli.FileOrDash)  // play a script of requests and faults, or - for standard input
  | random(Chaos)                 // play a script that is made up from a seed

Options is cli.Cli { quiet as "-q --quiet", command as "COMMAND" }

fn main() -> u8 {
  options = cli.read<Options>("retries") catch e { return cli.report(e) }
  plan = load(options.command) catch e {
    return match e {
      io.Error(reason) => io.report(2, "retries: {reason}")
      script.Invalid(invalid) =>
        io.report(2, "retries: line {invalid.line}: {system.unquoted_line(invalid.message)}")
    }
  }

  io.with_stdout(add => simulate_and_print(plan, options.quiet, add)) catch e {
    return match e {
      Rule(rule) => io.report(1, "retries: a rule was broken: {system.unquoted_line(rule.text)}")
      Stuck(_) => io.report(1, "retries: the cluster didn't settle once its faults had ended")
      io.Error(reason) => io.report(3, "retries: output was lost: {reason}")
    }
  }

  0
}

fn load(command: Command) -> Script {
  match command {
    :play(file) => script.parse(io.reader_or_stdin(file.path()).read_all())
    :random(chaos) => chaos.script()
  }
}

fn simulate_and_print(plan: Script, is_quiet: Bool, add: fn([u8]) fails io.Error) {
  finished = simulation.run(plan, (now, event, audit) => {
    if is_quiet { return }
    for line in trace.lines(event, audit, plan.client_names) {
      add("{words.seconds(now).pad_start(7)}  {words.safe_text(line)}\n")
    }
  })

  if not is_quiet { add("\n") }
  add(summary.text(finished.audit, finished.cluster.nodes()[0].machine, plan.client_names))
}
