import cli
import io
import system
import ./report
import ./script
import ./simulation { NodeCount, PerThousand, Percent, Settings }
import ./trial { AttemptLimit }

// Runs a script on a simulated, replicated job tracker, and prints the quarantine list and the
// final records. With no SCRIPT, it reads standard input.
data Options {
  script: cli.File?,
  nodes: NodeCount = 3,        // how many replicas there are
  attempts: AttemptLimit = 3,  // failed attempts before a node gives up on a command
  // the chance in 1000, in each tick, that a node is picked at random and loses power if it's up
  power_cuts: PerThousand = 5,
  loss: Percent = 2,  // the percentage of packets that are lost
  seed: Int = 1,      // the same seed repeats a run exactly
  trace: Bool,        // print a timeline first
  brief: Bool,        // leave out the counts of faults, to compare seeds
}

Options is cli.Cli { script as "SCRIPT" }

fn read_script(file: cli.File?) -> List<u8> { io.reader_or_stdin(file?.path()).read_all() }

// Prints the message on standard error, and returns the exit code.
fn complain(exit_code: u8, message: Str) -> u8 {
  io.report(exit_code, "quarantine: {system.unquoted_line(message)}")
}

fn main() -> u8 {
  options = cli.read<Options>("quarantine") catch e { return cli.report(e) }
  input = read_script(options.script) catch e { return complain(2, "{e}") }
  text = input.utf8() else return complain(2, "the script isn't UTF-8")
  parsed = script.parse(text, options.nodes) catch e {
    return complain(2, "line {e.line}: {e.message}")
  }

  settings = Settings {
    node_count: options.nodes,
    attempts: options.attempts,
    loss: options.loss,
    power_cuts: options.power_cuts,
    seed: options.seed,
  }

  played = simulation.play(parsed.actions, settings)
  io.with_stdout(add => {
    if options.trace {
      for event in played.events { add(report.describe(event, played)) }
      add("\n")
    }

    add(report.summary(played, parsed, is_brief: options.brief))
  }) catch e {
    return complain(3, "the output is incomplete: {e}")
  }

  if played.is_complete { return 0 }
  complain(1, "called off after {simulation.patience.with_commas()} ticks with no progress")
}
