// The command line: its examples, input, options and exit codes. These tests run the real main on a
// simulated machine, and so do those in report.tests, retries.tests and skips.tests.
import server/scenarios { CommandResult, run_command, start_command }

const office: [u8] = embed "../examples/office.txt"
const readme: [u8] = embed "../README.md"
const split: [u8] = embed "../examples/split.txt"

pub fn with_tool(scene: fn()) {
  scenarios.run(
    main,
    autostart: false,
    files: [("office.txt", office), ("split.txt", split)],
    scene,
  )
}

pub fn expect_output(options: Str, input: Str, expected: Str) {
  with_tool(() => {
    expect run_command(options, input: input) == CommandResult { stdout: "{expected}\n" }
  })
}

pub fn expect_brief_report(options: Str, input: Str, expected: Str) {
  expect_output("--brief --power-cuts 0 {options}", input, expected)
}

fn refusal(message: Str) -> CommandResult {
  CommandResult { exit_code: 2, stderr: "quarantine: {message}\n" }
}

// The examples.

test "the example prints its quarantine list, its rejections and its records" with scenarios {
  expected = """
    8 commands: 4 applied, 1 quarantined, 3 rejected.
    8 crashes and 2 power cuts in 295 ticks.

    Quarantined
      line 7: import: add payroll; log website 40; crash; assign payroll bob
        node 1 gave up after 3 crashes
        node 3 gave up after 3 crashes

    Rejected
      line 10: add payslips; log payroll 2
        needs the job payroll from line 7, which was quarantined
      line 11: assign payslips cy
        needs the job payslips from line 10, which depended on quarantined line 7
      line 12: after import; add audit
        comes after line 7, which was quarantined

    Records (held by 3 of 3 replicas)
      JOB      OWNER  HOURS  STATUS
      website  ann        4  finished
      backups  bob        0  open
    """

  with_tool(() => {
    expect run_command("office.txt") == CommandResult { stdout: "{expected}\n" }
  })
}

test "README.md shows the example and its report as they are" with scenarios {
  with_tool(() => {
    for shown in [office.utf8_lossy(), run_command("office.txt").stdout] {
      lines = shown.trim_end().lines().map(line => if line.is_empty() { "" } else { "    {line}" })
      expect readme.contains("\n\n{lines.join("\n")}\n\n")
    }
  })
}

test "rule 1: in the other example, a node runs a command to its end and keeps none of it"
    with scenarios {
  with_tool(() => {
    output = run_command("split.txt --trace").stdout
    expect output.contains("node 1 finishes trying line 5 on its scratch copy")
    expect output.contains("node 1 QUARANTINES line 5")
    expect output.ends_with(
      "3 of 3 replicas)\n  JOB      OWNER  HOURS  STATUS\n  website  -          0  open\n"
    )
  })
}

// Input that's accepted.

test "an empty script is fine" with scenarios {
  with_tool(() => {
    result = run_command("")
    expect result.exit_code == 0 and result.stdout.starts_with("0 commands: 0 applied")
  })
}

test "a file with CR LF and blank lines keeps its line numbers" with scenarios {
  expected = """
    3 commands: 2 applied, 1 quarantined, 0 rejected.

    Quarantined
      line 3: log a 8; crash on 1 2 3

    Rejected
      none

    Records (held by 3 of 3 replicas)
      JOB  OWNER  HOURS  STATUS
      a    -          1  open
    """

  with_tool(() => {
    scenarios.write_file(
      "week.txt",
      "add a; crash on 2\r\n\r\nlog a 8; crash on 1 2 3\r\nlog   a 1\r\n",
    )
    expect run_command("--brief --power-cuts 0 week.txt")
      == CommandResult { stdout: "{expected}\n" }
  })
}

test "a comment may follow a step, or have a semicolon if it's alone on its line" with scenarios {
  input = """
      # two jobs; one sheet
    add bug#7; add site  # both new
    log bug#7 5; log site 3 #overtime
    crash
    """

  expected = """
    3 commands: 2 applied, 1 quarantined, 0 rejected.

    Quarantined
      line 4: crash

    Rejected
      none

    Records (held by 3 of 3 replicas)
      JOB    OWNER  HOURS  STATUS
      bug#7  -          5  open
      site   -          3  open
    """

  expect_brief_report("", input, expected)
}

// Bad input. src/script.tests has every way in which a line can be wrong.

test "a script that can't be read exits with 2" with scenarios {
  with_tool(() => {
    expect run_command("x") == refusal(`"x": no such file or folder`)
    scenarios.write_file("bytes", [u8(0xff)])
    expect run_command("bytes") == refusal("the script isn't UTF-8")
  })
}

test "a mistake in a script exits with 2, and names its line" with scenarios {
  bad_maybe = "expected add, assign, log or finish after maybe"
  mistakes: List<(Text, Text)> = [
    ("x: add a\n# a note\nx: add b\n", "line 3: line 1 is already labeled x"),
    (
      "add a\nretry import fixed\nimport: add b; crash\n",
      "line 2: no earlier command is labeled import",
    ),
    ("add shop\nlog shop 1; maybe crash\n", "line 2: {bad_maybe}"),
    ("first: add shop\n# a note\nmaybe after first; log shop 1\n", "line 3: {bad_maybe}"),
    (
      "add shop; add site\nlog shop 5 #overtime; log site 3\n",
      "line 2: a comment with a semicolon needs its own line, as it could hide a step",
    ),
  ]

  options = each("", "--brief --power-cuts 0")
  with_tool(() => {
    for (input, message) in mistakes {
      expect run_command(options, input: input) == refusal(message)
    }

    expect run_command("--nodes 1 office.txt")
      == refusal("line 4: expected a node from 1 to 1, not 2")
  })
}

// Options.

test "--seed and --power-cuts reach the simulation" with scenarios {
  with_tool(() => {
    expect run_command("office.txt --seed 2").stdout != run_command("office.txt").stdout

    // A cut in every tick leaves one node no time to do anything.
    expect run_command("--nodes 1 --power-cuts 1000", input: "add a").exit_code == 1
  })
}

test "--brief leaves out the second line and who gave up, whatever the seed" with scenarios {
  seed = each(1, 2, 3)
  with_tool(() => {
    full = run_command("office.txt").stdout.lines().map(line => "{line}\n")
    expected = full[0] + full[2..].filter(line => not line.contains("gave up")).join("")
    expect run_command("office.txt --brief --seed {seed}") == CommandResult { stdout: expected }
  })
}

test "a node can make as many as 1,000 attempts" with scenarios {
  with_tool(() => {
    result = run_command("--attempts 1000 --power-cuts 0", input: "crash")
    expect result.exit_code == 0
    expect result.stdout.starts_with("1 command: 0 applied, 1 quarantined, 0 rejected.\n")
    expect result.stdout.contains("gave up after 1,000 crashes\n")
  })
}

// A number with no upper limit would let one option ask for any amount of time or memory.
test "every number but the seed has a range in --help, and takes just that range" with scenarios {
  with_tool(() => {
    help = run_command("--help").stdout
    options = help.split_text("\n  --")
      .filter(text => text.contains(" N ") and not text.starts_with("seed"))
    var ranges = List<Text>()
    for text in options {
      name = text.cut(' ').0
      range = text.split('(').filter_map(part => {
        [low, "to", high] = part.cut(')').0.words().list() else return none
        (try low.to_int(), try high.to_int())
      })

      [(low, high)] = range else panic("an option has no range")
      ranges.push("{name} {low} to {high}")
      for number in [Int.min_value(), low - 1, low, high, high + 1, 10_000_000, Int.max_value()] {
        result = run_command("--{name} {number}")
        if low <= number <= high {
          expect result.exit_code == 0
        } else {
          expect result == refusal("--{name} must be {low} to {high} (see --help)")
        }
      }
    }

    expect ranges
      == ["nodes 1 to 99", "attempts 2 to 1000", "power-cuts 0 to 1000", "loss 0 to 100"]
  })
}

// --power-cuts is a chance and not a count, since a node that's down isn't cut again.
test "--help says what --attempts and --power-cuts mean" with scenarios {
  with_tool(() => {
    help = run_command("--help").stdout.words().list().join(" ")
    expect help.contains("gives up on a command (2 to 1000)")
    expect help.contains(
      "--power-cuts N the chance in 1000, in each tick, that a node is picked at random and loses power if it's up"
    )
  })
}

// Other exit codes.

test "a simulation that's called off lists what's left, and exits with 1" with scenarios {
  with_tool(() => {
    result = run_command("--loss 100", input: "add a")
    expect result.exit_code == 1 and result.stdout.contains("No verdict\n  line 1: add a\n")
    expect result.stderr == "quarantine: called off after 50,000 ticks with no progress\n"
  })
}

test "a reader that goes away ends the tool with 141" with scenarios {
  with_tool(() => {
    process = start_command("office.txt")
    process.close_output()
    expect process.wait_for_exit(1m) == 141
  })
}
