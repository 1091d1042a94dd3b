// These tests run the real main on a simulated machine.
import server/scenarios { CommandResult, run_command, start_command }

const office: [u8] = embed "../examples/office.txt"
const split: [u8] = embed "../examples/split.txt"

pub fn with_tool(scene: fn()) {
  scenarios.run(
    main,
    autostart: false,
    files: [("office.txt", office), ("split.txt", split)],
    scene,
  )
}

pub fn expect_output(options: Str, input: Str, expected: Str) {
  with_tool(() => {
    expect run_command(options, input: input) == CommandResult { stdout: "{expected}\n" }
  })
}

pub fn expect_brief_report(options: Str, input: Str, expected: Str) {
  expect_output("--brief --power-cuts 0 {options}", input, expected)
}

fn refusal(message: Str) -> CommandResult {
  CommandResult { exit_code: 2, stderr: "quarantine: {message}\n" }
}

test "the example prints its quarantine list, its rejections and its records" with scenarios {
  expected = """
    8 commands: 4 applied, 1 quarantined, 3 rejected.
    8 crashes and 2 power cuts in 295 ticks.

    Quarantined
      line 7: import: add payroll; log website 40; crash; assign payroll bob
        node 1 gave up after 3 crashes
        node 3 gave up after 3 crashes

    Rejected
      line 10: add payslips; log payroll 2
        needs the job payroll from line 7, which was quarantined
      line 11: assign payslips cy
        needs the job payslips from line 10, which depended on quarantined line 7
      line 12: after import; add audit
        comes after line 7, which was quarantined

    Records (held by 3 of 3 replicas)
      JOB      OWNER  HOURS  STATUS
      website  ann        4  finished
      backups  bob        0  open
    """

  with_tool(() => {
    expect run_command("office.txt") == CommandResult { stdout: "{expected}\n" }
  })
}

test "in the other example, a node runs a command to its end and keeps none of it" with scenarios {
  with_tool(() => {
    output = run_command("split.txt --trace").stdout
    expect output.contains("node 1 finishes trying line 5 on its scratch copy")
    expect output.contains("node 1 QUARANTINES line 5")
    expect output.ends_with(
      "3 of 3 replicas)\n  JOB      OWNER  HOURS  STATUS\n  website  -          0  open\n"
    )
  })
}

test "each kind of rejection is explained" with scenarios {
  input = """
    add a; add b; assign b bo; finish b; log a 9223372036854775807
    twice: add a
    after twice
    log c 1
    finish a
    log b 1
    log a 1
    assign a ann; crash
    finish a
    """

  expected = """
    Rejected
      line 2: twice: add a
        there's already a job a
      line 3: after twice
        comes after line 2, which wasn't applied
      line 4: log c 1
        there's no job c
      line 5: finish a
        a has no owner
      line 6: log b 1
        b is already finished
      line 7: log a 1
        a would have more hours than can be counted
      line 9: finish a
        needs an owner for a from line 8, which was quarantined
    """

  with_tool(() => {
    expect run_command("", input: input).stdout.contains(expected)
  })
}

test "the quarantine list tells crashes from power cuts" with scenarios {
  with_tool(() => {
    result = run_command("--nodes 1 --power-cuts 0", input: "add a; crash\nwait 1\ncut 1 for 5")
    expect result.stdout.contains("node 1 gave up after 2 crashes and 1 power cut\n")
  })
}

test "the quarantine list gives each witness its own failures" with scenarios {
  input = "add a; log a 1; crash\nwait 6\ncut 1 for 5"
  with_tool(() => {
    output = run_command("--nodes 2 --attempts 5 --power-cuts 0 --loss 0", input: input).stdout
    expect output.contains("node 1 gave up after 4 crashes and 1 power cut\n")
    expect output.contains("node 2 gave up after 5 crashes\n")
  })
}

test "--seed and --power-cuts reach the simulation" with scenarios {
  with_tool(() => {
    expect run_command("office.txt --seed 2").stdout != run_command("office.txt").stdout

    // A cut in every tick leaves one node no time to do anything.
    expect run_command("--nodes 1 --power-cuts 1000", input: "add a").exit_code == 1
  })
}

test "--brief leaves out the second line and who gave up, whatever the seed" with scenarios {
  seed = each(1, 2, 3)
  with_tool(() => {
    full = run_command("office.txt").stdout.lines().map(line => "{line}\n")
    expected = full[0] + full[2..].filter(line => not line.contains("gave up")).join("")
    expect run_command("office.txt --brief --seed {seed}") == CommandResult { stdout: expected }
  })
}

test "--trace prints a timeline first" with scenarios {
  input = "add a\nadd a\nwait 50\ncrash\nwait 1\ncut 1 for 5\nisolate 1 for 2"
  expected = """
    node 1 tells the client that line 1 is committed
    node 1 finishes trying line 1 on its scratch copy
    node 1 applies line 1
    node 1 tells the client that line 2 is committed
    node 1 finishes trying line 2 on its scratch copy
    node 1 rejects line 2
    node 1 tells the client that line 4 is committed
    node 1 loses power while trying line 4
    node 1 is isolated
    node 1 is no longer isolated
    node 1 restarts
    node 1 CRASHES while trying line 4
    node 1 restarts
    node 1 gives up on line 4
    node 1 QUARANTINES line 4
    """

  with_tool(() => {
    result = run_command("--trace --nodes 1 --attempts 2 --power-cuts 0", input: input)
    (timeline, summary) = result.stdout.cut_text("\n\n")
    expect timeline.starts_with("     7  node 1 tells")
    expect timeline.lines().map(line => line[8..]) == expected.lines()
    expect summary?.starts_with("3 commands") == true
  })
}

test "a simulation that's called off lists what's left, and exits with 1" with scenarios {
  with_tool(() => {
    result = run_command("--loss 100", input: "add a")
    expect result.exit_code == 1 and result.stdout.contains("No verdict\n  line 1: add a\n")
    expect result.stderr == "quarantine: called off after 50,000 ticks with no progress\n"
  })
}

test "an empty script is fine" with scenarios {
  with_tool(() => {
    result = run_command("")
    expect result.exit_code == 0 and result.stdout.starts_with("0 commands: 0 applied")
  })
}

test "bad input exits with 2" with scenarios {
  with_tool(() => {
    expect run_command("x") == refusal(`"x": no such file or folder`)
    expect run_command("--attempts 1") == refusal("--attempts must be 2 to 1000 (see --help)")
    expect run_command("--nodes 1 office.txt")
      == refusal("line 4: expected a node from 1 to 1, not 2")
    scenarios.write_file("bytes", [u8(0xff)])
    expect run_command("bytes") == refusal("the script isn't UTF-8")
  })
}

test "a reader that goes away ends the tool with 141" with scenarios {
  with_tool(() => {
    process = start_command("office.txt")
    process.close_output()
    expect process.wait_for_exit(1m) == 141
  })
}

test "a retry of a later line is bad input" with scenarios {
  with_tool(() => {
    expect run_command("", input: "add a\nretry import fixed\nimport: add b; crash\n")
      == refusal("line 2: no earlier command is labeled import")
  })
}

test "the gave up lines count only the latest run's failures" with scenarios {
  input = "x: add a; crash\nwait 1\ncut 1 for 5\nretry x"
  with_tool(() => {
    output = run_command("--nodes 1 --power-cuts 0", input: input).stdout
    expect output.contains("5 crashes and 1 power cut in")
    expect output.contains("  line 1: x: add a; crash\n    node 1 gave up after 3 crashes\n\n")
  })
}

test "--trace names a rerun by the command's own line" with scenarios {
  input = "x: add a; crash\nlog a 1\nwait 200\nretry x fixed"
  expected = """
    node 1 tells the client that line 4 is committed
    node 1 finishes trying line 1 on its scratch copy
    node 1 applies line 1
    node 1 finishes trying line 2 on its scratch copy
    node 1 applies line 2
    """

  with_tool(() => {
    (timeline, _) =
      run_command("--trace --nodes 1 --power-cuts 0", input: input).stdout.cut_text("\n\n")
    expect timeline.lines().map(line => line[8..]).last_items(5) == expected.lines()
  })
}

test "a retry that was never committed is listed under No verdict" with scenarios {
  expected = """
    1 command: 0 applied, 0 quarantined, 0 rejected.

    Quarantined
      none

    Rejected
      none

    Retries
      none

    No verdict
      line 1: x: add a
      line 2: retry x

    Records (held by 3 of 3 replicas)
      none
    """

  with_tool(() => {
    brief = run_command("--brief --power-cuts 0 --loss 100", input: "x: add a\nretry x\n")
    expect brief.exit_code == 1 and brief.stdout == "{expected}\n"
    expect brief.stderr.contains("called off")

    result = run_command("--loss 100", input: "x: add a\nretry x")
    expect result.exit_code == 1 and result.stdout.starts_with("1 command: 0 applied")
    expect result.stdout.contains(
      "Retries\n  none\n\nNo verdict\n  line 1: x: add a\n  line 2: retry x\n"
    )
  })
}

test "with nothing skipped, there's no Skipped section" with scenarios {
  input = """
    maybe add site; maybe assign site ann; maybe log site 2; maybe finish site
    maybe: add maybe; maybe assign maybe maybe
    after maybe; maybe log maybe 1
    """

  expected = """
    3 commands: 3 applied, 0 quarantined, 0 rejected.

    Quarantined
      none

    Rejected
      none

    Records (held by 3 of 3 replicas)
      JOB    OWNER  HOURS  STATUS
      site   ann        2  finished
      maybe  maybe      1  open
    """

  expect_brief_report("", input, expected)
}

test "Skipped is in script order, and comes before Retries" with scenarios {
  input = """
    add site; assign site ann
    import: add pay; maybe log site 40; crash; assign pay bob
    log pay 2
    finish site
    maybe assign site cy
    retry import fixed
    """

  expected = """
    5 commands: 5 applied, 0 quarantined, 0 rejected.

    Quarantined
      none

    Rejected
      none

    Skipped
      line 2: import: add pay; maybe log site 40; crash; assign pay bob
        site is already finished
      line 5: maybe assign site cy
        site is already finished

    Retries
      line 6: retry import fixed
        line 2 applied
        line 3 applied

    Records (held by 3 of 3 replicas)
      JOB   OWNER  HOURS  STATUS
      site  ann        0  finished
      pay   bob        2  open
    """

  expect_brief_report("", input, expected)
}

test "maybe before crash or after is bad input" with scenarios {
  message = "expected add, assign, log or finish after maybe"
  with_tool(() => {
    expect run_command("--brief --power-cuts 0", input: "add shop\nlog shop 1; maybe crash\n")
      == refusal("line 2: {message}")
    expect run_command(
      "--brief --power-cuts 0",
      input: "first: add shop\n# a note\nmaybe after first; log shop 1\n",
    ) == refusal("line 3: {message}")
  })
}

test "Skipped is there without --brief too" with scenarios {
  with_tool(() => {
    expect run_command("", input: "maybe finish a").stdout.contains(
      "Rejected\n  none\n\nSkipped\n  line 1: maybe finish a\n    there's no job a\n\nRecords"
    )
  })
}

test "a comment that would hide a step is bad input" with scenarios {
  input = "add shop; add site\nlog shop 5 #overtime; log site 3\n"
  with_tool(() => {
    expect run_command("--brief --power-cuts 0", input: input)
      == refusal("line 2: a comment with a semicolon needs its own line, as it could hide a step")
  })
}

test "other comments are fine, and so are 1,000 attempts" with scenarios {
  input = """
      # two jobs; one sheet
    add bug#7; add site  # both new
    log bug#7 5; log site 3 #overtime
    crash
    """

  expected = """
    3 commands: 2 applied, 1 quarantined, 0 rejected.

    Quarantined
      line 4: crash

    Rejected
      none

    Records (held by 3 of 3 replicas)
      JOB    OWNER  HOURS  STATUS
      bug#7  -          5  open
      site   -          3  open
    """

  expect_brief_report("--attempts 1000", input, expected)
}

test "more than 1,000 attempts is bad input, as --help says" with scenarios {
  with_tool(() => {
    expect run_command("--brief --power-cuts 0 --attempts 1001", input: "crash\nadd a\n")
      == refusal("--attempts must be 2 to 1000 (see --help)")
    expect run_command("--help").stdout.contains("gives up on a command (2 to 1000)")
  })
}

// A number with no upper limit would let one option ask for any amount of time or memory.
test "every number but the seed has a range in --help, and takes just that range" with scenarios {
  with_tool(() => {
    help = run_command("--help").stdout
    options = help.split_text("\n  --")
      .filter(text => text.contains(" N ") and not text.starts_with("seed"))
    expect options.size >= 4
    for text in options {
      name = text.cut(' ').0
      range = text.split('(').filter_map(part => {
        [low, "to", high] = part.cut(')').0.words().list() else return none
        (try low.to_int(), try high.to_int())
      })

      [(low, high)] = range else panic("an option has no range")
      for number in [Int.min_value(), low - 1, low, high, high + 1, 10_000_000, Int.max_value()] {
        result = run_command("--{name} {number}")
        if low <= number <= high {
          expect result.exit_code == 0
        } else {
          expect result == refusal("--{name} must be {low} to {high} (see --help)")
        }
      }
    }
  })
}

test "--help gives --power-cuts as a chance, since a node that's down isn't cut again"
    with scenarios {
  with_tool(() => {
    help = run_command("--help").stdout.words().list().join(" ")
    expect help.contains(
      "--power-cuts N the chance in 1000, in each tick, that a node is picked at random and loses power if it's up"
    )
  })
}

test "after names a lost command first, and rejects before a crash can come" with scenarios {
  input = """
    ok: add a
    dup: add a
    bad: log a 1; crash
    crash; after dup bad
    log a 2; after ok dup
    log a 4; after ok
    """

  expected = """
    6 commands: 2 applied, 1 quarantined, 3 rejected.

    Quarantined
      line 3: bad: log a 1; crash

    Rejected
      line 2: dup: add a
        there's already a job a
      line 4: crash; after dup bad
        comes after line 3, which was quarantined
      line 5: log a 2; after ok dup
        comes after line 2, which wasn't applied

    Records (held by 3 of 3 replicas)
      JOB  OWNER  HOURS  STATUS
      a    -          4  open
    """

  expect_brief_report("", input, expected)
}

test "a file with CR LF and blank lines keeps its line numbers" with scenarios {
  expected = """
    3 commands: 2 applied, 1 quarantined, 0 rejected.

    Quarantined
      line 3: log a 8; crash on 1 2 3

    Rejected
      none

    Records (held by 3 of 3 replicas)
      JOB  OWNER  HOURS  STATUS
      a    -          1  open
    """

  with_tool(() => {
    scenarios.write_file(
      "week.txt",
      "add a; crash on 2\r\n\r\nlog a 8; crash on 1 2 3\r\nlog   a 1\r\n",
    )
    expect run_command("--brief --power-cuts 0 week.txt")
      == CommandResult { stdout: "{expected}\n" }
  })
}

test "a label that's used twice is bad input" with scenarios {
  with_tool(() => {
    expect run_command("", input: "x: add a\n# a note\nx: add b\n")
      == refusal("line 3: line 1 is already labeled x")
  })
}

test "a seed always gives the same timeline and counts" with scenarios {
  input = """
    add a
    isolate 3 for 600
    x: log a 5; crash
    wait 3
    cut 1 for 5
    retry x fixed
    """

  expected = """
         8  node 1 tells the client that line 1 is committed
         8  node 3 is isolated
        14  node 1 finishes trying line 1 on its scratch copy
        16  node 2 finishes trying line 1 on its scratch copy
        38  node 1 applies line 1
        40  node 2 applies line 1
        47  node 2 tells the client that line 3 is committed
        50  node 1 loses power
        51  node 2 CRASHES while trying line 3
        55  node 1 restarts
        68  node 2 restarts
        71  node 2 CRASHES while trying line 3
       101  node 2 restarts
       101  node 2 gives up on line 3
       133  node 1 CRASHES while trying line 3
       145  node 2 loses power
       155  node 1 restarts
       158  node 1 CRASHES while trying line 3
       183  node 2 restarts
       191  node 1 restarts
       191  node 1 gives up on line 3
       212  node 2 tells the client that line 6 is committed
       221  node 2 QUARANTINES line 3
       222  node 1 QUARANTINES line 3
       226  node 2 finishes trying line 3 on its scratch copy
       238  node 1 finishes trying line 3 on its scratch copy
       289  node 2 applies line 3
       293  node 1 applies line 3
       363  node 2 loses power
       381  node 2 restarts
       428  node 2 loses power
       464  node 2 restarts
       465  node 2 loses power
       497  node 1 loses power
       497  node 2 restarts
       530  node 1 restarts
       543  node 1 loses power
       561  node 1 restarts
       575  node 2 loses power
       608  node 3 is no longer isolated
       614  node 2 restarts
       631  node 3 applies line 1
       635  node 2 loses power
       636  node 3 QUARANTINES line 3
       657  node 3 applies line 3

    2 commands: 2 applied, 0 quarantined, 0 rejected.
    4 crashes and 9 power cuts in 657 ticks.

    Quarantined
      none

    Rejected
      none

    Retries
      line 6: retry x fixed
        line 3 applied

    Records (held by 3 of 3 replicas)
      JOB  OWNER  HOURS  STATUS
      a    -          5  open
    """

  expect_output("--trace --attempts 2 --loss 20 --power-cuts 10 --seed 7", input, expected)
}

test "the report counts each witness's failures, and all the faults" with scenarios {
  input = """
    add a; log a 1; crash
    wait 6
    cut 1 for 5
    """

  expected = """
    1 command: 0 applied, 1 quarantined, 0 rejected.
    3 crashes and 1 power cut in 113 ticks.

    Quarantined
      line 1: add a; log a 1; crash
        node 1 gave up after 1 crash and 1 power cut
        node 2 gave up after 2 crashes

    Rejected
      none

    Records (held by 2 of 2 replicas)
      none
    """

  expect_output("--attempts 2 --loss 0 --power-cuts 0 --nodes 2", input, expected)
}
