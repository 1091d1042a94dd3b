// What the report and the timeline say. Most of these tests run the real main.
import server/scenarios { run_command }
import ./cluster { Cluster, lone_node_partway, settle_among }
import ./main { expect_brief_report, expect_output, with_tool }
import ./script
import ./simulation { called_off }

// Quarantined.

test "the quarantine list tells crashes from power cuts" with scenarios {
  with_tool(() => {
    result = run_command("--nodes 1 --power-cuts 0", input: "add a; crash\nwait 1\ncut 1 for 5")
    expect result.stdout.contains("node 1 gave up after 2 crashes and 1 power cut\n")
  })
}

test "the quarantine list gives each witness its own failures" with scenarios {
  input = "add a; log a 1; crash\nwait 6\ncut 1 for 5"
  with_tool(() => {
    output = run_command("--nodes 2 --attempts 5 --power-cuts 0 --loss 0", input: input).stdout
    expect output.contains("node 1 gave up after 4 crashes and 1 power cut\n")
    expect output.contains("node 2 gave up after 5 crashes\n")
  })
}

test "the report counts each witness's failures, and all the faults" with scenarios {
  input = """
    add a; log a 1; crash
    wait 6
    cut 1 for 5
    """

  expected = """
    1 command: 0 applied, 1 quarantined, 0 rejected.
    3 crashes and 1 power cut in 113 ticks.

    Quarantined
      line 1: add a; log a 1; crash
        node 1 gave up after 1 crash and 1 power cut
        node 2 gave up after 2 crashes

    Rejected
      none

    Records (held by 2 of 2 replicas)
      none
    """

  expect_output("--attempts 2 --loss 0 --power-cuts 0 --nodes 2", input, expected)
}

test "the gave up lines count only the latest run's failures" with scenarios {
  input = "x: add a; crash\nwait 1\ncut 1 for 5\nretry x"
  with_tool(() => {
    output = run_command("--nodes 1 --power-cuts 0", input: input).stdout
    expect output.contains("5 crashes and 1 power cut in")
    expect output.contains("  line 1: x: add a; crash\n    node 1 gave up after 3 crashes\n\n")
  })
}

// Rejected.

test "each kind of rejection is explained" with scenarios {
  input = """
    add a; add b; assign b bo; finish b; log a 9223372036854775807
    twice: add a
    after twice
    log c 1
    finish a
    log b 1
    log a 1
    assign a ann; crash
    finish a
    """

  expected = """
    Rejected
      line 2: twice: add a
        there's already a job a
      line 3: after twice
        comes after line 2, which wasn't applied
      line 4: log c 1
        there's no job c
      line 5: finish a
        a has no owner
      line 6: log b 1
        b is already finished
      line 7: log a 1
        a would have more hours than can be counted
      line 9: finish a
        needs an owner for a from line 8, which was quarantined
    """

  with_tool(() => {
    expect run_command("", input: input).stdout.contains(expected)
  })
}

test "after names a lost command first, and rejects before a crash can come" with scenarios {
  input = """
    ok: add a
    dup: add a
    bad: log a 1; crash
    crash; after dup bad
    log a 2; after ok dup
    log a 4; after ok
    """

  expected = """
    6 commands: 2 applied, 1 quarantined, 3 rejected.

    Quarantined
      line 3: bad: log a 1; crash

    Rejected
      line 2: dup: add a
        there's already a job a
      line 4: crash; after dup bad
        comes after line 3, which was quarantined
      line 5: log a 2; after ok dup
        comes after line 2, which wasn't applied

    Records (held by 3 of 3 replicas)
      JOB  OWNER  HOURS  STATUS
      a    -          4  open
    """

  expect_brief_report("", input, expected)
}

// Skipped.

test "with nothing skipped, there's no Skipped section" with scenarios {
  input = """
    maybe add site; maybe assign site ann; maybe log site 2; maybe finish site
    maybe: add maybe; maybe assign maybe maybe
    after maybe; maybe log maybe 1
    """

  expected = """
    3 commands: 3 applied, 0 quarantined, 0 rejected.

    Quarantined
      none

    Rejected
      none

    Records (held by 3 of 3 replicas)
      JOB    OWNER  HOURS  STATUS
      site   ann        2  finished
      maybe  maybe      1  open
    """

  expect_brief_report("", input, expected)
}

test "Skipped is in script order, and comes before Retries" with scenarios {
  input = """
    add site; assign site ann
    import: add pay; maybe log site 40; crash; assign pay bob
    log pay 2
    finish site
    maybe assign site cy
    retry import fixed
    """

  expected = """
    5 commands: 5 applied, 0 quarantined, 0 rejected.

    Quarantined
      none

    Rejected
      none

    Skipped
      line 2: import: add pay; maybe log site 40; crash; assign pay bob
        site is already finished
      line 5: maybe assign site cy
        site is already finished

    Retries
      line 6: retry import fixed
        line 2 applied
        line 3 applied

    Records (held by 3 of 3 replicas)
      JOB   OWNER  HOURS  STATUS
      site  ann        0  finished
      pay   bob        2  open
    """

  expect_brief_report("", input, expected)
}

test "Skipped is there without --brief too" with scenarios {
  with_tool(() => {
    expect run_command("", input: "maybe finish a").stdout.contains(
      "Rejected\n  none\n\nSkipped\n  line 1: maybe finish a\n    there's no job a\n\nRecords"
    )
  })
}

// No verdict.

test "a retry that was never committed is listed under No verdict" with scenarios {
  expected = """
    1 command: 0 applied, 0 quarantined, 0 rejected.

    Quarantined
      none

    Rejected
      none

    Retries
      none

    No verdict
      line 1: x: add a
      line 2: retry x

    Records (held by 3 of 3 replicas)
      none
    """

  with_tool(() => {
    brief = run_command("--brief --power-cuts 0 --loss 100", input: "x: add a\nretry x\n")
    expect brief.exit_code == 1 and brief.stdout == "{expected}\n"
    expect brief.stderr.contains("called off")

    result = run_command("--loss 100", input: "x: add a\nretry x")
    expect result.exit_code == 1 and result.stdout.starts_with("1 command: 0 applied")
    expect result.stdout.contains(
      "Retries\n  none\n\nNo verdict\n  line 1: x: add a\n  line 2: retry x\n"
    )
  })
}

test "if a simulation stops with a replica behind, the report follows and counts only the others" {
  parsed = script.parse("add a\nadd a\nadd b", 3)
  [:submit(first), :submit(second), _] = parsed.actions else panic("it has three commands")
  var cluster = Cluster(3, 2)
  settle_among(edit cluster, first, [0, 1, 2])
  settle_among(edit cluster, second, [1, 2])
  expected = """
    3 commands: 1 applied, 0 quarantined, 1 rejected.
    0 crashes and 0 power cuts in 9 ticks.

    Quarantined
      none

    Rejected
      line 2: add a
        there's already a job a

    No verdict
      line 3: add b

    Records (held by 2 of 3 replicas)
      JOB  OWNER  HOURS  STATUS
      a    -          0  open
    """

  expect summary(called_off(cluster, ticks: 9), parsed) == "{expected}\n"
}

test "if a simulation stops during a retry, the report shows what was settled and what wasn't" {
  parsed = script.parse("x: add a; crash\ny: log a 1\nlog a 2\nretry y\nretry x fixed\nretry x", 1)
  entries = parsed.actions.filter_map(action => if action is :submit(entry) { entry } else { none })
  cluster = lone_node_partway(entries, settled: 5)
  expected = """
    3 commands: 2 applied, 0 quarantined, 1 rejected.

    Quarantined
      none

    Rejected
      line 3: log a 2
        needs the job a from line 1, which was quarantined

    Retries
      line 4: retry y
        line 2 isn't in quarantine
      line 5: retry x fixed
        line 1 applied
        line 2 applied

    No verdict
      line 5: retry x fixed
      line 6: retry x

    Records (held by 1 of 1 replica)
      JOB  OWNER  HOURS  STATUS
      a    -          1  open
    """

  expect summary(called_off(cluster, ticks: 9), parsed, is_brief: true) == "{expected}\n"
}

// The timeline.

test "--trace prints a timeline first" with scenarios {
  input = "add a\nadd a\nwait 50\ncrash\nwait 1\ncut 1 for 5\nisolate 1 for 2"
  expected = """
    node 1 tells the client that line 1 is committed
    node 1 finishes trying line 1 on its scratch copy
    node 1 applies line 1
    node 1 tells the client that line 2 is committed
    node 1 finishes trying line 2 on its scratch copy
    node 1 rejects line 2
    node 1 tells the client that line 4 is committed
    node 1 loses power while trying line 4
    node 1 is isolated
    node 1 is no longer isolated
    node 1 restarts
    node 1 CRASHES while trying line 4
    node 1 restarts
    node 1 gives up on line 4
    node 1 QUARANTINES line 4
    """

  with_tool(() => {
    result = run_command("--trace --nodes 1 --attempts 2 --power-cuts 0", input: input)
    (timeline, summary) = result.stdout.cut_text("\n\n")
    expect timeline.starts_with("     7  node 1 tells")
    expect timeline.lines().map(line => line[8..]) == expected.lines()
    expect summary?.starts_with("3 commands") == true
  })
}

test "--trace names a rerun by the command's own line" with scenarios {
  input = "x: add a; crash\nlog a 1\nwait 200\nretry x fixed"
  expected = """
    node 1 tells the client that line 4 is committed
    node 1 finishes trying line 1 on its scratch copy
    node 1 applies line 1
    node 1 finishes trying line 2 on its scratch copy
    node 1 applies line 2
    """

  with_tool(() => {
    (timeline, _) =
      run_command("--trace --nodes 1 --power-cuts 0", input: input).stdout.cut_text("\n\n")
    expect timeline.lines().map(line => line[8..]).last_items(5) == expected.lines()
  })
}

test "a seed always gives the same timeline and counts" with scenarios {
  input = """
    add a
    isolate 3 for 600
    x: log a 5; crash
    wait 3
    cut 1 for 5
    retry x fixed
    """

  expected = """
         8  node 1 tells the client that line 1 is committed
         8  node 3 is isolated
        14  node 1 finishes trying line 1 on its scratch copy
        16  node 2 finishes trying line 1 on its scratch copy
        38  node 1 applies line 1
        40  node 2 applies line 1
        47  node 2 tells the client that line 3 is committed
        50  node 1 loses power
        51  node 2 CRASHES while trying line 3
        55  node 1 restarts
        68  node 2 restarts
        71  node 2 CRASHES while trying line 3
       101  node 2 restarts
       101  node 2 gives up on line 3
       133  node 1 CRASHES while trying line 3
       145  node 2 loses power
       155  node 1 restarts
       158  node 1 CRASHES while trying line 3
       183  node 2 restarts
       191  node 1 restarts
       191  node 1 gives up on line 3
       212  node 2 tells the client that line 6 is committed
       221  node 2 QUARANTINES line 3
       222  node 1 QUARANTINES line 3
       226  node 2 finishes trying line 3 on its scratch copy
       238  node 1 finishes trying line 3 on its scratch copy
       289  node 2 applies line 3
       293  node 1 applies line 3
       363  node 2 loses power
       381  node 2 restarts
       428  node 2 loses power
       464  node 2 restarts
       465  node 2 loses power
       497  node 1 loses power
       497  node 2 restarts
       530  node 1 restarts
       543  node 1 loses power
       561  node 1 restarts
       575  node 2 loses power
       608  node 3 is no longer isolated
       614  node 2 restarts
       631  node 3 applies line 1
       635  node 2 loses power
       636  node 3 QUARANTINES line 3
       657  node 3 applies line 3

    2 commands: 2 applied, 0 quarantined, 0 rejected.
    4 crashes and 9 power cuts in 657 ticks.

    Quarantined
      none

    Rejected
      none

    Retries
      line 6: retry x fixed
        line 3 applied

    Records (held by 3 of 3 replicas)
      JOB  OWNER  HOURS  STATUS
      a    -          5  open
    """

  expect_output("--trace --attempts 2 --loss 20 --power-cuts 10 --seed 7", input, expected)
}
