// What a user sees of retries. These tests run the real main.
import server/scenarios
import ./main { expect_brief_report }

// Which commands are rerun.

test "rule 8: a fixed command is applied, and so are those that waited for it" with scenarios {
  input = """
    add website; assign website ann
    import: add payroll; log website 40; crash; assign payroll bob
    add payslips; log payroll 2
    assign payslips cy
    after import; add audit
    log website 1
    log nothing 1
    retry import fixed
    after import; finish payroll
    """

  expected = """
    8 commands: 7 applied, 0 quarantined, 1 rejected.

    Quarantined
      none

    Rejected
      line 7: log nothing 1
        there's no job nothing

    Retries
      line 8: retry import fixed
        line 2 applied
        line 3 applied
        line 4 applied
        line 5 applied

    Records (held by 3 of 3 replicas)
      JOB       OWNER  HOURS  STATUS
      website   ann       41  open
      payroll   bob        2  finished
      payslips  cy         0  open
      audit     -          0  open
    """

  expect_brief_report("", input, expected)
}

test "rule 5: a retry that isn't fixed is quarantined again, and faults change nothing"
    with scenarios {
  input = """
    ok: add a
    big: log a 40; crash
    after big; log a 2
    retry big
    isolate 1 2 for 300
    retry big fixed
    cut 3 4 5 for 50
    retry big fixed
    retry big
    retry ok
    """

  expected = """
    3 commands: 3 applied, 0 quarantined, 0 rejected.

    Quarantined
      none

    Rejected
      none

    Retries
      line 4: retry big
        line 2 quarantined
      line 6: retry big fixed
        line 2 applied
        line 3 applied
      line 8: retry big fixed
        line 2 isn't in quarantine
      line 9: retry big
        line 2 isn't in quarantine
      line 10: retry ok
        line 1 isn't in quarantine

    Records (held by 5 of 5 replicas)
      JOB  OWNER  HOURS  STATUS
      a    -         42  open
    """

  expect_brief_report("--nodes 5 --loss 30 --seed 4", input, expected)
}

test "rule 8: if the retried command is rejected, those that waited get new reasons"
    with scenarios {
  input = """
    add website; assign website ann
    import: add payroll; log website 40; crash
    log payroll 2
    after import; add audit
    finish website
    retry import fixed
    retry import fixed
    """

  expected = """
    5 commands: 2 applied, 0 quarantined, 3 rejected.

    Quarantined
      none

    Rejected
      line 2: import: add payroll; log website 40; crash
        website is already finished
      line 3: log payroll 2
        there's no job payroll
      line 4: after import; add audit
        comes after line 2, which wasn't applied

    Retries
      line 6: retry import fixed
        line 2 rejected
        line 3 rejected
        line 4 rejected
      line 7: retry import fixed
        line 2 isn't in quarantine

    Records (held by 3 of 3 replicas)
      JOB      OWNER  HOURS  STATUS
      website  ann        0  finished
    """

  expect_brief_report("", input, expected)
}

test "rule 8: a dependent that crashes is quarantined itself, and the retry goes on"
    with scenarios {
  input = """
    one: add a; crash
    two: log a 3; add b; crash
    log b 1
    log a 10
    retry two fixed
    retry one fixed
    retry two
    retry two fixed
    """

  expected = """
    4 commands: 4 applied, 0 quarantined, 0 rejected.

    Quarantined
      none

    Rejected
      none

    Retries
      line 5: retry two fixed
        line 2 isn't in quarantine
      line 6: retry one fixed
        line 1 applied
        line 2 quarantined
        line 3 rejected
        line 4 applied
      line 7: retry two
        line 2 quarantined
      line 8: retry two fixed
        line 2 applied
        line 3 applied

    Records (held by 3 of 3 replicas)
      JOB  OWNER  HOURS  STATUS
      a    -         13  open
      b    -          1  open
    """

  expect_brief_report("", input, expected)
}

test "rule 8: a rerun that depends on another quarantined command waits for that one"
    with scenarios {
  input = """
    one: add a; crash
    two: add b; crash
    add c; log a 1; log b 1
    log c 5
    retry one fixed
    """

  expected = """
    4 commands: 1 applied, 1 quarantined, 2 rejected.

    Quarantined
      line 2: two: add b; crash

    Rejected
      line 3: add c; log a 1; log b 1
        needs the job b from line 2, which was quarantined
      line 4: log c 5
        needs the job c from line 3, which depended on quarantined line 2

    Retries
      line 5: retry one fixed
        line 1 applied
        line 3 rejected
        line 4 rejected

    Records (held by 3 of 3 replicas)
      JOB  OWNER  HOURS  STATUS
      a    -          0  open
    """

  expect_brief_report("", input, expected)
}

test "rule 4: a command waits for the last supplier above it, and never for a later line"
    with scenarios {
  input = """
    first: add a; crash
    second: add a; crash
    log a 4
    log a 1; log b 1
    third: add b; crash
    retry first fixed
    retry second fixed
    """

  expected = """
    5 commands: 2 applied, 1 quarantined, 2 rejected.

    Quarantined
      line 5: third: add b; crash

    Rejected
      line 2: second: add a; crash
        there's already a job a
      line 4: log a 1; log b 1
        there's no job b

    Retries
      line 6: retry first fixed
        line 1 applied
      line 7: retry second fixed
        line 2 rejected
        line 3 applied
        line 4 rejected

    Records (held by 3 of 3 replicas)
      JOB  OWNER  HOURS  STATUS
      a    -          4  open
    """

  expect_brief_report("", input, expected)
}

test "rule 1: a node that missed quarantines and retries ends with the same records"
    with scenarios {
  input = """
    cut 3 for 2000
    x: add a; crash
    log a 2
    add b; crash
    retry x
    retry x fixed
    """

  expected = """
    3 commands: 2 applied, 1 quarantined, 0 rejected.

    Quarantined
      line 4: add b; crash

    Rejected
      none

    Retries
      line 5: retry x
        line 2 quarantined
      line 6: retry x fixed
        line 2 applied
        line 3 applied

    Records (held by 3 of 3 replicas)
      JOB  OWNER  HOURS  STATUS
      a    -          2  open
    """

  expect_brief_report("", input, expected)
}

// A rerun works on the records as they are now.

test "a command stays fixed while it waits, and its assign replaces a newer owner" with scenarios {
  input = """
    add w
    one: add a; crash
    two: assign w bob; crash; log a 1
    assign w cy
    retry two fixed
    retry one fixed
    """

  expected = """
    4 commands: 4 applied, 0 quarantined, 0 rejected.

    Quarantined
      none

    Rejected
      none

    Retries
      line 5: retry two fixed
        line 3 rejected
      line 6: retry one fixed
        line 2 applied
        line 3 applied

    Records (held by 3 of 3 replicas)
      JOB  OWNER  HOURS  STATUS
      w    bob        0  open
      a    -          1  open
    """

  expect_brief_report("", input, expected)
}

test "work that was entered again by hand is counted twice by a retry" with scenarios {
  input = """
    x: add a; crash
    log a 5
    add a
    log a 5
    retry x fixed
    """

  expected = """
    4 commands: 3 applied, 0 quarantined, 1 rejected.

    Quarantined
      none

    Rejected
      line 1: x: add a; crash
        there's already a job a

    Retries
      line 5: retry x fixed
        line 1 rejected
        line 2 applied

    Records (held by 3 of 3 replicas)
      JOB  OWNER  HOURS  STATUS
      a    -         10  open
    """

  expect_brief_report("", input, expected)
}

// A rerun's finish waits for lost work.

test "rule 9: retrying in script order loses no hours" with scenarios {
  input = """
    x: add a; crash
    y: add b; crash
    log a 5; log b 1
    assign a ann; finish a
    retry x fixed
    retry y fixed
    """

  expected = """
    4 commands: 4 applied, 0 quarantined, 0 rejected.

    Quarantined
      none

    Rejected
      none

    Retries
      line 5: retry x fixed
        line 1 applied
        line 3 rejected
        line 4 rejected
      line 6: retry y fixed
        line 2 applied
        line 3 applied
        line 4 applied

    Records (held by 3 of 3 replicas)
      JOB  OWNER  HOURS  STATUS
      a    ann        5  finished
      b    -          1  open
    """

  expect_brief_report("", input, expected)
}

test "rule 9: a rerun's finish waits for hours that are waiting" with scenarios {
  input = """
    x: add a; crash
    y: add b; crash
    log a 5; log b 1
    assign a ann; finish a
    retry x fixed
    """

  expected = """
    4 commands: 1 applied, 1 quarantined, 2 rejected.

    Quarantined
      line 2: y: add b; crash

    Rejected
      line 3: log a 5; log b 1
        needs the job b from line 2, which was quarantined
      line 4: assign a ann; finish a
        needs the work on a from line 3, which depended on quarantined line 2

    Retries
      line 5: retry x fixed
        line 1 applied
        line 3 rejected
        line 4 rejected

    Records (held by 3 of 3 replicas)
      JOB  OWNER  HOURS  STATUS
      a    -          0  open
    """

  expect_brief_report("", input, expected)
}

test "rule 9: a rerun's maybe finish waits too, for the last lost work above it" with scenarios {
  input = """
    add a; assign a ann
    x: log a 40; crash
    y: maybe assign a bob; crash
    z: maybe finish a; crash
    log a 2; crash
    retry z fixed
    """

  expected = """
    5 commands: 1 applied, 3 quarantined, 1 rejected.

    Quarantined
      line 2: x: log a 40; crash
      line 3: y: maybe assign a bob; crash
      line 5: log a 2; crash

    Rejected
      line 4: z: maybe finish a; crash
        needs the work on a from line 3, which was quarantined

    Retries
      line 6: retry z fixed
        line 4 rejected

    Records (held by 3 of 3 replicas)
      JOB  OWNER  HOURS  STATUS
      a    ann        0  open
    """

  expect_brief_report("", input, expected)
}

test "rule 9: a rerun's finish waits for lost work, and a new one only for an owner"
    with scenarios {
  input = """
    add a; add b; assign a ann
    log a 3; assign b bo; crash
    z: finish a; crash
    retry z fixed
    finish b
    finish a
    """

  expected = """
    5 commands: 2 applied, 1 quarantined, 2 rejected.

    Quarantined
      line 2: log a 3; assign b bo; crash

    Rejected
      line 3: z: finish a; crash
        needs the work on a from line 2, which was quarantined
      line 5: finish b
        needs an owner for b from line 2, which was quarantined

    Retries
      line 4: retry z fixed
        line 3 rejected

    Records (held by 3 of 3 replicas)
      JOB  OWNER  HOURS  STATUS
      a    ann        0  finished
      b    -          0  open
    """

  expect_brief_report("", input, expected)
}

test "rule 9: a first run can still finish a job whose hours are in quarantine" with scenarios {
  input = """
    add a; assign a ann
    x: log a 40; crash
    finish a
    retry x fixed
    """

  expected = """
    3 commands: 2 applied, 0 quarantined, 1 rejected.

    Quarantined
      none

    Rejected
      line 2: x: log a 40; crash
        a is already finished

    Retries
      line 4: retry x fixed
        line 2 rejected

    Records (held by 3 of 3 replicas)
      JOB  OWNER  HOURS  STATUS
      a    ann        0  finished
    """

  expect_brief_report("", input, expected)
}
