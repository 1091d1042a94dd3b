// What a user sees of `maybe` steps. These tests run the real main.
import server/scenarios
import ./main { expect_brief_report }

test "rule 3: a skipped step is listed, and the rest of its command is applied" with scenarios {
  input = """
    add site; assign site ann
    add shop
    finish site
    log shop 5; maybe log site 3
    """

  expected = """
    4 commands: 4 applied, 0 quarantined, 0 rejected.

    Quarantined
      none

    Rejected
      none

    Skipped
      line 4: log shop 5; maybe log site 3
        site is already finished

    Records (held by 3 of 3 replicas)
      JOB   OWNER  HOURS  STATUS
      site  ann        0  finished
      shop  -          5  open
    """

  expect_brief_report("", input, expected)
}

test "rule 3: each skipped step gets a line, and after accepts a command that skipped them all"
    with scenarios {
  input = """
    add shop
    week: maybe log shpo 1; maybe add shop; maybe finish shop; maybe log shpo 2
    after week; log shop 9223372036854775807; maybe log shop 1; assign shop bob; maybe finish shop; maybe assign shop cy
    """

  expected = """
    3 commands: 3 applied, 0 quarantined, 0 rejected.

    Quarantined
      none

    Rejected
      none

    Skipped
      line 2: week: maybe log shpo 1; maybe add shop; maybe finish shop; maybe log shpo 2
        there's no job shpo
        there's already a job shop
        shop has no owner
        there's no job shpo
      line 3: after week; log shop 9223372036854775807; maybe log shop 1; assign shop bob; maybe finish shop; maybe assign shop cy
        shop would have more hours than can be counted
        shop is already finished

    Records (held by 5 of 5 replicas)
      JOB   OWNER                HOURS  STATUS
      shop  bob    9223372036854775807  finished
    """

  expect_brief_report("--nodes 5", input, expected)
}

test "a command that's rejected or quarantined isn't listed as skipping" with scenarios {
  input = """
    add shop
    log shop 5; maybe log site 3; finish shop
    log shop 7; maybe add shop; crash
    maybe log shop 1
    """

  expected = """
    4 commands: 2 applied, 1 quarantined, 1 rejected.

    Quarantined
      line 3: log shop 7; maybe add shop; crash

    Rejected
      line 2: log shop 5; maybe log site 3; finish shop
        shop has no owner

    Records (held by 3 of 3 replicas)
      JOB   OWNER  HOURS  STATUS
      shop  -          1  open
    """

  expect_brief_report("", input, expected)
}

test "a rerun decides afresh what to skip" with scenarios {
  input = """
    add shop
    import: maybe log site 4; log shop 1; crash
    add site
    retry import fixed
    """

  expected = """
    3 commands: 3 applied, 0 quarantined, 0 rejected.

    Quarantined
      none

    Rejected
      none

    Retries
      line 4: retry import fixed
        line 2 applied

    Records (held by 3 of 3 replicas)
      JOB   OWNER  HOURS  STATUS
      shop  -          1  open
      site  -          4  open
    """

  expect_brief_report("", input, expected)
}

test "rule 4: a maybe step waits for a lost command, and is skipped only once that can't come back"
    with scenarios {
  input = """
    add shop
    one: add site; crash
    two: add yard; crash; add shop
    three: maybe add barn; crash
    log shop 5; maybe log site 3
    log shop 10; maybe log yard 1
    log shop 20; maybe log barn 1
    retry one fixed
    retry two fixed
    """

  expected = """
    7 commands: 4 applied, 1 quarantined, 2 rejected.

    Quarantined
      line 4: three: maybe add barn; crash

    Rejected
      line 3: two: add yard; crash; add shop
        there's already a job shop
      line 7: log shop 20; maybe log barn 1
        needs the job barn from line 4, which was quarantined

    Skipped
      line 6: log shop 10; maybe log yard 1
        there's no job yard

    Retries
      line 8: retry one fixed
        line 2 applied
        line 5 applied
      line 9: retry two fixed
        line 3 rejected
        line 6 applied

    Records (held by 3 of 3 replicas)
      JOB   OWNER  HOURS  STATUS
      shop  -         15  open
      site  -          3  open
    """

  expect_brief_report("", input, expected)
}
