import random

test "reads every kind of line" {
  text = """
    # A comment, and then a blank line.

    first: add bug#7;assign  bug#7 zoë  # Only a word that starts with the sign starts a comment.
    cut 1 3 for 50
    log bug#7 2; after first; crash on 2 3; finish bug#7; crash
    isolate 2 for 1000000
    wait 1
    """

  script = parse(text, 3)
  expect script.actions == [
    :submit(:command(Command {
      id: 3,
      steps: [:must(:add("bug#7")), :must(:assign("bug#7", "zoë"))],
    })),
    :cut(Outage { nodes: [0, 2], ticks: 50 }),
    :submit(:command(Command {
      id: 5,
      after: [3],
      steps: [:must(:log("bug#7", 2)), :crash([1, 2]), :must(:finish("bug#7")), :crash([])],
    })),
    :isolate(Outage { nodes: [1], ticks: 1_000_000 }),
    :wait(1),
  ]

  expect script.sources.get(3) == "first: add bug#7;assign bug#7 zoë"
}

test "a command comes after every label that it lists" {
  script = parse("a: add a\nb: add b\nc: add c\nafter c a; add d; after b", 1)
  expect script.actions[3]
    == :submit(:command(Command { id: 4, after: [3, 1, 2], steps: [:must(:add("d"))] }))
}

fn complaint(text: Str) -> Text {
  _ = parse(text, 3) catch e { return "{e.line}: {e.message}" }
  "accepted"
}

test complaint {
  ""                     => "accepted"
  "add a\r\n\tadd b\r\n" => "accepted"
  "\nfly a"              => "2: expected a step: add, assign, log, finish, crash or after"
  "assign a"             => "1: expected assign JOB PERSON"
  "add a;"               => "1: a step is empty"
  "x:"                   => "1: a step is empty"
  ": add a"              => "1: expected a label before the colon"
  "x: add a\nx: add b"   => "2: line 1 is already labeled x"
  "x: after x; add a"    => "1: no earlier command is labeled x"
  "after"                => "1: expected after LABEL..."
  "crash on"             => "1: expected crash, or crash on NODE..."
  "crash on 0"           => "1: expected a node from 1 to 3, not 0"
  "cut 4 for 1"          => "1: expected a node from 1 to 3, not 4"
  "cut for 1"            => "1: expected cut NODE... for TICKS"
  "isolate 1 2 3"        => "1: expected isolate NODE... for TICKS"
  "wait"                 => "1: expected wait TICKS"
  "wait 1000001"         => "1: expected a number of ticks from 1 to 1000000, not 1000001"
  "log a 0"              => "1: expected a whole number of hours from 1 up, not 0"
  "add \u{1b}[2J"        => "1: this line has a control character"
}

test "a step isn't taken for part of a label" {
  expect complaint("crash;import: add payroll") == "1: a label has to come before the first step"
}

// Draws lines in which each step has one of the prefixes and one of the suffixes.
fn expect_accepted_lines_keep_their_steps(seed: Int, prefixes: [Str], suffixes: [Str]) {
  var rng = random.new(seed)
  steps = ["crash", "crash on 1", "add a", "log a 1", "maybe finish a"]
  for _ in 0..20 {
    clauses = List.filled_by(rng.between(1, 3), _ => {
      prefix = prefixes[rng.below(prefixes.size)]
      suffix = suffixes[rng.below(suffixes.size)]
      "{prefix}{steps[rng.below(steps.size)]}{suffix}"
    })

    line = clauses.join([";", "; ", " ;"][rng.below(3)])
    script = parse(line, 1) catch _ { continue }
    expect script.actions is [:submit(:command(command))] and command.steps.size == clauses.size
  }
}

test "no step is lost to a label, however the line is spaced" (seed: Int) {
  expect_accepted_lines_keep_their_steps(seed, ["", "", "x: ", "x:"], [""])
}

test "no step is lost to a #, wherever it's put" (seed: Int) {
  comments = ["", "", "#7", " #", " #note", "\t# a note", " ##"]
  expect_accepted_lines_keep_their_steps(seed, [""], comments)
}

test "a comment with a semicolon is refused after any kind of line, and allowed by itself" {
  start = each("", " \t", "add b ", "add b; ", "y: ", "retry x ", "wait 1 ", "cut 1 for 5\t")
  comment = each("#;", "#note; add c", "# a note ; add c", "# a # b;")
  expected = if start.is_blank() {
    "accepted"
  } else {
    "2: a comment with a semicolon needs its own line, as it could hide a step"
  }

  expect complaint("x: add a\n{start}{comment}") == expected
}

test "a comment doesn't swallow the commands after a lone carriage return" {
  expect complaint("# Monday\radd a\rcrash\r")
    == "1: lines have to end with LF or CR LF, not just CR"
}

test "a script is read as it would be with LF, or else refused, however its lines end" {
  (first, second) = (each("# note", "add a # note", "crash on 1", ""), each("add b", "2"))
  (ending, last_ending) = (each("\r", "\r\n", "\n\r", "\r\r\n"), each("", "\r", "\n"))
  if complaint("{first}{ending}{second}{last_ending}") == "accepted" {
    plain = parse("{first}\n{second}", 3) catch _ { panic("with LF, it's refused") }
    expect parse("{first}{ending}{second}{last_ending}", 3) == plain
  }
}

test "a retry names an earlier command, whatever its label is" {
  script = parse("retry: add a\nfixed: add b\nretry retry fixed\n  retry   fixed # again", 1)
  expect script.actions[2..] == [
    :submit(:retry(Retry { id: 3, target: 1, is_fixed: true })),
    :submit(:retry(Retry { id: 4, target: 2, is_fixed: false })),
  ]

  expect script.sources.get(4) == "retry fixed"
}

test "a retry stands alone, with no label or other steps" {
  line = each(
    "retry",
    "retry x now",
    "retry x fixed fixed",
    "retry x; add b",
    "retry x fixed;",
    "retry x ;",
    "add b; retry x",
    "y: retry x",
  )

  expect complaint("x: add a\n{line}")
    == "2: expected retry LABEL or retry LABEL fixed, alone on its line"
}

test "a retry can't name a label that's unknown or comes later" {
  expect complaint("retry x\nx: add a") == "1: no earlier command is labeled x"
  expect complaint("x: add a\nretry x;crash") == "2: no earlier command is labeled x;crash"
}

test "maybe marks one step, and is still allowed as a job, a person or a label" {
  text = """
    maybe: maybe add maybe; assign maybe maybe;maybe  assign maybe maybe
    after maybe; maybe log maybe 1; maybe finish maybe; finish maybe
    retry maybe
    """

  assign = Update.assign("maybe", "maybe")
  expect parse(text, 1).actions == [
    :submit(:command(Command {
      id: 1,
      steps: [:maybe(:add("maybe")), :must(assign), :maybe(assign)],
    })),
    :submit(:command(Command {
      id: 2,
      after: [1],
      steps: [:maybe(:log("maybe", 1)), :maybe(:finish("maybe")), :must(:finish("maybe"))],
    })),
    :submit(:retry(Retry { id: 3, target: 1 })),
  ]
}

test "maybe can't stand alone, or before anything but an update" {
  start = each("", "y: ", "add b; ")
  rest = each(
    "",
    "; add c",
    " crash",
    " crash on 1",
    " after x",
    " maybe add c",
    " retry x",
    " wait 1",
    " cut 1 for 5",
    " z: add c",
    " fly",
  )
  expect complaint("x: add a\n{start}maybe{rest}")
    == "2: expected add, assign, log or finish after maybe"
}

test "a mistake in how a maybe step is written is still bad input" {
  step = each("add", "assign a", "log a 0", "log a many", "finish a b")
  expect complaint("maybe {step}") == complaint(step) and complaint(step) != "accepted"
}
