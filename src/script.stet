// Reads a script, which has a command, a retry or a fault on each line. README.md has the format.
import ./command { Command, CommandId, Entry, Hours, NodeId, Retry, Step, Update }

// Every tick is simulated, so a much longer span would look like a hang.
pub type Ticks = Int where 1 <= it <= 1_000_000

pub data Outage { nodes: List<NodeId>, ticks: Ticks }

pub type Action =
  | submit(Entry)  // Its id is its line number.
  | cut(Outage)
  | isolate(Outage)
  | wait(Ticks)

pub data Script {
  actions: List<Action> = [],
  sources: Map<CommandId, Text> = Map(),  // each command and retry as it was written
}

pub data ScriptError { line: Int, message: Text }

type Parser { node_count: Size, line: Int = 0, labels: Map<Text, CommandId> = Map() }

pub fn parse(text: Str, node_count: Size) -> Script {
  var parser = Parser { node_count }, script = Script {}
  for index, line in text.lines() {
    parser.line = index + 1

    // An editor shows this as several lines, and a comment on one would hide the rest.
    if line.trim_end().has('\r') {
      fail parser.error("lines have to end with LF or CR LF, not just CR")
    }

    words = parser.words_before_comment(line)
    if words.is_empty() { continue }
    source = words.join(" ")
    if source.char_list().any(char => char.is_unsafe_to_print()) {
      fail parser.error("this line has a control character")
    }

    action = match words {
      ["cut", ..] => Action.cut(parser.outage(words))
      ["isolate", ..] => Action.isolate(parser.outage(words))
      ["wait", ticks] => Action.wait(parser.ticks(ticks))
      ["wait", ..] => fail parser.error("expected wait TICKS")
      ["retry", ..] => Action.submit(:retry(parser.retry(words)))
      else => Action.submit(:command(parser.command(source)))
    }

    if action is :submit(entry) { script.sources[entry.id()] = source }
    script.actions.push(action)
  }

  script
}

fn Parser.words_before_comment(self, line: Str) -> List<Str> {
  var words = line.words().list()
  at = words.find_where(word => word.starts_with("#")) else return words
  if at > 0 and words[at..].any(word => word.has(';')) {
    fail @error("a comment with a semicolon needs its own line, as it could hide a step")
  }

  words.truncate(at)
  words
}

fn Parser.error(self, take message: Text) -> ScriptError { ScriptError { line: @line, message } }

// Reads a line such as "cut 1 3 for 50".
fn Parser.outage(self, words: [Str]) -> Outage {
  if words.size < 4 or words[words.size - 2] != "for" {
    fail @error("expected {words[0]} NODE... for TICKS")
  }

  Outage { nodes: @nodes(words[1..words.size - 2]), ticks: @ticks(words[words.size - 1]) }
}

fn Parser.retry(self, words: [Str]) -> Retry {
  is_fixed = words is [_, _, "fixed"]
  if not (is_fixed or words.size == 2) { fail @error("expected {usage("retry")}") }
  Retry { id: @line, target: @labeled(words[1]), is_fixed }
}

fn Parser.labeled(self, name: Str) -> CommandId {
  @labels.get(name) else fail @error("no earlier command is labeled {name}")
}

fn Parser.command(edit self, source: Str) -> Command {
  (first_word, rest) = source.cut(' ')
  label = first_word.strip_suffix(":")
  body = if label is none { source } else { rest else "" }

  var command = Command { id: @line, steps: [] }
  for clause in body.split(';') {
    words = clause.words().list()
    if words is ["after", _, ..] {
      for name in words[1..] { command.after.push(@labeled(name)) }
    } else {
      command.steps.push(@step(words))
    }
  }

  if label is some(name) {
    if name.is_empty() { fail @error("expected a label before the colon") }
    if name.has(';') { fail @error("a label has to come before the first step") }
    if @labels.get(name) is some(line) { fail @error("line {line} is already labeled {name}") }
    @labels[name] = @line
  }

  command
}

fn Parser.step(self, words: [Str]) -> Step {
  match words {
    ["crash"] => :crash([])
    ["crash", "on", _, ..] => :crash(@nodes(words[2..]))
    ["maybe", "add" | "assign" | "log" | "finish", ..] => :maybe(@update(words[1..]))
    else => :must(@update(words))
  }
}

fn Parser.update(self, words: [Str]) -> Update {
  match words {
    ["add", job] => :add(job)
    ["assign", job, owner] => :assign(job, owner)
    ["log", job, hours] => :log(job, @hours(hours))
    ["finish", job] => :finish(job)
    [verb, ..] => fail @error("expected {usage(verb)}")
    [] => fail @error("a step is empty")
  }
}

table usage(verb: Str) -> Str {
  "add"    => "add JOB"
  "assign" => "assign JOB PERSON"
  "log"    => "log JOB HOURS"
  "finish" => "finish JOB"
  "maybe"  => "add, assign, log or finish after maybe"
  "crash"  => "crash, or crash on NODE..."
  "after"  => "after LABEL..."
  "retry"  => "retry LABEL or retry LABEL fixed, alone on its line"
  else     => "a step: add, assign, log, finish, crash or after"
}

fn Parser.nodes(self, words: [Str]) -> List<NodeId> {
  words.map(word => {
    if word.to_int() is some(number) and 1 <= number <= @node_count { return number - 1 }
    fail @error("expected a node from 1 to {@node_count}, not {word}")
  })
}

fn Parser.hours(self, word: Str) -> Hours {
  if word.to_int() is some(number) and Hours.of(number) is some(hours) { return hours }
  fail @error("expected a whole number of hours from 1 up, not {word}")
}

fn Parser.ticks(self, word: Str) -> Ticks {
  if word.to_int() is some(number) and Ticks.of(number) is some(ticks) { return ticks }
  fail @error("expected a number of ticks from 1 to 1000000, not {word}")
}
