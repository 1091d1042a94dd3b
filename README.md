# The Entry That Crashes Everyone

This program shows how a replicated job tracker can survive a command that crashes every node that
runs it. The nodes agree to set that command aside, in *quarantine*, keep none of its changes, and
carry on with the rest. You write a script of commands, and plant crashes and power cuts in it. The
program plays the script on a simulated network, and prints the quarantine list and the final
records.

## A first script
This script is examples/office.txt. Its line 7 has a planted crash.

    # An ordinary morning, with a power cut.
    add website; assign website ann
    log website 3
    cut 2 for 60

    # This crashes halfway, on every node that tries it.
    import: add payroll; log website 40; crash; assign payroll bob

    # These depend on it.
    add payslips; log payroll 2
    assign payslips cy
    after import; add audit

    # These don't.
    log website 1; finish website
    add backups; assign backups bob

Build the program, and give it the script:

    stet build
    tmp/main examples/office.txt

It prints this report:

    8 commands: 4 applied, 1 quarantined, 3 rejected.
    8 crashes and 2 power cuts in 295 ticks.

    Quarantined
      line 7: import: add payroll; log website 40; crash; assign payroll bob
        node 1 gave up after 3 crashes
        node 3 gave up after 3 crashes

    Rejected
      line 10: add payslips; log payroll 2
        needs the job payroll from line 7, which was quarantined
      line 11: assign payslips cy
        needs the job payslips from line 10, which depended on quarantined line 7
      line 12: after import; add audit
        comes after line 7, which was quarantined

    Records (held by 3 of 3 replicas)
      JOB      OWNER  HOURS  STATUS
      website  ann        4  finished
      backups  bob        0  open

Line 7 logged 40 hours for website before it crashed, and no replica kept them. The commands that
depended on it were rejected, and the others were applied.

With no file, the program reads the script from standard input. `--trace` prints a timeline before
the report. `--brief` leaves out the second line and the "gave up" lines, so that different seeds
can be compared. `--help` lists the other options. Here are two more commands to try:

    tmp/main examples/split.txt --trace
    echo 'add roof; crash' | tmp/main --nodes 5 --loss 20 --seed 7

The exit code is 0 if every replica got every verdict and finished every retry, 1 if the simulation
was called off for lack of progress, 2 for bad input, and 3 if the output was lost.

## Words
These words mean the same here, in NOTES.md and in the code.

- A *simulation* is one playing of a whole script.
- A *node* is one of the simulated machines. Each holds a copy of the records, so it's also called a
  *replica*.
- A *run* is a command's first turn, or a rerun of it. A node may make several *attempts* at one
  run. It's *on* a run once it has the command and every earlier verdict.
- A run is *settled* by its *verdict*, which applies, rejects or quarantines the command.
- A step that can't be done is *refused*. That *rejects* its command, unless the step is *skipped*.
- A command is *lost* if it's in quarantine, or is rejected and *waiting* for one that is.
- A command *depends* on a lost one above it if it names that one with `after`, or if any step lacks
  a job or an owner that the lost one would have supplied.
- *Lost work* on a job is a `log` or an `assign` for it, `maybe` or not, in a lost command. Only a
  rerun's `finish` depends on that.
- A *retry* is a line of the script that asks for a quarantined command to be rerun.

## Scripts
A line is a command, a retry or a fault. A command is an optional `LABEL:` and then steps, separated
by `;`, which take effect together or not at all.

A word that starts with `#` starts a comment, which runs to the end of the line. A comment may have
a semicolon only if it's alone on its line. Otherwise it could hide a step, as in
`log shop 5 #overtime; log site 3`, so the script is refused.

| Step | Meaning |
|-|-|
| `add JOB` | Creates a job. |
| `assign JOB PERSON` | Gives it an owner. |
| `log JOB HOURS` | Adds to its hours. |
| `finish JOB` | Closes it for good. It needs an owner. |
| `maybe STEP` | Skips that `add`, `assign`, `log` or `finish` if it's refused. |
| `after LABEL...` | Rejects this command unless those earlier ones were applied. |
| `crash`, `crash on NODE...` | Kills any node that gets this far, or only the ones listed. |

| Fault | Meaning |
|-|-|
| `cut NODE... for TICKS` | Cuts the power to these nodes. |
| `isolate NODE... for TICKS` | Lets these nodes talk only to each other. |
| `wait TICKS` | Pauses the script. |

Each command is sent once the one before it is committed, without waiting for its verdict. A step
takes a tick, a packet about two, and a restart 10 to 40.

### Steps that a command can do without
If a `maybe` step is refused, as for a mistyped name or a finished job, it's skipped, and the
command goes on. The command counts as applied even if it skips every step, so `after` accepts it. A
rerun decides afresh what to skip. If any applied command skipped a step, a section after Rejected
gives the reason for each, in order:

    Skipped
      line 4: log shop 5; maybe log site 3
        site is already finished

**A `maybe` step isn't skipped if it depends on a lost command.** Its own command is rejected and
waits for a retry, like any other. An applied command is never rerun, so a skip would lose the step
for good.

### Retries
`retry LABEL` runs an earlier command again, if its latest verdict is quarantine. If its bug has
been mended, write `retry LABEL fixed`, and its `crash` steps do nothing from then on. A retry
stands alone on its line. It's sent like a command, and the nodes finish it before they go on to a
later line.

**A rerun works on the records as they are now, so its `assign` replaces a newer owner.**

If the command is quarantined again, the retry ends. Otherwise, even if it's rejected, each command
that's waiting for it is run again, once, in script order. Those are the rejected ones whose reason
names it as the quarantined line. Each rerun gets a verdict of its own, with failed attempts counted
from zero, so it may be quarantined itself, or be left waiting for another command.

**A rerun doesn't finish a job while a command above it has lost work on that job.** If a `finish`
or a `maybe finish` would otherwise go through, its command is rejected and waits, and the reason
names the last such command:

    line 4: assign a ann; finish a
      needs the work on a from line 3, which depended on quarantined line 2

A command's first run isn't held back like this, so a new `finish` still closes the job. If
`assign a bob` is quarantined, a new `finish a` goes through under a's earlier owner.

The report gives each command once, by its latest verdict, and its "gave up" lines count only that
run's failures. A section before the records lists the reruns. Add `retry import fixed` twice to the
end of examples/office.txt, where website is finished by then, and it says:

    Retries
      line 17: retry import fixed
        line 7 rejected
        line 10 rejected
        line 11 rejected
        line 12 rejected
      line 18: retry import fixed
        line 7 isn't in quarantine

If the simulation is called off, that shows what was settled, and an unfinished retry is listed
under "No verdict". `--trace` names a rerun by the command's own line.

## Limits
- **Work that was entered again by hand is counted twice if its waiting command is later rerun,**
  even when the retried command is rejected. In this script, line 2 waits for line 1, so lines 3 and
  4 enter the work again. The retry rejects line 1, since a exists by then, but it still reruns line
  2, and a ends with 10 hours.

      x: add a; crash
      log a 5
      add a
      log a 5
      retry x fixed

- **Power cuts alone can get a harmless command quarantined,** since a node that restarts can't tell
  why it died. With the default options, that happens to about 1 in 200 commands of 400 steps, 1 in
  5 of 800 steps, and 3 in 4 of 1,600.
- **A command that crashes only some nodes is usually applied,** as `add a; crash on 2 3` is, and
  the quarantine list then doesn't mention it. One clean attempt is enough to propose applying it,
  and the others copy its changes without running it. If a majority has given up on it too, either
  verdict may win, and every replica follows that one.

## How it works
1. The nodes agree on the order of commands and retries, by Paxos. That changes no record. A
   proposer keeps asking until a majority has answered, and the others give it longer with each
   round.
2. Before a node first attempts a run, it asks the others about it, and waits until a majority,
   counting itself, has said that they have no verdict. So a node that has been away takes the
   verdicts that it missed, without running those commands, and one that's cut off before it has
   heard makes no attempt. Once it has begun, it carries on through restarts and isolation until it
   finishes, gives up or gets the verdict.
3. Each node notes on disk that it's starting an attempt, and runs the command on a scratch copy. If
   it restarts and finds the note, that attempt failed. After `--attempts` failures it gives up, and
   tells the others.
4. A node that gets to the end proposes to apply the changes or to reject the command. One that
   hears that a majority has given up proposes to quarantine it.
5. A second Paxos log picks one verdict for each run. Only that changes the records. A verdict to
   apply carries the changes and the reasons for any skips, so nothing is ever run against the real
   records.
6. Each node works out from the two logs which command to run next. So the nodes don't have to agree
   on a retry's reruns, but only on their verdicts.

Start reading at src/node.stet, which has the rules that a node follows. It gets step 2 from
src/go_aheads.stet, step 3 from src/trial.stet and step 6 from src/docket.stet. src/simulation.stet
is the world around the nodes.

## What's proved, and what's only tested
The prover has shown that the nodes never do the wrong thing, in the ways that are listed below.
That they get anything done is only tested, and so are reading the script and writing the report.
`stet prove` checks the proofs, and `stet test --scripts` runs the tests.

The rules are numbered as in NOTES.md. Each has a heading in src/guarantees.stet with its claims,
whose terms are defined in src/meaning.stet. Its own tests begin with its number, so
`stet test --only "rule 4:"` runs those of rule 4.

### What's proved
The proofs hold for any number of nodes, commands of any length, and any order of requests, crashes,
restarts, and lost, repeated or late packets.

**Replicas agree (rule 1).** No run is applied on one replica and quarantined on another. Every
replica makes the same runs in the same order, with the same verdicts and the same skipped steps, as
far as it has got. Replicas that have got equally far have the same records.

**Quarantine takes a majority (rule 2).** Each node of that majority has failed `--attempts` times
in that very run, which is at least twice. Each failure is a crash or a power cut during an attempt.

**There are no partial changes (rule 3).** The records hold every step that an applied run didn't
skip, and nothing from a quarantined or rejected run. A step is skipped only if it's marked `maybe`
and was refused, and then it changes nothing. The verdict has one reason for each, in order, and no
others. A rerun has the command's original steps, and leaves out its `crash` steps only once a retry
has said `fixed`. So a command that would crash every node is never applied until it's fixed.

**A dependent command waits (rule 4).** No command is applied while it depends on a lost one, even
through a `maybe` step. That's the only way in which a refused `maybe` step rejects its command. A
rejection gives the first reason that the run met and didn't skip. If that's a dependency, it names
the quarantined line behind it. The reason was true at the time of the run, so a job that it calls
missing may have been added since.

**A committed command gets its turn (rule 5).** It's never taken back or passed over, since each
replica has its verdict before it goes on to the next. It takes effect at most once. It's run again
only if it was lost, only by a retry, and at most once by each.

**A crashing command does limited harm (part of rule 6).** It crashes only the nodes that its crash
was planted for, and a node that has given up on a run doesn't attempt it again.

**A node that comes back doesn't replay what it missed (rule 7).** It never attempts a run that all
the others had settled by then, unless it was already on that run. If several come back together,
each attempts at most one more of the runs that anyone had settled.

**A retry reruns just what was waiting (rule 8).** If it ends a quarantine, it reruns every command
that was waiting for that one, and no other, in script order. Once it's finished, no command's
latest reason blames a line that's out of quarantine. A retry of a command that isn't in quarantine
runs nothing.

**A retry waits for lost work (rule 9).** It never finishes a job while a command above has lost
work on that job. Only a rerun waits for that, so a first run can finish a job while hours for it
are in quarantine.

### Where the proofs stop
The proofs say what never happens, and not that anything does, so nodes that did nothing would keep
them. They start from the commands that the nodes agreed on, and end at the replicas' records. They
don't cover reading the script, writing the report, or a panic.

They also take two things on trust. The first is that what a node writes to disk in one step is
saved whole, before it sends anything. A restart is proved to empty the fields that are marked as
being in memory, but there's no real disk. The second is that clients never give two commands the
same id. That's the command's line number, and says which commands are above it.

### What's only tested
The tests play random scripts, under random faults and with several clients at once, and compare the
results with the plain, unreplicated tracker in src/model.tests. That checks most of the rules
together. Those tests and the examples also cover what isn't proved.

**Progress is only tested (rule 6).** The tracker carries on while a majority can talk, whichever
majority it is. Every committed command gets its verdict, and every replica catches up. That's
tested with up to 99 nodes and half of the packets lost. That every retry finishes is tested with up
to 5 nodes. A retry with 100,000 waiting commands takes about as long as sending them.

**So is everything around the nodes.** Tests show that scripts are read correctly, and that the
commands that are committed are the ones that were sent, in the script's order. They show that the
simulation makes the faults that the script and the options ask for, and that the report says what
happened. The report's "held by 3 of 3 replicas" is checked every time, by comparing the replicas.
