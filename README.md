# The Entry That Crashes Everyone

A replicated job tracker that survives a command which crashes whoever runs it, on a simulated
network. You write a script of commands, plant crashes and power cuts in it, and get back the
quarantine list and the final records.

    stet build
    tmp/main examples/office.txt
    tmp/main examples/split.txt --trace
    echo 'add roof; crash' | tmp/main --nodes 5 --loss 20 --seed 7

The first of those prints this:

    8 commands: 4 applied, 1 quarantined, 3 rejected.
    8 crashes and 2 power cuts in 295 ticks.

    Quarantined
      line 7: import: add payroll; log website 40; crash; assign payroll bob
        node 1 gave up after 3 crashes
        node 3 gave up after 3 crashes

    Rejected
      line 10: add payslips; log payroll 2
        needs the job payroll from line 7, which was quarantined
      line 11: assign payslips cy
        needs the job payslips from line 10, which depended on quarantined line 7
      line 12: after import; add audit
        comes after line 7, which was quarantined

    Records (held by 3 of 3 replicas)
      JOB      OWNER  HOURS  STATUS
      website  ann        4  finished
      backups  bob        0  open

`--brief` leaves out the second line and the "gave up" lines, so that different seeds can be
compared. `--help` lists the other options.

The exit code is 0 if every replica got every verdict and finished every retry, 1 if the simulation
was called off for lack of progress, 2 for bad input, and 3 if the output was lost.

## Scripts
A line is a command, a retry or a fault. A command is an optional `LABEL:` and then steps, separated
by `;`, which take effect together or not at all.

A word that starts with `#` starts a comment, which runs to the end of the line. A comment may have
a semicolon only if it's alone on its line. Otherwise it could hide a step, as in
`log shop 5 #overtime; log site 3`, so the script is refused.

| Step | Meaning |
|-|-|
| `add JOB` | Creates a job. |
| `assign JOB PERSON` | Gives it an owner. |
| `log JOB HOURS` | Adds to its hours. |
| `finish JOB` | Closes it for good. It needs an owner. |
| `maybe STEP` | Skips that `add`, `assign`, `log` or `finish` if it's refused. |
| `after LABEL...` | Rejects this command unless those earlier ones were applied. |
| `crash`, `crash on NODE...` | Kills any node that gets this far, or only the ones listed. |

| Fault | Meaning |
|-|-|
| `cut NODE... for TICKS` | Cuts the power to these nodes. |
| `isolate NODE... for TICKS` | Lets these nodes talk only to each other. |
| `wait TICKS` | Pauses the script. |

Each command is sent once the one before it is committed, without waiting for its verdict. A step
takes a tick, a packet about two, and a restart 10 to 40.

### Steps that a command can do without
If a `maybe` step is refused, as for a mistyped name or a finished job, it's skipped, and the
command goes on. The command counts as applied even if it skips every step, so `after` accepts it. A
rerun decides afresh what to skip. If any applied command skipped a step, a section after Rejected
gives the reason for each, in order:

    Skipped
      line 4: log shop 5; maybe log site 3
        site is already finished

**A `maybe` step isn't skipped for lack of what a lost command would have supplied.** Its command
depends on that one, so it's rejected and waits for a retry, like any other. An applied command is never rerun,
so a skip would lose the step for good.

### Retries
`retry LABEL` runs an earlier command again, if its latest verdict is quarantine. If its bug has
been mended, write `retry LABEL fixed`, and its `crash` steps do nothing from then on. A retry
stands alone on its line. It's sent like a command, and the nodes finish it before they go on to a
later line.

**A rerun works on the records as they are now, so its `assign` replaces a newer owner.**

If the command is quarantined again, the retry ends. Otherwise, even if it's rejected, each command
that's waiting for it is run again, once, in script order. Those are the rejected ones whose reason
names it as the quarantined line. Each rerun gets a verdict of its own, with failed attempts counted
from zero, so it may be quarantined itself, or be left waiting for another command.

**A rerun doesn't finish a job while earlier work on it is lost.** That's a `log` or an `assign` for
the job, `maybe` or not, in a command above that's quarantined or waiting. If a `finish` or a `maybe
finish` would otherwise go through, its command is rejected and waits, and the reason names the last
such command:

    line 4: assign a ann; finish a
      needs the work on a from line 3, which depended on quarantined line 2

A command's first run isn't held back like this, so a new `finish` still closes the job.

The report gives each command once, by its latest verdict, and its "gave up" lines count only that
run's failures. A section before the records lists the reruns. Add `retry import fixed` twice to the
end of examples/office.txt, where website is finished by then, and it says:

    Retries
      line 17: retry import fixed
        line 7 rejected
        line 10 rejected
        line 11 rejected
        line 12 rejected
      line 18: retry import fixed
        line 7 isn't in quarantine

If the simulation is called off, that shows what was settled, and an unfinished retry is listed
under "No verdict". `--trace` names a rerun by the command's own line.

## Limits
- **Work that was entered again by hand is counted twice if its waiting command is later rerun,**
  even when the retried command is rejected. In this script, line 2 waits for line 1, so lines 3 and
  4 enter the work again. The retry rejects line 1, since a exists by then, but it still reruns line
  2, and a ends with 10 hours.

      x: add a; crash
      log a 5
      add a
      log a 5
      retry x fixed

- **Power cuts alone can get a harmless command quarantined,** since a node that restarts can't tell
  why it died. With the default options, that happens to about 1 in 200 commands of 400 steps, 1 in
  5 of 800 steps, and 3 in 4 of 1,600.
- **A command that crashes only some nodes is usually applied,** as `add a; crash on 2 3` is, and
  the quarantine list then doesn't mention it. One clean attempt is enough to propose applying it,
  and the others copy its changes without running it. If a majority has given up on it too, either
  verdict may win, and every replica follows that one.

## How it works
1. The nodes agree on the order of commands and retries, by Paxos. That changes no record. A
   proposer keeps asking until a majority has answered, and the others give it longer with each
   round.
2. Before a node first attempts a run, it asks the others about it, and waits until a majority,
   counting itself, has said that they have no verdict. So a node that has been away takes the
   verdicts that it missed, without running those commands, and one that's cut off before it has
   heard makes no attempt. Once it has begun, it carries on through restarts and isolation until it
   finishes, gives up or gets the verdict.
3. Each node notes on disk that it's starting an attempt, and runs the command on a scratch copy. If
   it restarts and finds the note, that attempt failed. After `--attempts` failures it gives up, and
   tells the others.
4. A node that gets to the end proposes to apply the changes or to reject the command. One that
   hears that a majority has given up proposes to quarantine it.
5. A second Paxos log picks one verdict for each run. Only that changes the records. A verdict to
   apply carries the changes and the reasons for any skips, so nothing is ever run against the real
   records.
6. Each node works out from the two logs which command to run next. So the nodes don't have to agree
   on a retry's reruns, but only on their verdicts.

Start reading at src/node.stet, which has the rules that a node follows, and src/docket.stet, which
picks the next run. src/simulation.stet is the world around the nodes, src/guarantees.stet states
the main results, and src/meaning.stet says what a command and a retry mean in them.

## What's proved
These hold for any number of nodes, commands of any length, and any order of requests, crashes,
restarts, and lost, repeated or late packets. A *run* is a command's first turn, or a rerun of it. A
command is *lost* if it's in quarantine, or is rejected and waiting for one that is.

- **No run is applied on one replica and quarantined on another.** Every replica makes the same runs
  in the same order, with the same verdicts, as far as it has got. Replicas that have got equally
  far have the same records.
- **A command takes effect at most once.** It's run again only if it was lost, only by a retry, and
  at most once by each.
- **Quarantine requires repeated failed attempts at that same command on a majority.** Each of those
  nodes has failed `--attempts` times in that very run, which is at least twice. Each failure is a
  crash or a power cut during an attempt. Power cuts alone are enough, so a harmless command can be
  quarantined.
- **No command leaves partial changes behind.** The records hold every step that an applied run
  didn't skip, and nothing from a quarantined or rejected run. A rerun has the command's original
  steps, and leaves out its `crash` steps only once a retry has said `fixed`.
- **A skipped step changes nothing, and every replica skips the same ones.** A step is skipped only
  if it's marked `maybe` and was refused. The verdict has one reason for each, in order, and no
  others.
- **A refused `maybe` step rejects its command only if it depends on a lost command.**
- **No command is applied while it depends on a lost one.** It depends on a line above it if it
  names that line with `after`, or if any step, even a `maybe`, lacks a job or an owner that the
  line would have supplied.
- **A retry never finishes a job while earlier work on it is quarantined or waiting.** Only a rerun
  waits for that, so a first run can finish a job while hours for it are in quarantine.
- **A rejection gives the true reason:** the first that the run met and didn't skip. If that's a
  dependency, it names the quarantined line behind it. The reason was true at the time of the run,
  so a job that it calls missing may have been added since.
- **A retry that ends a quarantine reruns every command that was waiting for it, and no other,** in
  script order. Once it's finished, no command's latest reason blames a line that's out of
  quarantine. A retry of a command that isn't in quarantine runs nothing.
- **A committed command is never taken back or passed over.** Each replica has its verdict before it
  goes on to the next.
- **A command crashes only the nodes that its crash was planted for,** and a node that has given up
  on a run doesn't attempt it again.
- **A node that comes back never attempts a run that all the others had settled by then,** unless it
  was already on that run, which means that it had the command and every earlier verdict. If
  several come back together, each attempts at most one more of the runs that anyone had settled.
- **A command that would crash every node is never applied until it's fixed.** One that spares even
  a single node may be applied on them all.

### Where the proofs stop
- What a node writes to disk in one step is taken to be saved whole, before it sends anything. A
  restart is proved to empty the fields that are marked as being in memory, but there's no real
  disk.
- A command is known by its id, which is its line number and says which commands are above it.
  Clients are trusted not to give two lines the same one.
- They say what never happens, and not that anything does. Nodes that did nothing would keep them.
- They start from the commands that the nodes agreed on and end at the replicas' records. They
  don't cover reading the script, writing the report, or a panic.

## What's only tested
Random scripts, under random faults and with several clients at once, are compared with a plain,
unreplicated tracker. That and the example tests cover the rest:

- Work goes on while a majority can talk, whichever majority it is. Every committed command gets its
  verdict, and every replica catches up. That's tested with up to 99 nodes and half of the packets
  lost. That every retry finishes is tested with up to 5 nodes.
- A retry with 100,000 waiting commands takes about as long as sending them.
- The commands that are committed are the ones that were sent, and a script's are in its order.
- The simulation makes the faults that the script and the options ask for.
- Scripts are read, and reports are written, correctly.

## What's checked as it runs
The report's "held by 3 of 3 replicas" is checked every time, by comparing them.
