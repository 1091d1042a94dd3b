# Notes

## Open questions about the spec
None.

## Rules that must always hold
The first three are SPEC.md's. README.md defines the words that they use.

1. **Replicas agree.** A command is never applied on one replica and quarantined on another. Every
   replica makes the same runs in the same order, with the same verdicts and the same skipped steps,
   and all end with the same records. A run has one verdict, which is never rewritten, though a
   replica that's behind may not have reached a rerun.
2. **Quarantine takes a majority.** A command is quarantined only after a majority of the nodes have
   each failed repeatedly at that same command. For a rerun, that takes fresh failures.
3. **There are no partial changes.** A quarantined or rejected command changes nothing. An applied
   one takes effect whole, apart from the steps that it skipped, which change nothing and are all
   listed.
4. **A dependent command waits.** A command that depends on a lost one is rejected, and the reason
   names the quarantined line. That goes for a `maybe` step too, which isn't skipped then. A command
   never depends on a later line.
5. **A committed command gets its turn.** None is taken back or passed over. However often it's
   retried, and whatever fails meanwhile, it takes effect at most once.
6. **A crashing command doesn't stop the tracker.** While a majority can talk, later commands get
   done, whichever nodes are away.
7. **A node that comes back doesn't replay what it missed.** It never attempts a run that all the
   others had settled by then, except one that it was already on. If several come back together, the
   number of such runs that each attempts doesn't grow with how many it missed.
8. **A retry reruns just what was waiting.** One that ends a quarantine reruns every command that
   was waiting for it, and no other. Afterward, no listed reason blames a line that's no longer
   quarantined.
9. **A retry waits for lost work.** It never finishes a job while earlier work on that job is
   quarantined or waiting.

## Other rules that a user would notice

### Scripts
- Job names, people and labels are single words, compared exactly. A label can't have a semicolon.
- Lines end with LF or CR LF. A script with a lone CR inside a line is refused.
- A simulation has up to 99 nodes, 2 to 1,000 attempts, and up to 1,000,000 ticks for one wait or
  fault.

### Reasons
- `after` is checked before any step, wherever it's written. Steps then go in order, and the first
  that crashes, or is refused and not skipped, decides the attempt.
- So rule 4 is about a command that gets as far as its dependency. `add a; log b 1`, where a exists
  and b was lost, is rejected because of a, and isn't waiting for a retry. If it crashes first, or
  power cuts spoil its attempts, it's quarantined itself.
- If `after` lists several commands that weren't applied, the reason names the first that was lost,
  or else the first of them.
- A lost command's `maybe add` or `maybe assign` counts as something that it would have supplied.
- A job or an owner that was lost can be supplied again by a later command. If several lost commands
  would have supplied it, the reason names the last one above this command in the script. Only a
  command's latest verdict counts, there and for `after`.

### Retries
- `retry` takes no line number, so a command with no label stays in quarantine, with all that waits
  for it.
- A rerun's `finish` waits for lost work even if that has no label, or has since been entered again
  by hand.
- A command goes on waiting for the line that its reason names as quarantined, even if another
  command has since supplied what it lacked.
- `fixed` is forgotten if the command isn't in quarantine.

### Faults and time
- A skipped step takes a tick, and a fixed command's `crash` step takes none.
- A node that has run a command to its end remembers the result through power cuts, and never
  testifies against that run.
- The quarantine list names the nodes whose testimony the verdict carried, and says how many of each
  one's failures were power cuts. Other nodes may have crashed too.
- A later `isolate` replaces an earlier one for the nodes that it names. A `cut` never shortens an
  outage, and is counted even if the node is already down. The client can reach any node that has
  power.

### The end of a simulation
- It ends once the script has been read to its end and every replica has every verdict and has
  finished every retry, even if a last wait or fault isn't over.
- It's called off after 50,000 ticks with no progress, counted from the end of the script's last
  wait or fault. Extreme faults can cause that: about 90% loss, or 70% if a large cluster has only a
  bare majority, or power cuts that leave each node up for only a few ticks at a time.
- The report then lists the commands with no verdict, and the furthest replica's records. A retry
  with nothing settled is listed only under "No verdict". Commands that an unfinished retry hasn't
  reached keep their old reasons.
