# Notes

## Open questions about the spec
- **Can power cuts get a harmless command quarantined?** The spec asks only for repeated failed
  attempts on a majority, and a node that restarts can't tell why it died. So yes: if the power fails
  during every attempt on a majority, the command is quarantined. With the default options, that
  happens to about 1 in 200 commands of 400 steps, 1 in 5 of 800 steps, and 3 in 4 of 1,600. The
  alternative is to count only failures at the same step, at the cost of a disk write for each step.
- **What if a command crashes only some nodes?** One clean run is enough to propose applying it, and
  the others then copy its changes without running it. If a majority has given up on it too, either
  verdict may win, and every replica follows that one. So `add a; crash on 2 3` is usually applied,
  and the quarantine list doesn't mention it. The alternative is to need clean runs on a majority.
- **What does "depend" mean?** Here a command depends on a quarantined one if it says so with
  `after`, or if it needs a job or an owner that's missing and that the quarantined one would have
  supplied. Merely naming the same job isn't enough, or one bad command would freeze a job for good.
  So if `assign a bob` is quarantined, `finish a` still goes through, under a's earlier owner. The
  alternative is to reject whatever uses a value that a lost command would have changed.
- **Which reason does a dependent command get if something else is wrong with it too?** The first
  that a run meets. So `add a; log b 1`, where a exists and b was lost, is rejected because of a,
  and doesn't name the quarantine. If it crashes first, or power cuts spoil its attempts, it's
  quarantined itself. I take rule 4 to be about a command that gets as far as its dependency.

## Rules that must always hold
1. A command is never applied on one replica and quarantined on another.
2. A command is quarantined only after a majority of the nodes have each failed repeatedly at that
   same command.
3. A quarantined command leaves no partial changes behind, and nor does a rejected one.
4. A command that depends on a quarantined one is rejected, and the reason names that one.
5. No committed command is lost or carried out twice, and all replicas end with the same records.
6. A crashing command doesn't stop the tracker: while a majority can talk, later commands get done.

## Other rules that a user would notice
- `after` is checked before any step runs, wherever it's written. Steps then run in order, and the
  first that's refused or crashes decides the attempt.
- If `after` lists several commands that weren't applied, the reason names the first that was lost
  to a quarantine, or else the first of them.
- A job or an owner that was lost to a quarantine can be supplied again by a later command. If
  several lost commands would have supplied it, the reason names the latest.
- A node that has run a command to its end remembers the result through power cuts, and never
  testifies against that command.
- The quarantine list says how many of each node's failures were power cuts.
- The quarantine list names the nodes whose testimony the verdict carried. Others may have crashed too.
- Job names, people and labels are single words, compared exactly. A label can't have a semicolon.
- Lines end with LF or CR LF. A script with a lone CR inside a line is refused.
- A later `isolate` replaces an earlier one for the nodes that it names. A `cut` never shortens an
  outage, and is counted even if the node is already down. The client can reach any node that has
  power.
- A run ends once the script has been read to its end and every replica has every verdict, even if a
  last wait or fault isn't over.
- A run is called off after 50,000 ticks with no progress, counted from the end of the script's last
  wait or fault. It then lists the commands with no verdict, and the furthest replica's records.
  Extreme faults can cause that: about 90% loss, or 70% if a large cluster has only a bare majority,
  or power cuts that leave each node up for only a few ticks at a time.
- The simulation takes up to 99 nodes, and up to 1,000,000 ticks for one wait or fault.
