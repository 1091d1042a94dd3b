# Notes

## Open questions about the spec
None.

## Rules that must always hold
1. A command is never applied on one replica and quarantined on another. Each run of it has one
   verdict, which is never rewritten, though a replica that's behind may not have reached a rerun.
2. A command is quarantined only after a majority of the nodes have each failed repeatedly at that
   same command. For a rerun, that takes fresh failures.
3. A quarantined command leaves no partial changes behind, and nor does a rejected one.
4. A command that depends on a quarantined one is rejected, and the reason names that one. A command
   never depends on a later line.
5. No committed command is lost, and all replicas end with the same records. However often it's
   retried, and whatever fails meanwhile, a command takes effect at most once, and never in part.
6. A crashing command doesn't stop the tracker: while a majority can talk, later commands get done,
   whichever nodes are away.
7. Every replica reruns the same commands in the same order, with the same verdicts.
8. A retry that ends a quarantine reruns every command that was waiting for it, and no other.
   Afterward, no listed reason blames a line that's no longer quarantined.
9. A skipped step changes nothing, and the command's other steps take effect together or not at all.
10. Every step that an applied command skipped is listed, and every replica skips the same ones.
11. A node that comes back never attempts a run that all the others had settled by then, except one
    that it was already on. If several come back together, the number of such runs that each
    attempts doesn't grow with how many it missed.
12. A `maybe` step that lacks lost work isn't skipped. It rejects its command, which waits.
13. A retry never finishes a job while earlier work on it is quarantined or waiting.

## Other rules that a user would notice
- Power cuts alone can get a harmless command quarantined, since a node that restarts can't tell why
  it died. With the default options, that happens to about 1 in 200 commands of 400 steps, 1 in 5 of
  800 steps, and 3 in 4 of 1,600.
- If a command crashes only some nodes, one clean run is enough to propose applying it, and the
  others then copy its changes without running it. If a majority has given up on it too, either
  verdict may win, and every replica follows that one. So `add a; crash on 2 3` is usually applied,
  and the quarantine list doesn't mention it.
- A command depends on a quarantined one if it says so with `after`, or if it needs a job or an
  owner that's missing and that the quarantined one would have supplied. In a first run, naming the
  same job isn't enough. So if `assign a bob` is quarantined, a new `finish a` still goes through,
  under a's earlier owner.
- A rerun's `finish` waits for lost work even if that has no label to retry it by, or has since been
  entered again by hand. A new `finish` closes the job.
- A dependent command gets the first reason that a run meets, so rule 4 is about one that gets as
  far as its dependency. `add a; log b 1`, where a exists and b was lost, is rejected because of a,
  and so isn't waiting for a retry. If it crashes first, or power cuts spoil its attempts, it's
  quarantined itself.
- `after` is checked before any step runs, wherever it's written. Steps then run in order, and the
  first that crashes, or is refused and not skipped, decides the attempt.
- A lost command's `maybe add` or `maybe assign` counts as something that it would have supplied.
- A `maybe` step takes a tick, even if it's skipped. `maybe maybe` is bad input.
- If `after` lists several commands that weren't applied, the reason names the first that was lost
  to a quarantine, or else the first of them.
- A job or an owner that was lost to a quarantine can be supplied again by a later command. If
  several lost commands would have supplied it, the reason names the last one above this command in
  the script. Only a command's latest verdict counts, there and for `after`.
- `retry` takes only a label, never a line number, since any command can be given one. A command
  without one stays in quarantine, with all that waits for it.
- A waiting command is rerun only by a retry of the line that its reason names as quarantined, even
  if another command has since supplied what it lacked.
- `fixed` lasts for all of that command's later reruns, and its `crash` steps no longer take a tick.
  On a command that isn't in quarantine, it's forgotten.
- A node is *on* a run once it has the command and every earlier verdict. It needs to hear from a
  majority before its first attempt, so one that's cut off before then makes none. Once it has
  begun, it carries on through restarts and isolation until it finishes, gives up or gets the
  verdict.
- A node that has run a command to its end remembers the result through power cuts, and never
  testifies against that run.
- The quarantine list says how many of each node's failures were power cuts.
- The quarantine list names the nodes whose testimony the verdict carried. Others may have crashed
  too.
- Job names, people and labels are single words, compared exactly. A label can't have a semicolon.
- Lines end with LF or CR LF. A script with a lone CR inside a line is refused.
- A later `isolate` replaces an earlier one for the nodes that it names. A `cut` never shortens an
  outage, and is counted even if the node is already down. The client can reach any node that has
  power.
- A run ends once the script has been read to its end and every replica has every verdict and has
  finished every retry, even if a last wait or fault isn't over.
- A run is called off after 50,000 ticks with no progress, counted from the end of the script's last
  wait or fault. It then lists the commands with no verdict, and the furthest replica's records.
  Extreme faults can cause that: about 90% loss, or 70% if a large cluster has only a bare majority,
  or power cuts that leave each node up for only a few ticks at a time.
- If a run is called off, a retry with nothing settled is listed only under "No verdict". Commands
  that an unfinished retry hasn't reached keep their old reasons.
- The simulation takes up to 99 nodes, 2 to 1,000 attempts, and up to 1,000,000 ticks for one wait
  or fault.
