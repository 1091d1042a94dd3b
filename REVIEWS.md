# Reviews

## 2027-01-09, at d145a79: no bug found

### What was tried
All of it was run on the built program.
- 6,000 random scripts with `maybe`, `after`, crashes, retries, cuts and splits, on 1 to 7 nodes with
  up to 50% loss. Each `--brief` report matched, byte for byte, a separate model of the rules.
- The same scripts with `crash on` and extreme faults. Nothing panicked, and the counts added up,
  even in the 2,298 runs that were called off.
- 1,200 runs in which a bare majority of up to 15 nodes had to finish crashes and retries by itself.
  All did.
- Odd text: keywords as names, each misuse of `maybe`, hours that overflow, byte-order marks, wide
  and joined characters, a file cut mid-character, a script twice over, a link, a pipe, and the
  report fed back in.
- Large input: 100,000 steps, `after` labels or chained dependents, 40,000 retries, and a node that
  misses 100,000 commands. Each took under 4 s. The slowest was `wait 1000000` on 99 nodes, at 36 s.

### For the owner to decide
README.md or NOTES.md allows each of these, so none is counted as a bug, but each could hurt a user.
A `/` separates the lines of a script.

1. **A `maybe` step can still cost the whole timesheet.** `add shop / add site; crash / log shop 5;
   maybe log site 3` rejects line 3, so shop gets no hours. The ticket says that a refused step is
   skipped, and SPEC.md that a dependent is rejected. This is the open question in NOTES.md. The
   wait doesn't always save the hours: here line 2 has no label, so it can't be retried as written,
   and if shop is finished before a retry, line 3 is rejected for good and both jobs lose theirs.
2. **A `#` in the middle of a command drops the later steps, with no warning.** After `add shop; add
   site`, the line `log shop 5 #overtime; log site 3` is applied, site has 0 hours, and the report
   mentions nothing.
3. **A job can be finished while its hours are in quarantine.** In `add a; assign a ann / x: log a
   40; crash / finish a / retry x fixed`, the retry is rejected and the 40 hours can't come back.
   With `maybe log`, the retry says "applied" and lists the hours under Skipped. A quarantined
   `assign a bob` is lost in the same way, and the job is finished under ann.
4. **A retry can undo a newer assignment, even through a command that was only waiting.** `add w /
   x: add a; crash / assign w bob; log a 1 / assign w cy / retry x fixed` leaves w with bob. The
   report doesn't say that cy was replaced.
5. **A command can go on waiting for a job that exists.** In `x: add a; crash / y: add a; crash /
   log a 4 / retry x fixed`, a is in the records, but line 3 still "needs the job a from line 2".
   It takes a retry of y to log the hours.
6. **Power cuts quarantine long, harmless commands.** With the default options, of 400 commands
   each, that was none at 200 steps, 3 at 400, 72 at 800 and 303 at 1,600.
7. **A command that crashes a majority is usually applied.** `add a; crash on 2 3` was, for 195 of
   200 seeds. A `--brief` report then shows no sign of the crashes.
8. **Names that look alike are different jobs.** `é` as one character and as two makes two rows that
   look the same. After `add a` with a no-break space at its end, `maybe log a 3` is skipped with
   "there's no job a".

## 2027-01-09, at 0415e3e: a second look, and no bug found

### What was tried
All of it was run on the built program, where the review above didn't look.
- 20,000 random scripts with `crash on`, power cuts and splits, on 1 to 9 nodes. A separate model
  followed each `--trace`, and rebuilt the report from it. The verdicts, the reruns, the counts of
  faults, the "gave up" lines and "held by" all matched, as did "No verdict" in the 2,469 runs that
  were called off. Each of those had at least 85% loss or `--power-cuts 300`.
- 324 runs of crashes and retries under loss and power cuts together, on up to 99 nodes, half of them
  with only a bare majority for 60,000 ticks. All finished. Three needed more than those ticks, at
  50% loss and `--power-cuts 100`.
- Bad and odd options and paths, a closed input, odd numbers and line separators, and README.md's
  example outputs.
- Two kinds of size at once. A million commands with `--trace` took 9 s and 3 GB, and one command of
  100,000 steps on 99 nodes took 16 s and 6 GB. The slowest was that command on 3 nodes, with a
  majority down for 1,000,000 ticks, at 21 s.

### For the owner to decide
No rule forbids these, so none is counted as a bug. The numbers go on from the list above.

9. **The order of two retries can lose hours.** After `x: add a; crash / y: add b; crash / log a 5;
   log b 1 / assign a ann; finish a`, the lines `retry y fixed / retry x fixed` apply everything. In
   script order, x and then y, line 4 finishes a while line 3 is still waiting for y. Line 3 is then
   rejected for good, and both jobs lose their hours. This is case 3, but the retry itself finishes
   the job, and line 3's first reason tells the user to retry x.
10. **A node that comes back can crash on commands that were quarantined long ago.** With `--seed
    7`, `cut 3 for 2000 / add a; crash` is quarantined at tick 153, and still crashes node 3 three
    times after tick 2,000. Node 3 crashed for 9 of 200 seeds. After missing 1,000 such commands it
    crashed 1,611 times, and took 49,000 ticks to catch up, against 4,600 for harmless ones. If
    another node goes down meanwhile, new commands wait for that. The records end up right, but it's
    close to the replay that SPEC.md sets out to stop.
11. **Work that was entered again by hand is counted twice, even by a retry that's rejected.** In
    `x: add a; crash / log a 5 / add a / log a 5 / retry x fixed`, x is rejected because a exists.
    Line 2 is then applied to the new a, which ends with 10 hours.
12. **`--power-cuts` makes fewer cuts than `--help` says, at high rates.** A cut that picks a node
    which is already down is dropped. On 3 nodes, 50 gave 36 in every 1,000 ticks, and 500 gave 96.
13. **`--attempts` has no upper limit, and memory grows with it.** The one line `crash`, followed by
    `add a`, took 230 MB at a million attempts and 2.3 GB at ten million, without `--trace`. So a
    huge number, meant as "never give up", would use up the memory.
