#!/bin/sh
# Runs the built program, $PROGRAM, on long scripts and on the largest cluster.
set -eu

expect_line() {
  grep -qxF -- "$1" out || { echo "expected '$1', but got: $(head out)"; exit 1; }
}

# Writes $1 groups of four commands. In every tenth group, one crashes and two depend on it.
write_script() {
  awk -v groups="$1" 'BEGIN {
    print "add total"
    for (i = 1; i <= groups; i++) {
      print "log total 1; add job" i (i % 10 ? "" : "; crash")
      print "assign job" i " ann"
      print "finish job" i
      print "log total 1"
    }
  }' > script
}

write_script 10000
"$PROGRAM" script --nodes 5 --attempts 5 > out
expect_line '40,001 commands: 37,001 applied, 1,000 quarantined, 2,000 rejected.'
expect_line 'Records (held by 5 of 5 replicas)'
grep -qE '^  total +- +19000  open$' out

write_script 20
"$PROGRAM" --nodes 99 < script > out
expect_line '81 commands: 75 applied, 2 quarantined, 4 rejected.'
expect_line 'Records (held by 99 of 99 replicas)'

# A bare majority of the largest cluster loses half of its packets, and still does all the work
# before the others come back.
printf 'cut %s for 20000\ncrash\nadd a\n' "$(seq -s ' ' 51 99)" > lossy
"$PROGRAM" lossy --nodes 99 --loss 50 --trace > out
awk '/node 1 applies line 3/ && $1 < 20000 { ok = 1 } END { exit !ok }' out ||
  { echo "expected the majority to apply line 3 by itself"; exit 1; }

# A node that missed 1,000 quarantines never crashes, and catches up at a few ticks for each.
awk 'BEGIN {
  print "cut 3 for 300000"
  for (i = 1; i <= 1000; i++) print "add a" i "; crash"
}' > missed
"$PROGRAM" missed --trace > out
expect_line '1,000 commands: 0 applied, 1,000 quarantined, 0 rejected.'
crashes=$(grep -c 'node 3 CRASHES' out || true)
[ "$crashes" = 0 ] || { echo "node 3 came back and crashed $crashes times"; exit 1; }
awk '/node 3 QUARANTINES line 1001/ && $1 < 306000 { ok = 1 } END { exit !ok }' out ||
  { echo "expected node 3 to catch up within 6,000 ticks"; exit 1; }

# A retry with 100,000 waiting commands takes about as long as sending them. Half of them would
# supply an owner for a, and look for one among the others, so a search of a list would show.
awk 'BEGIN {
  print "add a"
  print "bug: add b; crash"
  for (i = 1; i <= 50000; i++) {
    print "log b 1; assign b ann"
    print "log b 1; finish a; assign a bob"
  }
}' > waiting
started=$(date +%s)
"$PROGRAM" waiting > out
sending=$(($(date +%s) - started))
expect_line '100,002 commands: 1 applied, 1 quarantined, 100,000 rejected.'

echo 'retry bug fixed' >> waiting
started=$(date +%s)
"$PROGRAM" waiting > out
retrying=$(($(date +%s) - started - sending))
expect_line '100,002 commands: 50,002 applied, 0 quarantined, 50,000 rejected.'
grep -qE '^  b +ann +50000  open$' out
[ "$retrying" -le $((3 * sending + 5)) ] ||
  { echo "sending took $sending s, and retrying $retrying s"; exit 1; }

# 50,000 reruns would finish a job, and each names the last of 50,000 commands with lost work on it.
awk 'BEGIN {
  print "add a; assign a ann"
  print "x: add b; crash"
  print "y: add c; crash"
  for (i = 1; i <= 50000; i++) print "log a 1; log c 1"
  for (i = 1; i <= 50000; i++) print "log b 1; maybe finish a"
  print "retry x fixed"
}' > backlog
"$PROGRAM" backlog --power-cuts 0 > out
reason='    needs the work on a from line 50003, which depended on quarantined line 3'
[ "$(grep -cxF "$reason" out)" = 50000 ]

echo 'retry y fixed' >> backlog
"$PROGRAM" backlog --power-cuts 0 > out
expect_line '100,003 commands: 100,003 applied, 0 quarantined, 0 rejected.'
grep -qE '^  a +ann +50000  finished$' out

# Every skipped step is listed, in 100,000 commands and in one command that has as many.
awk 'BEGIN {
  print "add a"
  for (i = 1; i <= 100000; i++) print "maybe log a 1; maybe log typo 1"
  printf "log a 1"
  for (i = 1; i <= 100000; i++) printf "; maybe log a 1; maybe add a"
  print ""
}' > skipping
"$PROGRAM" skipping --power-cuts 0 > out
expect_line '100,002 commands: 100,002 applied, 0 quarantined, 0 rejected.'
expect_line 'Records (held by 3 of 3 replicas)'
grep -qE '^  a +- +200001  open$' out
[ "$(grep -cxF "    there's no job typo" out)" = 100000 ]
[ "$(grep -cxF "    there's already a job a" out)" = 100000 ]

# A report that can't be written isn't a success.
if [ -w /dev/full ]; then
  code=0
  "$PROGRAM" script > /dev/full 2> out || code=$?
  [ "$code" = 3 ] || { echo "expected exit code 3 for lost output, but got $code"; exit 1; }
fi
