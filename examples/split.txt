# This works on node 1 and crashes the others. Node 1 is cut off just as it starts, so it finishes
# its scratch copy while the others quarantine the command. Run it with --trace to watch.
add website
wait 100
log website 8; add launch; crash on 2 3
wait 6
isolate 1 for 400
