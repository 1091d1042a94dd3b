# Notes

## Open questions about the spec
- **Can power cuts get a harmless command quarantined?** The spec asks only for repeated failed
  attempts on a majority, and a node that restarts can't tell why it died. So yes: if the power fails
  during every attempt on a majority, the command is quarantined.
- **What if a command crashes only some nodes?** One clean run is enough to propose applying it, and
  the others then copy its changes without running it. If a majority has given up on it too, either
  verdict may win, and every replica follows that one.
- **What does "depend" mean?** Here a command depends on a quarantined one if it says so with
  `after`, or if it needs a job or an owner that's missing and that the quarantined one would have
  supplied. Merely naming the same job isn't enough, or one bad command would freeze a job for good.

## Rules that must always hold
1. A command is never applied on one replica and quarantined on another.
2. A command is quarantined only after a majority of the nodes have each failed repeatedly at that
   same command.
3. A quarantined command leaves no partial changes behind, and nor does a rejected one.
4. A command that depends on a quarantined one is rejected, and the reason names that one.
5. No committed command is lost or carried out twice, and all replicas end with the same records.
6. A crashing command doesn't stop the tracker: while a majority can talk, later commands get done.
