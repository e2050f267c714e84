# Notes

## Open questions about the spec
- **Which restore points are "retained"?** Taken to be every named restore point, and the latest
  commits of the latest timelines. `prune` takes both counts. An older timeline's commits may be
  pruned unless they are named.
- **Does damage after the target, in a segment that the restore reads, make it refuse?** Yes. A
  segment is trusted whole or not at all. Damage in a file that the restore doesn't need is ignored.
- **Does a damaged backup make a restore refuse?** Only if no older backup in the target's ancestry
  will do. Otherwise the restore says which backup it passed over.
- **May two hearings share a room and a time?** Yes, since the spec has no rule against it, and
  courts do list several cases for one sitting.

## Rules that must always hold
1. A commit that was acknowledged is never lost, whenever the program is killed or the power fails.
2. Nobody ever sees half of a transaction, half of a backup or half of a restore.
3. A restore gives the calendar exactly as it stood at the chosen commit, from a backup and log
   records in that commit's own ancestry.
4. A restore that meets a gap, a damaged segment or records from the wrong branch refuses, says why,
   and changes nothing.
5. Every restore starts a new timeline that remembers its parent and fork point. No commit is ever
   rewritten, so the history that was left can still be restored.
6. Pruning never removes a file that a retained restore point needs.
7. Hearings can be added, moved and cancelled while a backup is being copied.
