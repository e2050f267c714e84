# Notes

## Open questions about the spec
- **Which restore points are "retained"?** Taken to be every named restore point, and the latest
  commits of the latest timelines. `prune` takes both counts. An older timeline's commits may be
  pruned unless they are named.
- **Does damage after the target, in a segment that the restore reads, make it refuse?** Yes. A
  segment is trusted whole or not at all. Damage in a file that the restore doesn't need is ignored.
- **Does a damaged backup make a restore refuse?** Only if no older backup in the target's ancestry
  will do. Otherwise the restore says which backup it passed over.
- **What if the log has a hole, so that the current calendar is the only copy of the commit that a
  restore leaves?** The restore backs it up first, with a warning, and stops if the disk won't let
  it. If the checkpoint is damaged or missing too, it works the calendar out from a backup and the
  manifest's latest changes. Only if those don't span the hole is there nothing to save, and then it
  warns and goes on. The commits between the hole and the latest one stay out of reach.
- **Should a store outlive both copies of its manifest?** Today it can't be opened, though its backups
  and log are sound. And if the only copy left is an old one, it's believed: later commits vanish, and
  the next commit or prune destroys their records. The alternative is a command that rebuilds the
  manifest from the files.
- **Should backups be able to live on another disk?** Today everything is in the store's folder, and
  a link that leads out of it is denied. The alternative is a setting for the backups' folder.
- **May two hearings share a room and a time?** Yes, since the spec has no rule against it, and
  courts do list several cases for one sitting.

## Rules that must always hold
1. A commit that was acknowledged is never lost, whenever the program is killed or the power fails.
2. Nobody ever sees half of a transaction, half of a backup or half of a restore.
3. A restore gives the calendar exactly as it stood at the chosen commit, from a backup and log
   records in that commit's own ancestry.
4. A restore that meets a gap, a damaged segment or records from the wrong branch refuses, says why,
   and changes nothing.
5. Every restore starts a new timeline that remembers its parent and fork point. No commit is ever
   rewritten, so the history that was left can still be restored.
6. Pruning never removes a file that a retained restore point needs.
7. Hearings can be added, moved and cancelled while a backup is being copied.

## Other rules
- A hearing's id, room and title are any text that isn't blank and has no control characters. So is
  a restore point's name, which also can't have a colon.
- A hearing's time is the courthouse's own, to the minute, with no time zone. Times in the log are UTC.
- Cancelling removes a hearing, and its id may be used again. Moving it without a room keeps its room.
- `list` prints time, room, id and title between tabs, sorted in that order.
- A script's lines are quoted as in a shell, and one that starts with # is a comment. Changes with no
  `commit` line after them are refused. A script stops at its first mistake, and keeps the
  transactions that it had already acknowledged.
- A restore is itself a commit, the first of its timeline. A commit has one name, so the commits that
  timeline 2 inherits from timeline 1 are still called 1:N.
- Writes go on while a restore is rebuilding. They land on the timeline that it then leaves.
- A segment ends once it reaches `--segment-bytes` (256 KiB unless `init` says otherwise), and after a
  backup or a restore. A transaction is never split between segments.
- If the latest segment is damaged, missing or unreadable, a commit warns and starts a new one. Those
  commits can't be restored, but the next backup and what follows it can. Only that first commit
  warns, and only `verify` looks at every older segment.
- `log` leaves out such a segment with a warning, prints the rest, and exits with 1. It leaves out
  pruned commits without a word.
- A copy of the manifest that's missing or damaged is passed over. One that the disk won't read stops
  every command until it's readable or removed, since it may be the newer copy.
- If the two copies are at different commits, the newer has to include the other's, and its own has
  to be in this store's log or backups. Otherwise every command refuses until one is moved away,
  since it may have come from another store.
 a commit that can't be restored, and a name that another commit has.
- Nothing is pruned unless someone asks. Nor is a backup taken, except by `init`, and by a restore
  that would otherwise lose the calendar that it leaves.
- Pruning leaves alone any file that the store didn't name. A commit that isn't retained may still
  be restorable.
