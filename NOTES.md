# Notes

## Open questions about the spec
- **Does a killed commit hide the one that it was made on, from `rescue`'s list?** If 1:5 is killed
  once its record is written, the backups and the log are just as if it had been acknowledged. Today
  the list has 1:5, and not the latest commit, 1:4, which `rescue 1:4` still prints. Rule 15 is taken
  to allow that, since the only other way is to list every highest commit's parent too.
- **Should `--keep-backups` spare a recent backup for the older retained timelines too?** Only the
  latest commit's ancestry counts as recent. With a restore every day or two, the older timelines still
  need the oldest backup's log when the spared backup stops being recent, so it's thinned out before it
  can take over. The log then grows until the restores stop, or a prune has `--keep-timelines 1`. Today
  that's left as the ticket has it, since rule 17 doesn't mention restores.

## Rules that must always hold
1. A commit that was acknowledged is never lost, whenever the program is killed or the power fails.
2. Nobody ever sees half of a transaction, half of a backup or half of a restore.
3. A restore gives the calendar exactly as it stood at the chosen commit, from a backup and log
   records in that commit's own ancestry.
4. A restore that meets a gap, a damaged segment or records from the wrong branch refuses, says why,
   and changes nothing.
5. Every restore starts a new timeline that remembers its parent and fork point. No commit is ever
   rewritten, so the history that was left can still be restored.
6. Pruning never removes a file that a retained restore point needs.
7. Hearings can be added, moved and cancelled while a backup is being copied.
8. `rescue` gives the calendar exactly as it stood at that commit, or refuses, and never changes a file.
9. An out-of-date manifest never causes a record or a backup to be overwritten or removed.
10. Kills and power cuts alone never make a store refuse as out of date.
11. An undo touches only hearings that the undone commits named, and never reverses other commits'
    later work, even work committed while it runs.
12. An undo is one whole commit or nothing, whenever it's killed, and rewrites no history.
13. Applying a dry run's script straight away gives the same calendar as the undo.
14. Without `--keep-backups`, a prune thins out no backups. The option removes nothing but backups, and
    never changes the current calendar or its history.
15. What a killed or failed command leaves behind never hides, from `rescue`'s list, a latest commit
    whose files are sound.
16. Whenever one copy of the manifest is damaged, even during a command, no acknowledged commit is lost
    or swapped for another, and no prune removes what a retained restore point needs.
17. With regular commits, backups and prunes, the log doesn't grow without end, with or without
    `--keep-backups`.

## Other rules
The owner has settled these:
- The retained restore points are every named one, and the latest commits of the latest timelines. An
  older timeline's commits may be pruned unless they are named.
- A restore trusts a segment whole or not at all, so damage after the target makes it refuse. Damage
  in a file that it doesn't need is ignored.
- A damaged backup makes a restore refuse only if no older backup in the target's ancestry will do.
  Otherwise the restore says which backup it passed over.
- If the log has a hole, so that the current calendar is the only copy of the commit that a restore
  leaves, the restore backs it up first, with a warning, and stops if the disk won't let it. If the
  checkpoint is damaged or missing too, it works the calendar out from a backup and the manifest's
  latest changes. If those don't span the hole, no copy is left, and it warns and goes on. The commits
  between the hole and the latest one stay out of reach.
- There's no setting for the backups' folder, and a link that leads out of the store is denied.
- Two hearings may share a room and a time.
- A limit: an old manifest is believed when no file shows an unknown commit, as one that's a commit
  behind is. That covers one that has missed only restores of commits that it knows, or only marks,
  prunes and backups of those commits. The next prune then removes the files that it doesn't list. The
  calendar is kept, but such a backup may be the last, so take one first.
- A limit: a manifest from a clone that has gone its own way can be believed. So that commits stay
  quick, the check reads only where this store's own later history could be, and no segment that has
  just the listed size. It can therefore miss such a manifest if the clone has restored since they
  parted, a killed restore left a file on that timeline, or the clone's last segment has the very size
  of ours.
- `rescue` may find a second commit of the same name only as the parent of a record, which may be a
  stray from another store. If the commit that it found has a record of its own, it warns and prints
  the script. If that only has a backup, which nothing ties to this log, it refuses.
- If the files show more than one history for a timeline, `rescue` lists the highest commit of each,
  warns, and exits with 0.
- `undo` takes commits and ranges, in any order and with repeats. Anything else, even a restore point's
  name, exits with 2.
- A range stays on one timeline, since the next begins with a restore. `undo` refuses one that doesn't,
  and names the restore. A range on each side of that does the job, as in `undo 1:5..1:6 2:8..2:9`.
- An undo starts from the calendar just before the earliest of its commits, and makes the changes of
  each later one that isn't undone, along the latest commit's ancestry. If one of those changes no
  longer fits, that hearing stays exactly as it is now. An earlier undo is later work like any other.
- It commits the difference as one ordinary transaction, in order of id: `cancel` for a hearing that
  goes, `add` for one that comes back, both if the title differs, and otherwise `move`, with the room
  only if that differs. The note is `--note`, or else `undo` and the commits as typed.
- It first prints a `check` line, in order of id, for each hearing that an undone commit names and a
  later one that isn't undone names again, with the last such commit. If no hearing would change, it
  makes no commit, prints `nothing to undo` after those lines, and exits with 0. `--dry-run` changes no
  file, and prints a script in which those lines are comments.
- With or without `--dry-run`, it refuses a commit that doesn't exist, isn't in the latest commit's
  ancestry, or is 1:0 or a restore, and a range that runs backwards. It also refuses if the commit
  before the earliest can't be restored, or the log from there on has a gap, damage or records from the
  wrong branch, even where a later backup covers that.
- Of the backups that a prune would otherwise keep, `--keep-backups N` keeps the oldest, the N newest
  and the oldest of a recent commit, in the order of `status`, and clears out the surplus among the rest.
  N is a whole number, at least 1, and anything else exits with 2. Each backup that goes has a `removed`
  line, and counts as pruned.
- A commit is recent if it's among the last `--keep-commits` that lead to the latest, counting that one.
  The oldest backup of one stays without a warning, even if it's damaged. It may be the oldest of all
  or one of the newest, or there may be none.
- Any other backup that nothing can stand in for stays, with a warning, and the prune still exits with 0.
  So does a damaged one, in case it can be repaired.

The rest:
- A hearing's id, room and title are any text that isn't blank and has no control characters. So is
  a restore point's name, which also can't have a colon.
- A hearing's time is the courthouse's own, to the minute, with no time zone. Times in the log are UTC.
- Cancelling removes a hearing, and its id may be used again. Moving it without a room keeps its room.
- `list` prints time, room, id and title between tabs, sorted in that order.
- A script's lines are quoted as in a shell, and one that starts with # is a comment. Changes with no
  `commit` line after them are refused. A script stops at its first mistake, and keeps the
  transactions that it had already acknowledged.
- A restore is itself a commit, the first of its timeline. A commit has one name, so the commits that
  timeline 2 inherits from timeline 1 are still called 1:N.
- Writes go on while a restore is rebuilding. They land on the timeline that it then leaves.
- A segment ends once it reaches `--segment-bytes` (256 KiB unless `init` says otherwise), and after a
  backup or a restore. A transaction is never split between segments.
- If the latest segment is damaged, missing or unreadable, a commit warns and starts a new one. Those
  commits can't be restored, but the next backup and what follows it can. Only that first commit
  warns, and only `verify` looks at every older segment.
- `log` leaves out such a segment with a warning, prints the rest, and exits with 1. It leaves out
  pruned commits without a word.
- A copy of the manifest that's missing or damaged is passed over. One that the disk won't read stops
  every command until it's readable or removed, since it may be the newer copy.
- A kill between the two saves leaves its work in just one copy. If that copy is damaged while a backup,
  a restore, a mark, an undo, a prune or `verify` is under way, and a commit or a backup that the command
  had found listed is lost with it, the command refuses, and can be run again.
- A backup is written under a name that has `.pending-` in it, and takes its own only as it's listed.
  The next prune removes one that a killed, failed or refused backup has left.
- If the two copies are at different commits, the newer has to include the other's, and its own has
  to be in this store's log or backups. Otherwise every command refuses until one is moved away,
  since it may have come from another store.
- A manifest knows a record's parent by its digest if that's the latest commit. Otherwise it knows
  commits by their names. A record that passes its checksum can show that it's out of date, even after
  a damaged one. So can a file from another store, until it's moved away, since the manifest may be the
  stray.
- If the disk won't read a file or a folder that might show that, commands go on, unless they would
  destroy something. A prune then exits with 3, and so does a commit or a restore that would write over
  bytes that the manifest doesn't list.
- `verify` reports the older of two sound copies even if only a kill between their saves left it
  behind. That's a report and not a refusal, so rule 10 stands.
- `mark` refuses a commit that can't be restored, and a name that another commit has.
- Nothing is pruned unless someone asks. Nor is a backup taken, except by `init`, and by a restore
  that would otherwise lose the calendar that it leaves.
- Pruning leaves alone any file that the store didn't name. A commit that isn't retained may still
  be restorable.
- For `--keep-backups`, a backup is surplus if its commit can be restored without it, from the backups
  and the log that stay. A file that's damaged, missing or unreadable is no help with that, but such a
  backup still counts as the oldest or one of the newest. Every prune warns that it isn't relying on a
  damaged backup, even the oldest of a recent commit.
- `rescue` reads every backup and segment that has a name the store would give it. It warns of each
  that's damaged, unreadable or holds another commit than its name says, and still exits with 0 if it
  has an answer. It takes no lock.
- `rescue`'s list is in order of timeline and then number. A gap in the log doesn't show a second
  history. Two different commits of one name do, and so does a commit from before its timeline's restore.
- A restore changes no hearing. So to work out the calendar that it leaves, a restore needs no earlier
  restore's record, and the backup of one counts as a backup of its fork point.
- If a restore lands while an undo is reading the history, the undo starts again on the new timeline.
- An undo needs the current calendar, as any commit does. If the checkpoint is damaged, it refuses and
  says which commit to restore first, and so does a dry run.
