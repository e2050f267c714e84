# Notes

## Open question
Should `verify` read the manifest once more as it ends, and refuse if any commit that it saw is gone?
It checks just once, after it has read the current calendar, for that calendar's commit and for what was
listed when it started. Two other losses get another answer, and catching them would change those answers:
- If the commit is lost after that check, `verify` answers for the manifest that it had read. If a new
  commit has taken the lost one's name by then, it may report that segment as from the wrong branch.
- If it saw the commit only while comparing the manifest's copies, it reports the older as out of date.

## Rules that must always hold
1. No acknowledged commit is lost or swapped for another, and no prune removes a file that a retained
   restore point needs. That holds whenever the program is killed, the power fails, or one copy of the
   manifest is damaged, even during a command.
2. Nobody ever sees half of a transaction, a backup, a restore or an undo.
3. No commit is ever rewritten. Every restore starts a new timeline that remembers its parent and fork
   point, so the history that was left can still be restored.
4. A restore gives the calendar exactly as it stood at the chosen commit, from a backup and log records
   in that commit's own ancestry. If it meets a gap, a damaged segment or records from the wrong branch,
   it refuses, says why, and changes nothing.
5. Hearings can be added, moved and cancelled while a backup is being copied.
6. An undo touches only hearings that the undone commits named, and never reverses other commits' later
   work, even work committed while it runs. Applying its dry run's script straight away gives the same
   calendar.
7. An out-of-date manifest never causes a record or a backup to be overwritten or removed. Kills and
   power cuts alone never make a store refuse as out of date.
8. `rescue` gives the calendar exactly as it stood at the chosen commit, or refuses, and never changes
   a file.
9. What a killed or failed command leaves behind never hides, from `rescue`'s list, a latest commit whose
   files are sound.
   - A limit, which the owner has accepted: a killed commit directly on top of the latest one is listed
     in its place, since no file tells it from an acknowledged one. If the list has 1:5 for that reason,
     `rescue 1:4` still prints the latest.
10. `--keep-backups` removes nothing but backups, and never changes the current calendar or its history.
11. With regular commits, backups and prunes, the log doesn't grow without end.
    - A limit, which the owner has accepted: frequent restores can stop `--keep-backups` from freeing
      the log. With two commits a night and `--keep-commits 10`, a restore every third night did. A prune
      without the option stayed bounded. The cause is that only the latest commit's ancestry counts as
      recent, while the older timelines still need the oldest backup's log.

## Other rules

### Hearings
- A hearing's id, room and title are any text that isn't blank and has no control characters. So is a
  restore point's name, which also can't have a colon.
- A hearing's time is the courthouse's own, to the minute, with no time zone. Times in the log are UTC.
- Two hearings may share a room and a time. A cancelled hearing's id may be used again.
- `list` prints time, room, id and title between tabs, sorted in that order.

### The log
- A segment ends once it reaches `--segment-bytes` (256 KiB unless `init` says otherwise), and after a
  backup or a restore. A transaction is never split between segments.
- If the latest segment is damaged, missing or unreadable, a commit warns and starts a new one. Those
  commits can't be restored, but the next backup and what follows it can. Only that first commit warns.
- `log` leaves out a bad segment with a warning, prints the rest, and exits with 1. It leaves out pruned
  commits without a word.

### Restoring
- A restore is itself a commit, the first of its timeline. A commit has one name, so the commits that
  timeline 2 inherits from timeline 1 are still called 1:N.
- Writes go on while a restore is rebuilding. They land on the timeline that it then leaves.
- A restore trusts a segment whole or not at all, so damage after the target makes it refuse. Damage in
  a file that it doesn't need is ignored.
- A damaged backup makes a restore refuse only if no older backup in the target's ancestry will do.
  Otherwise the restore says which backup it passed over.
- If the log has a hole, so that the current calendar is the only copy of the commit that a restore
  leaves, the restore backs it up first, with a warning, and stops if the disk won't let it. The commits
  between the hole and the latest one stay out of reach.
- If the checkpoint is damaged or missing too, the restore works that calendar out from a backup, the log
  and the manifest's latest changes. It needs no earlier restore's record for that, and the backup of one
  counts as a backup of its fork point. If those don't span the hole, no copy is left, and it warns and
  goes on.
- `mark` refuses a commit that can't be restored, and a name that another commit has.

### Undoing
- `undo` takes commits and ranges, in any order and with repeats. Anything else exits with 2.
- An undo starts from the calendar just before the earliest of its commits, and makes the changes of each
  later one that isn't undone, along the latest commit's ancestry. An earlier undo counts as later work.
- It commits the difference in order of id: `cancel` for a hearing that goes, `add` for one that comes
  back, both if the title differs, and otherwise `move`, with the room only if that differs. The note is
  `--note`, or else `undo` and the commits as typed.
- The `check` lines come first, in order of id, and each gives the last later commit that named the
  hearing and isn't undone. If no hearing would change, it makes no commit, prints `nothing to undo`
  after them, and exits with 0. In a dry run's script, all of those lines are comments.
- With or without `--dry-run`, it refuses:
  - a commit that doesn't exist, isn't in the latest commit's ancestry, or is 1:0 or a restore;
  - a range that runs backwards, or that has a restore in it, which it names;
  - if the commit before the earliest can't be restored, or the log from there on has a gap, damage or
    records from the wrong branch, even where a later backup covers that;
  - if the checkpoint is damaged, and then it says which commit to restore first.
- Others can commit while it reads the history, and wait only while it catches up and commits. If a
  restore lands meanwhile, the undo starts again on the new timeline.

### Backups and pruning
- Nothing is pruned unless someone asks. Nor is a backup taken, except by `init`, and by a restore that
  would otherwise lose the calendar that it leaves.
- A backup is written under a name that has `.pending-` in it, and takes its own only as it's listed. The
  next prune removes one that a killed, failed or refused backup has left.
- Pruning leaves alone any file that the store didn't name. A commit that isn't retained may still be
  restorable.
- Every prune warns that it isn't relying on a damaged backup.
- `--keep-backups N` chooses among the backups that the prune would otherwise keep, and oldest and newest
  go by the order of `status`. N is a whole number, at least 1, and anything else exits with 2. Each
  backup that goes has a `removed` line, and counts as pruned. Others can commit while it reads the log.
- The oldest backup of a recent commit stays with no "keeping" warning, even if it's damaged. It may be
  the oldest of all or one of the newest, or there may be none.
- Any other backup in between goes if its commit can be restored without it, from the backups and the log
  that stay. A file that's damaged, missing or unreadable is no help with that, but such a backup still
  counts as the oldest or one of the newest.
- One that nothing can stand in for stays, with a "keeping" warning, and the prune still exits with 0.
  That goes for a damaged one too, in case it can be repaired.
- A link that leads out of the store is denied, so backups/ can't be a link to another disk.

### The manifest
- A copy that's missing, damaged or older is passed over. One that the disk won't read stops every
  command until it's readable or removed, since it may be the newer copy.
- `verify` reports the older of two sound copies, even if only a kill between their saves left it behind,
  until the next commit or backup rewrites it.
- If the two copies are at different commits, the newer has to include the other's, and its own has to be
  in this store's log or backups. Otherwise every command refuses until one is moved away, since it may
  have come from another store.
- A kill between the two saves leaves its work in just one copy. If that copy is damaged while a backup,
  a restore, a mark, an undo, a prune or `verify` is under way, and a commit or a backup that the command
  had found listed is lost with it, the command refuses, and can be run again. For `verify`, that
  includes a commit made after it started, if it has read that commit's calendar.
- The manifest is out of date if the store has a sound backup of a commit that it doesn't know, or a sound
  log record whose parent it doesn't know, even after a damaged record. It knows its latest commit by its
  digest, and the others by their names. Every command that reads it then names that file, exits with 1
  and changes nothing. A file from another store counts too, until it's moved away, since the manifest
  may be the stray.
  - A limit: an old manifest is believed when no file shows an unknown commit. That covers one that's a
    commit behind, and one that has missed only restores of commits that it knows, or only marks, prunes
    and backups of those commits. The next prune removes the files that it doesn't list, so take a backup
    first.
  - A limit: so that commits stay quick, the check reads only where this store's own later history could
    be, and no segment that has just the listed size. It can therefore miss the manifest of a clone that
    has gone its own way, if the clone has restored since they parted, a killed restore left a file on
    that timeline, or the clone's last segment has the very size of ours.
- If the disk won't read a file or a folder that might show that it's out of date, commands go on, unless
  they would destroy something. A prune then exits with 3, and so does a commit or a restore that would
  write over bytes that the manifest doesn't list.

### Rescuing
- `rescue` takes no lock, and reads every backup and segment that has a name the store would give it. It
  warns of each that's damaged, unreadable or holds another commit than its name says, and still exits
  with 0 if it has an answer. A segment counts up to its first bad record.
- Its list is in order of timeline and then number, and has each name once. If the files show more than
  one history for a timeline, it lists the highest commit of each, warns, and exits with 0. A gap in the
  log doesn't show a second history. Two different commits of one name do, and so does a commit from
  before its timeline's restore.
- It prints no script if no unbroken chain of records leads from a sound backup to the commit, or if two
  different commits bear its name.
- It may find a second commit of that name only as the parent of a record, which may be a stray from
  another store. If the commit that it found has a record of its own, it warns and prints the script. If
  that only has a backup, which nothing ties to this log, it refuses.
