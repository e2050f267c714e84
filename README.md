# docket

A crash-safe store for a court's hearing calendar. It logs every transaction, takes backups while
writes go on, and restores any commit. Each restore starts a new timeline, so the one that it left can
be restored too. It can also undo a bad commit, and keep the work done since.

Build it with `stet build`, which writes tmp/main, and put that on your PATH as `docket`.

```sh
docket court init
docket court add CV-101 2027-03-01T09:30 4B 'Ames v. Birch'   # committed 1:1
docket court add CR-207 2027-03-01T11:00 2A 'State v. Doe'    # committed 1:2
docket court backup
docket court mark before-import

docket court apply <<'END'
move CV-101 2027-12-25T03:00 basement
cancel CR-207
commit 'bulk import'
END

docket court log                  # find the bad commit, 1:3
docket court list --at 1:2        # look before restoring
docket court restore 1:2          # restored 1:2 as commit 2:3, leaving timeline 1 at 1:3
docket court list                 # both hearings are back
docket court status               # timeline 2: forked from 1:2, up to 2:3
docket court prune --keep-commits 100
docket court verify
```

A commit is named TIMELINE:NUMBER, and a name from `mark` works wherever a commit does, except in
`undo` and `rescue`. It's acknowledged when `committed …` is printed. `prune` retains the named commits,
and the last 1,000 commits that lead to the end of each of the 3 newest timelines, unless you pass
`--keep-commits` or `--keep-timelines`. `--keep-backups` thins out the backups among them.
`docket --help` lists every command.

| Exit code | Meaning |
|-|-|
| 1 | Refused, or damage was found. The reason is on standard error. |
| 2 | The command line is wrong. |
| 3 | A file couldn't be read or written. No commit was made, beyond those acknowledged. |
| 4 | The change may have been made, but wasn't acknowledged. Check with `log` before retrying. |

## Undoing a bad commit

`undo` makes the calendar what it would be had some commits never been made, and keeps the work done
since. Say that nobody had restored the example above, and a clerk went on after the bad import:

```sh
docket court move CV-101 2027-03-08T10:00   # committed 1:4, and still in the basement
docket court undo 1:3 --dry-run
```
```
# check CV-101: changed again in 1:4
add CR-207 2027-03-01T11:00 2A 'State v. Doe'
move CV-101 2027-03-08T10:00 4B
commit 'undo 1:3'
```

CV-101 keeps its new time and gets its old room back. A dry run changes nothing, and prints a script
that you could edit and give to `apply`. Without `--dry-run`, it commits those changes:

```sh
docket court undo 1:3 --note 'bad import'   # check CV-101: changed again in 1:4
                                            # committed 1:5
```

Look at each hearing that has a `check` line, since an undone commit named it and so did later work. If
that work no longer fits, as when a clerk has moved a hearing that the import added, the hearing stays
exactly as it is now. You can give several commits, and ranges such as `1:5..1:9`. A range can't have a
restore in it, so give one for each timeline. An undo is an ordinary commit, and can itself be undone.

Two bad commits that moved one hearing have to be undone together, as in `undo 1:7 1:8`. If they're
undone one at a time, the first undo counts as later work, and the second prints `nothing to undo`.
Naming the first undo along with them puts it right: if `undo 1:8` made 1:9, run `undo 1:7 1:8 1:9`.

Restore instead when:
- you don't want the later work either, or can't tell which commits were bad;
- the mistake was a restore, or the calendar that you want is on a branch that was left;
- `undo` refuses because the log since the bad commit has a gap or damage, but the commit before it can
  still be restored.

An undo needs the commit before the earliest one, and all of the log since. So don't prune until you've
undone it: by default a prune retains only the last 1,000 commits.

With a million hearings, undoing a commit of 5,000 changes that 1,200 others have followed takes about
1.1 s and 400 MB, where a restore takes 0.75 s. Undoing a change to every one takes about 2.7 s and
600 MB. Others can commit while it reads the history, and wait only while it catches up and commits.

## Thinning out backups

A prune that retains many commits also keeps every backup taken along the way. With `--keep-backups N`,
the oldest of those and the N newest stay, in the order that `status` lists them. So does the oldest
backup of a recent commit, even if it's damaged. A commit is recent if it's among the last
`--keep-commits` that lead to the latest, counting that one. The surplus among the rest goes. N is at
least 1. The option works alone or with the other two.

```sh
docket court prune --keep-commits 3000 --keep-backups 2
```

It removes nothing but backups, and every commit that could be restored without the option still can.
A restore of an older commit starts from an earlier backup, so it takes longer and depends on more of
the log. Later prunes keep that log for as long as they retain the commit. In time the oldest backup
of a recent commit takes over from the oldest, and the log before it goes. With a backup and a prune
each night, that leaves the log of up to about twice `--keep-commits` commits, plus a day or two's. A
restore every day or two can stop that, as NOTES.md explains.

A backup is only surplus if its commit can be restored from an earlier one. It stays, with a warning,
if the log before it is pruned, missing or damaged, or no earlier backup in its ancestry is intact. An
old restore point or another timeline can therefore leave you with more than N + 2.

To find that out, the prune reads the whole log, while others go on committing. With 50,000 hearings,
3,000 commits and 31 backups, it takes about 0.3 s in all. With a million hearings, the option adds
about 0.2 s.

## The files

| Path | Holds |
|-|-|
| manifest, manifest.spare | The timelines, the lists of files and the latest changes. Replacing it is what makes anything take effect. Either copy is enough. If both are lost, use `rescue`. |
| checkpoints/ | The current calendar, apart from those latest changes. |
| log/ | Segments of commits. Each record has a checksum, which the next record repeats. |
| backups/ | Full copies of the calendar. `init` makes the first. |

The current calendar needs no backup or segment, so it outlives damage to them. If such damage has
made it the only copy of the latest commit, a restore backs it up before replacing it, and says so.
If its checkpoint is damaged, restoring the latest commit rebuilds it. If that's refused because the
log has a hole too, restore an earlier commit. That backs up the latest one if it can still be worked
out, and you can then restore it.

Each command holds the calendar in memory: with a million hearings, a commit or a restore takes about
a second and 300 MB. A restore to another branch, or to before the latest backup, also rehearses the
commit that it leaves, which adds about 0.4 s and 130 MB. The commit after a transaction of a million
changes checks that record, which adds about 0.3 s and 160 MB.

## An old manifest

The manifest is out of date if the store has a sound backup of a commit that it doesn't know, or a
sound log record whose parent it doesn't know. Every command that reads it then names that file, exits
with 1 and changes nothing. Put a current copy back, or use `rescue`. If only one of the two copies is
old, commands use the other, and `verify` reports it until the next commit or backup rewrites it.

The check lists backups/ and log/, and normally reads no file there. It adds about a millisecond to a
commit for every 1,000 files, which is 250 MB of log by default.

## Rescuing a calendar

`rescue` reads only backups/ and log/, and writes nothing. So to outlive the disk, copy those two to
another. Use a new folder each time, and copy the backups first. Commits can go on meanwhile, but don't
prune.

```sh
docket court backup
mkdir /mnt/other/court-monday
cp -R court/backups /mnt/other/court-monday/
cp -R court/log /mnt/other/court-monday/
```

Then, from that copy or from a store that has lost its manifests:

```sh
docket /mnt/other/court-monday rescue       # each timeline's highest commit: 1:3 and 2:3
docket /mnt/other/court-monday rescue 2:3 > rescued.txt
docket new-court init
docket new-court apply rescued.txt          # committed 1:1
```

If the files show more than one history for a timeline, the list has the highest commit of each, with a
warning, and the exit code is still 0. A killed commit or restore can leave such a history. No file says
which one was acknowledged, and it needn't be the higher, so read the script of each.

It warns of each damaged file, and counts a segment's records up to the first bad one. It prints no
script if no unbroken chain of records leads from a sound backup to the commit, or if two different
commits bear its name, as they can when one was killed before it was acknowledged.

It reads every backup and segment, one at a time. With a million hearings, printing the script takes
about 2 s and 400 MB, plus half a second for each backup.

## Limits

- A manifest that's just one commit behind looks like a kill, and is believed. NOTES.md has the other
  cases in which no file shows that it's old.
- A clone's manifest at the very same commit can't be told from this store's. NOTES.md says when one at
  another commit can be missed too.
- `rescue` may offer a commit that was never acknowledged, and carries over no history or restore
  points. If a killed commit lies directly on top of the latest one, it's listed in that one's place.
- `rescue` can't tell which of a timeline's histories is the real one, so it lists the highest commit of
  each, and warns. A name is listed once, and has no script while two different commits bear it.

## What's proved

The proofs are about what one command computes, and what it passes to the functions that read and
write files. These are only tested, for every rule below:
- Files read back as they were written, and survive a crash.
- The command line and scripts are read correctly, and answers are printed correctly.
- A command does its job whenever the files are sound, and doesn't just refuse or do nothing.

The proofs also know the commit that you ask for only by its name, such as 1:3. But a commit that's
killed before it's acknowledged can leave its name to the next one. It isn't proved that a restore or
`rescue` tells those two apart, and REVIEWS.md has a case in which `rescue` doesn't.

Commits:
- An add, move or cancel does what it says and touches no other hearing. It fits the calendar unless
  the hearing is already there (add) or isn't (move, cancel).
- A transaction is all of its changes, in order, and nothing else. It fits exactly when each change
  fits what the earlier ones left, and is otherwise refused.
- A commit puts the whole transaction in the log, and in the manifest or a new checkpoint, before it's
  acknowledged. The current calendar is read as the checkpoint with the manifest's changes made. The
  calendar that `apply` keeps between transactions is only tested.
- A new commit takes a name that the history doesn't have, and the right parent.

The manifest:
- No command but `init` drops a commit from the history that it read, or changes a commit's parent.
  One that adds no commit keeps the same checkpoint and latest changes. That it read the right copy of
  the manifest is only tested. So is keeping the lists of segments, backups and restore points up to
  date, except by `prune`.
- A commit, a backup or a restore has its record or its copy on the disk before it saves the manifest.
  A prune saves the manifest before it removes a file.
- After `init`, a backup takes its name only in a turn whose manifest has passed the check that it still
  has that very commit. Before they save anything in the manifest, a backup, a restore, a mark, an undo
  and a prune each make the same check for the commit that was the latest when they began to hold the
  files. Every backup that was listed then has to be listed still. What the check finds is only tested.
- A command only uses a manifest that has passed the check for being out of date. For a prune, that
  check can't skip an unreadable file. What the check finds is only tested.

Restoring and rescuing:
- A restore starts from a backup that's named for the chosen commit or one of its ancestors, and applies
  each commit from there to the chosen one, once and in order. It saves nothing until that has
  succeeded, and then saves that very calendar, on a new timeline that forks from the chosen commit.
  That the backup holds the right calendar for its name is only tested.
- If the checkpoint is lost, a restore may work out the latest calendar by making the manifest's changes
  on one that has had some of them already. That gives the same calendar as making each once. Choosing
  the calendar to start from is only tested.
- `rescue` starts from a backup, and applies an unbroken chain of records in order, up to a commit of
  the name that you gave. No other backup or record that it found is of a different commit with that
  name. Finding them, and the list of each history's highest commit, are only tested.

Pruning:
- A prune counts a backup as intact only if it has just read it, and the manifest that it's replacing
  lists it. For every commit that's retained by that manifest, it keeps the newest such backup in its
  ancestry, if there is one, and each listed segment from there. The exception is a backup that
  `--keep-backups` thins out. It removes no file that the new manifest lists. That it finds every intact
  backup, that the manifest lists the whole log, that it removes what's left over, and its defaults of
  1,000 commits and 3 timelines, are only tested.
- `--keep-backups` removes nothing more than backups between the oldest and the N newest, and never the
  oldest backup of a recent commit. Call a commit "in reach" if it has a backup in its ancestry and all
  of the log from there, in files that the prune has just read and found sound. Every commit that's in
  reach without the option stays so, and a backup goes only if its commit is in reach afterward. Finding
  every sound file, checking that they belong to one history, and that all of the surplus goes, are only
  tested.

Undoing:
- A range passes an undo's check exactly when it runs forward in the latest commit's ancestry, and has
  neither 1:0 nor a restore. The check selects just the commits in the ranges, and the one before the
  earliest as the start. That the undo then reads that calendar and the right changes from the log, and
  starts again if a restore lands meanwhile, is only tested.
- Given that calendar and those changes, an undo's transaction fits the current calendar, and mentions
  only hearings that an undone commit named. Each of those ends up as the later work alone would leave
  it, or stays as it is if some of that work doesn't fit. If the last piece of later work on a hearing
  shows on the calendar, it still does afterward. The order and form of the transaction's lines, and
  the `check` lines, are only tested.
- An undo writes nothing but that transaction, in at most one commit. Just before that, while other
  writers wait, it checks that it has read as far as the latest commit. A dry run makes no commit.

## What the compiler checks

- After `init`, the manifest can only be saved through a `Turn`, which owns the writers' lock and the
  manifest that was read under it.
- Rebuilding a calendar, printing the log and adding a backup each take a `HeldFiles`, which owns the
  lock that holds off a prune. That the two locks keep other commands out is only tested.
- Only a plain commit and `unmark` take a turn without a `HeldFiles`, which checks the turn's manifest
  against the one that it read.
- Files are written only by the functions listed in src/main.stet, and removed only by pruning and
  by the tidying of old checkpoints.
- `rescue` only reads files, and never loads a manifest.

## What's checked at run time

- Every backup and segment that's read has to pass its checksums and match the digest in the manifest.
  Every replayed record has to follow the one before, and the last has to be the target. The checksums
  (XXH64) catch accidents, not forgery.
- Every restore checks that the commit it leaves can be restored, unless no copy of that is left. It's
  proved that this check passes before the timeline starts. The check itself is only tested.

## What's only tested

- No acknowledged commit is lost and nothing is left half done: simulated kills, power cuts and disk
  failures at each file operation, and real kills at random moments.
- From the command line to the listing, a restore gives exactly the calendar of its commit: generated
  histories against a plain model.
- From the command line to the listing, an undo and its dry run's script give the same calendar as a
  plain model, in generated histories with restores and earlier undos. Commits and restores that land
  while it runs are taken into account.
- Gaps, damage and wrong-branch records are refused and explained, with every file left as it was.
- In generated histories that lose and damage files, no command puts a further commit out of reach,
  apart from those that a prune doesn't retain.
- In generated histories, with or without damage, `--keep-backups` removes exactly those backups in
  between whose commits can be restored without them, apart from the oldest of a recent commit. It
  leaves the same calendar at every commit as the same prune without it.
- In generated routines of commits, backups and prunes, with or without `--keep-backups`, the log stops
  growing.
- One bad segment hides only its own commits from `log`, and stops no commit. If it's the latest, the
  next commit warns exactly when it can't be restored. The exception is one from another store that
  shows a commit the manifest doesn't know, which stops every command until it's moved away.
- In generated histories with an earlier manifest put back, commands refuse as out of date exactly when
  a plain reading of every file says so, and `verify` reports a single old copy. The same refusals
  are tested with the manifest of a clone that has made other commits and backups. Damage to other
  records or a failing disk doesn't get later history destroyed, and crashes alone cause no such refusal.
- In generated histories, with or without damage, `rescue` gives each commit's own calendar or refuses,
  and it reaches every commit that a restore does. Its script reads back as the same calendar.
- In generated histories with killed commits, restores and backups, and with lost files, `rescue` lists
  the latest commit if it has a file, unless a killed one is on top of it. With no file lost, it lists
  exactly the end of each history.
- In generated histories with the checkpoint and any backups and segments damaged, a restore saves the
  calendar that it leaves exactly when the sound files and the manifest have all of its changes.
- After a kill between the manifest's copies, either one can be damaged at any stage of a later command,
  while others commit, back up or restore. Acknowledged commits keep their calendars, restore points
  still work, and `verify` finds nothing.
- A copy of the manifest from another store, or from a clone that's at another commit, never replaces
  the store's own while that one is intact.
- Commits go on during a backup or a rebuild. Every command that changes a store is raced with a
  commit, and every one that reads backups or the log is raced with a prune.
- A store written by the first version of the program still opens and restores.
