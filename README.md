# docket

A crash-safe store for a court's hearing calendar. It logs every transaction, takes backups while
writes go on, and restores any commit. Each restore starts a new timeline, so it can be undone too.

Build it with `stet build`, which writes tmp/main, and put that on your PATH as `docket`.

```sh
docket court init
docket court add CV-101 2027-03-01T09:30 4B 'Ames v. Birch'   # committed 1:1
docket court add CR-207 2027-03-01T11:00 2A 'State v. Doe'    # committed 1:2
docket court backup
docket court mark before-import

docket court apply <<'END'
move CV-101 2027-12-25T03:00 basement
cancel CR-207
commit 'bulk import'
END

docket court log                  # find the bad commit, 1:3
docket court list --at 1:2        # look before restoring
docket court restore 1:2          # restored 1:2 as commit 2:3, leaving timeline 1 at 1:3
docket court list                 # both hearings are back
docket court status               # timeline 2: forked from 1:2, up to 2:3
docket court prune --keep-commits 100
docket court verify
```

A commit is named TIMELINE:NUMBER, and a name from `mark` works wherever a commit does. It's
acknowledged when `committed …` is printed. `prune` retains the named commits, and the last 1,000
commits that lead to the end of each of the 3 newest timelines, unless you pass `--keep-commits` or
`--keep-timelines`. `docket --help` lists every command.

| Exit code | Meaning |
|-|-|
| 1 | Refused, or damage was found. The reason is on standard error. |
| 2 | The command line is wrong. |
| 3 | A file couldn't be read or written. No commit was made, beyond those acknowledged. |
| 4 | The change may have been made, but wasn't acknowledged. Check with `log` before retrying. |

## The files

| Path | Holds |
|-|-|
| manifest, manifest.spare | The timelines, the lists of files and the latest changes. Replacing it is what makes anything take effect. Either copy is enough, but a store that loses both can't be opened. |
| checkpoints/ | The current calendar, apart from those latest changes. |
| log/ | Segments of commits. Each record has a checksum, which the next record repeats. |
| backups/ | Full copies of the calendar. `init` makes the first. |

The current calendar needs no backup or segment, so it outlives damage to them. If such damage has
made it the only copy of the latest commit, a restore backs it up before replacing it, and says so.
If its checkpoint is damaged, restoring the latest commit rebuilds it. If that's refused because the
log has a hole too, restore an earlier commit. That backs up the latest one if it can still be worked
out, and you can then restore it.

Each command holds the calendar in memory: with a million hearings, a commit or a restore takes about
a second and 300 MB. A restore to another branch, or to before the latest backup, also rehearses the
commit that it leaves, which adds about 0.4 s and 130 MB. The commit after a transaction of a million
changes checks that record, which adds about 0.3 s and 160 MB.

## What's proved

The proofs are about what one command computes, and what it passes to the functions that read and
write files. That those bytes read back as they were written, or survive a crash, is only tested.

- An add, move or cancel does what it says and touches no other hearing. It's refused only if the
  hearing is already there (add) or isn't (move, cancel).
- A transaction is all of its changes, in order, and nothing else. It's refused exactly when one of
  them doesn't fit what the earlier ones left.
- A commit puts the whole transaction in the log, and in the manifest or a new checkpoint, before it's
  acknowledged. The current calendar is read as the checkpoint with the manifest's changes made.
  Parsing a script, and the calendar that `apply` keeps between transactions, are only tested.
- In the tree of timelines, a new commit takes an unused name and the right parent.
- No command but `init` saves a manifest that drops a commit from the tree it read, or changes a
  commit's parent. Unless it adds a commit, it keeps the same checkpoint and changes. That it read the
  right copy, and that commands other than `prune` keep the lists of segments, backups and restore
  points, are only tested.
- Making the manifest's changes on a calendar that has had some of them already gives the same
  calendar as making each once. A restore uses that to rescue a calendar whose checkpoint is lost.
  Choosing the calendar to start from is only tested.
- A rebuilt calendar is a backup from the target's ancestry, with the record of each later commit in
  that ancestry applied once, oldest first. A restore saves that very calendar, on a new timeline that
  forks from the commit that was asked for, and saves nothing until the rebuild has succeeded. That
  it succeeds whenever the files are sound is only tested.
- The list that pruning keeps has, for every retained commit, the newest intact backup in its
  ancestry and each segment from there to the commit. Pruning saves that list, removes no file that's
  on it, and counts a backup as intact only if it has just read it. That it finds every intact backup
  and removes what's left over, and its defaults of 1,000 commits and 3 timelines, are only tested.
- A commit, a backup or a restore writes and syncs its record or its copy before it saves the
  manifest, and pruning saves the manifest before it removes a file.

## What the compiler checks

- After `init`, the manifest can only be saved through a `Turn`, which owns the writers' lock and the
  manifest that was read under it.
- Rebuilding a calendar, printing the log and adding a backup each take a `HeldFiles`, which owns the
  lock that holds off a prune. That the two locks keep other commands out is only tested.
- Files are written only by the functions listed in src/main.stet, and removed only by pruning and
  by the tidying of old checkpoints.

## What's checked at run time

- Every backup and segment that's read has to pass its checksums and match the digest in the manifest.
  Every replayed record has to follow the one before, and the last has to be the target. The checksums
  (XXH64) catch accidents, not forgery.
- Every restore checks that the commit it leaves can be restored, unless no copy of that is left. It's
  proved that this check passes before the timeline starts. The check itself is only tested.

## What's only tested

- No acknowledged commit is lost and nothing is left half done: simulated kills, power cuts and disk
  failures at each file operation, and real kills at random moments.
- From the command line to the listing, a restore gives exactly the calendar of its commit: generated
  histories against a plain model.
- Gaps, damage and wrong-branch records are refused and explained, with every file left as it was.
- In generated histories that lose and damage files, no command puts a further commit out of reach,
  apart from those that a prune doesn't retain.
- One bad segment hides only its own commits from `log`, and stops no commit. If it's the latest, the
  next commit warns exactly when it can't be restored.
- A copy of the manifest from another store, or from a clone that's at another commit, never replaces
  the store's own while that one is intact.
- Commits go on during a backup or a rebuild. Every command that changes a store is raced with a
  commit, and every one that reads backups or the log is raced with a prune.
- A store written by the first version of the program still opens and restores.
