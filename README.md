# docket

A crash-safe store for a court's hearing calendar. It logs every transaction, takes backups while
writes go on, and restores any commit. Each restore starts a new timeline, so it can be undone too.

Build it with `stet build`, which writes tmp/main, and put that on your PATH as `docket`.

```sh
docket court init
docket court add CV-101 2027-03-01T09:30 4B 'Ames v. Birch'   # committed 1:1
docket court add CR-207 2027-03-01T11:00 2A 'State v. Doe'    # committed 1:2
docket court backup
docket court mark before-import

docket court apply <<'END'
move CV-101 2027-12-25T03:00 basement
cancel CR-207
commit 'bulk import'
END

docket court log                  # find the bad commit, 1:3
docket court list --at 1:2        # look before restoring
docket court restore 1:2          # restored 1:2 as commit 2:3, leaving timeline 1 at 1:3
docket court list                 # both hearings are back
docket court status               # timeline 2: forked from 1:2, up to 2:3
docket court prune --keep-commits 100
docket court verify
```

A commit is named TIMELINE:NUMBER, and a name from `mark` works wherever a commit does. It's
acknowledged when `committed …` is printed. `prune` retains the named commits, and the last 1,000
commits that lead to the end of each of the 3 newest timelines, unless you pass `--keep-commits` or
`--keep-timelines`. `docket --help` lists every command.

| Exit code | Meaning |
|-|-|
| 1 | Refused, or damage was found. The reason is on standard error. |
| 2 | The command line is wrong. |
| 3 | A file couldn't be read or written. No commit was made, beyond those acknowledged. |
| 4 | The change may have been made, but wasn't acknowledged. Check with `log` before retrying. |

## The files

| Path | Holds |
|-|-|
| manifest, manifest.spare | The timelines, the lists of files and the latest changes. Replacing it is what makes anything take effect. Either copy is enough, but a store that loses both can't be opened. |
| checkpoints/ | The current calendar, apart from those latest changes. |
| log/ | Segments of commits. Each record has a checksum, which the next record repeats. |
| backups/ | Full copies of the calendar. `init` makes the first. |

The current calendar needs no backup or segment, so it outlives damage to them. If its checkpoint is
damaged, restoring the latest commit rebuilds it. Each command holds the calendar in memory: with a
million hearings, a commit or a restore takes up to a second and 400 MB.

## What's proved

- An add, move or cancel does what it says and touches no other hearing. It's refused only if the
  hearing is already there (add) or isn't (move, cancel).
- In the tree of timelines, a new commit takes an unused name and the right parent, and no earlier
  commit's parent changes.
- A restore loads only backups, and replays only records, from its target's ancestry. It doesn't
  start its timeline until the rebuild has succeeded.
- The list that pruning keeps has, for every retained commit, the newest intact backup in its
  ancestry and each segment from there to the commit. Finding the intact backups, and removing just
  the files that aren't on the list, are only tested.
- A commit, a backup or a restore writes and syncs its record or its copy before it saves the
  manifest, and pruning saves the manifest before it removes a file. That this order survives a
  crash is only tested.

## What's checked at run time

Every backup and segment that's read has to pass its checksums and match the digest in the manifest.
Every replayed record has to follow the one before, and the last has to be the target. The checksums
(XXH64) catch accidents, not forgery.

## What's only tested

- No acknowledged commit is lost and nothing is left half done: simulated kills, power cuts and disk
  failures at each file operation, and real kills at random moments.
- A restore gives exactly the calendar of its commit: generated histories against a plain model.
- Gaps, damage and wrong-branch records are refused and explained, with every file left as it was.
- Commits go on during a backup, and commands can run at the same time.
