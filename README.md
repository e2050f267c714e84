# docket

docket keeps a court's hearing calendar in a folder of files. When a bad bulk change scrambles the
calendar, it puts it back as it stood at any commit, or undoes just that change. It logs every
transaction, takes backups while clerks go on working, and can be killed at any moment without losing
a commit that it has acknowledged.

Build it with `stet build -o tmp/docket`, and put tmp/ on your PATH. Run the examples below in order, in
an empty folder. `docket --help` lists every command.

## Restoring the calendar

These commands make a store named court, add two hearings, and name that point. Then a bad import comes.

```sh
docket court init
docket court add CV-101 2027-03-01T09:30 4B 'Ames v. Birch'
docket court add CR-207 2027-03-01T11:00 2A 'State v. Doe'
docket court backup
docket court mark before-import

docket court apply <<'END'
move CV-101 2027-12-25T03:00 basement
cancel CR-207
commit 'bulk import'
END
```

A commit is acknowledged when docket prints its name, which is TIMELINE:NUMBER, as in `committed 1:3`.
Find the bad commit in the log, and look at the calendar as it stood just before:

```sh
docket court log
docket court list --at 1:2
```

Then restore it. A name from `mark` works wherever a commit does, except in `undo` and `rescue`.

```sh
docket court restore before-import
docket court list
```
```text
restored 1:2 as commit 2:3, leaving timeline 1 at 1:3
2027-03-01T09:30	4B	CV-101	Ames v. Birch
2027-03-01T11:00	2A	CR-207	State v. Doe
```

Each restore starts a new timeline, so the one that it left can be restored too. `status` lists the
timelines, backups and restore points. If the log that a restore needs has a gap, damage or records from
the wrong branch, it says why and changes nothing.

## Writing a script

`apply` reads a script from a file or from standard input. A script has four kinds of line:

| Line | What it does |
|-|-|
| `add ID WHEN ROOM TITLE` | It adds a hearing. WHEN looks like 2027-03-01T09:30. |
| `move ID WHEN [ROOM]` | It moves a hearing, which keeps its room unless you give one. |
| `cancel ID` | It removes a hearing. |
| `commit [NOTE]` | It makes the changes since the last `commit` line, all of them or none. |

Words are quoted as in a shell. Blank lines and those that start with # are skipped. Changes with no
`commit` line after them are refused. A script stops at its first mistake, and keeps the commits that
it has already acknowledged.

## Undoing a bad commit

A restore drops the work done since, and an undo keeps it. Here the import is run again as 2:4, and a
clerk moves one of its hearings before anyone notices:

```sh
docket court apply <<'END'
move CV-101 2027-12-25T03:00 basement
cancel CR-207
commit 'bulk import'
END
docket court move CV-101 2027-03-08T10:00
docket court undo 2:4 --dry-run
```
```text
committed 2:4
committed 2:5
# check CV-101: changed again in 2:5
add CR-207 2027-03-01T11:00 2A 'State v. Doe'
move CV-101 2027-03-08T10:00 4B
commit 'undo 2:4'
```

CV-101 keeps its new time and gets its old room back. A dry run changes nothing, and prints a script
that you could edit and apply. Without `--dry-run`, it makes an ordinary commit, which can be undone too:

```sh
docket court undo 2:4 --note 'bad import'
```
```text
check CV-101: changed again in 2:5
committed 2:6
```

Look at each hearing that has a `check` line, since later work named it too. If that work no longer
fits, the hearing stays as it is now. You can give several commits, and ranges such as `1:5..1:9`, with
a separate range for each timeline.

If two bad commits moved one hearing, undo them together, as in `undo 1:7 1:8`. One at a time, in either
order, `undo 1:7` prints `nothing to undo`, and `undo 1:8` only puts the hearing back where 1:7 moved it.
To put that right, name the undo as well: if `undo 1:8` made 1:9, run `undo 1:7 1:8 1:9`.

An undo needs the commit before the bad one and all of the log since, so undo before you prune. Restore
instead if that log is damaged, if the mistake was a restore, or if you don't want the later work.

## Pruning old files

```sh
docket court prune --keep-commits 3000 --keep-backups 2
```

A prune removes the backups and the log that no retained commit needs. It retains the named commits, and
the last 1,000 commits that lead to the end of each of the 3 newest timelines, unless you pass
`--keep-commits` or `--keep-timelines`.

Only `--keep-backups N` thins out the backups among those commits. It keeps the oldest, the N newest,
any that an earlier one can't stand in for, and the oldest of a recent commit. A commit is recent if
it's among the last `--keep-commits` that lead to the latest, counting that one. Every commit that could
be restored without the option still can, but from further back in the log.

## When files are damaged

| Path | What it holds |
|-|-|
| manifest, manifest.spare | These list the timelines, the files and the latest changes. Either one is enough. |
| checkpoints/ | This has the current calendar, apart from those latest changes. |
| log/ | This has the commits, in segment files. |
| backups/ | This has full copies of the calendar. |

`verify` checks every file. The current calendar outlives damage to the backups and the log. If its
checkpoint is damaged, restore the latest commit. If that's refused, restore an earlier one, which backs
up the latest if it can still be worked out, and then restore the latest.

If both manifests are lost or out of date, use `rescue`, which reads only backups/ and log/. So a copy of
those two on another disk is enough. Use a new folder each time, and copy the backups first. Commits can go
on meanwhile, but don't prune. `rescue` lists each timeline's highest commit, or prints one as a script
for a new store:

```sh
mkdir monday
cp -R court/backups monday/
cp -R court/log monday/
docket monday rescue
docket monday rescue 2:6 > rescued.txt
docket new-court init
docket new-court apply rescued.txt
```
```text
1:3
2:6
created an empty calendar at commit 1:0
committed 1:1
```

| Exit code | What it means |
|-|-|
| 1 | The command was refused, or found damage. The reason is on standard error. |
| 2 | The command line is wrong. |
| 3 | A file couldn't be read or written. No commit was made, beyond those acknowledged. |
| 4 | The change may have been made, but wasn't acknowledged. Check with `log` before retrying. |

## Limits

- A restore doesn't stop an `apply` that's still running, so stop a bad import first.
- If an older segment is lost, new commits get no warning that they can't be restored, so run `verify`.
- `--keep-backups 1` keeps a damaged newest backup, and removes sound ones in between.
- A prune can't free space on a full disk, and `list` fails on a read-only one. A long `log` left in a
  pager holds up a prune.
- If the checkpoint and the log are both damaged, a restore may call the latest calendar lost and erase
  its latest changes, though `rescue` could still get most of it. Copy such a store before you restore.
- An earlier version could back up a killed commit under an acknowledged one's name. If `verify` says
  that the calendar differs from its log, move that commit's backup away before you restore.
- Don't put old manifests back. If they're one commit behind, they're believed, and the next commit
  writes over the missing one. If they've missed a backup and a prune, the next prune can remove the
  only backup. A clone's at the same commit are believed too, though `verify` reports them.
- After two killed commits in a row, manifest.spare alone may not be enough, and then you need `rescue`.
- Don't clone a store with hard links, as `cp -al` does. The clone's commits write over the original's log.
- `rescue` may offer a commit that was never acknowledged, so read the script of each one that it lists.
  It carries over no history or restore points.
- After a killed commit and a backup, `rescue` can refuse the next commit of that name. If that one has
  been pruned, it can print the killed transaction instead.
- Each command holds the calendar in memory. With a million hearings, a commit or a restore takes about
  a second and 300 MB, and a large undo or a rescue takes a few seconds and up to 600 MB.
- A million hearings took 77 s in batches of 1,000, against 1 s in one transaction. On 50,000 hearings,
  two scripts of 2,000 commits took 61 s at once, against 7 s in turn.

NOTES.md has the finer rules.

## What's proved

`stet prove` checks these for every input. They cover what one command computes, and what it asks to
have read and written. They know the commit that you ask for only by its name, so they don't show that
it's told from a killed commit of the same name.

- **Commits.** A transaction makes all of its changes, in order, and touches no other hearing. It's
  refused exactly when one doesn't fit. It gets a new name and the right parent, and is in the log and
  in the manifest or a checkpoint before it's acknowledged. The calendar that `apply` keeps between
  transactions is only tested.
- **History.** No command but `init` drops a commit from the manifest that it read, or changes a commit's
  parent. A record or a backup is saved before the manifest is, and a prune removes files only afterward.
  A manifest is checked for being out of date before it's used. A command that reads first and saves
  later checks that the manifest hasn't lost a commit or a backup in between. Before `verify` rebuilds
  the calendar that it has read, it reads the manifest again, and checks that it still has that commit.
  Choosing the right copy, what those checks find, and that `verify` then refuses, are only tested.
- **Restoring.** A restore starts from a backup in the chosen commit's ancestry, and applies each commit
  from there once, in order. Only then does it save that calendar, on a timeline that forks from that
  commit. It first checks that the commit it leaves can be restored, unless no copy is left. That check,
  and that a backup holds the right calendar for its name, are only tested.
- **Rescuing.** `rescue` applies an unbroken chain of records to a backup, up to a commit of the name
  that you gave. No other backup or record that it found is of a different commit with that name.
  Finding them, and its list, are only tested.
- **Pruning.** For each retained commit, a plain prune keeps the newest backup in its ancestry that it has
  just found intact, and each listed segment from there. `--keep-backups` removes nothing more than backups
  between the oldest and the N newest, and never the oldest of a recent commit. A commit that would keep a
  sound backup and an unbroken log without the option does so with it. Finding the sound files, keeping the
  manifest's lists complete, the defaults, and that all of the surplus goes, are only tested.
- **Undoing.** An undo selects just the commits that you gave, makes at most one commit, and makes none
  in a dry run. It changes only hearings that those commits named. Each ends up as the later work alone
  would leave it, or stays as it is if that work doesn't fit. Reading the right calendar and changes from
  the log, and the `check` lines, are only tested.

The compiler also checks that only the functions listed in src/main.stet write or remove files, and that
`rescue` only reads. A file's checksums are checked each time it's loaded. They catch accidents, but not
forgery.

## What's only tested

`stet test --scripts` runs the tests, and the examples on this page. Besides the gaps named above, these
aren't proved:

- Command lines and scripts are read correctly, answers are printed correctly, and a command does its job
  whenever the files are sound, and doesn't just refuse.
- Files read back as they were written, and no acknowledged commit is lost or half made. The tests simulate
  a kill, a power cut and a disk failure at each file operation, and kill the real program at random.
- Commands that run at once don't harm each other, and commits go on during a backup or a rebuild.
- Restores, undos, prunes and rescues give the same answers as plain models, in generated histories. With
  regular commits, backups and prunes, the log stops growing.
- Within the limits above, gaps, damage, wrong branches and old or foreign manifests are refused and
  explained. A restore saves the calendar that it leaves if the sound files still have it.
- A store written by the first version of the program still opens and restores.
