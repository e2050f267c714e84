# Reviews

Bugs 1, 2, 5 and 6 have since been fixed, and a nightly `prune --keep-backups` now frees the log. A backup
makes one more rename than it did, so it takes `when=4` to kill it between the manifest's copies.

## 2027-01-07, at 73bad45

I tried these with the built program:
- 600 random histories of 45 steps against a separate model, with kills and disk errors at system
  calls, and damaged files in half of them. After each step I compared the calendar at every commit.
  One history failed, which is bug 3.
- Three writers racing backups, restores, undos, `verify` and `prune --keep-backups 1`, for 6,600
  commits. Nothing was lost or half done.
- Odd text, dates and counts, scripts from pipes and links, a closed or full output, stray files, and a
  store that's reached through a link or replaced during `apply`. All were fine.
- A million hearings, 50,000 commits, and the gaps that README.md and NOTES.md name.

### Bugs, worst first

The inputs each start in an empty folder, and use these:

```sh
W=2027-03-01T09:30
at_rename() { how=$1; shift; strace -f -o /dev/null -e inject=renameat:$how docket court "$@"; }
```

**1. A backup can be listed for a commit that it doesn't hold, and a restore then drops an acknowledged
commit without a warning.** It takes a kill, and damage to one copy of the manifest during a backup.

```sh
docket court init
docket court add A $W 1 t
at_rename signal=KILL:when=2 add GHOST $W 1 t   # killed between the two copies of the manifest
at_rename delay_enter=2000000:when=1 backup &   # a backup that takes two seconds
sleep 1; echo scribble > court/manifest
docket court add B $W 1 t                       # committed 1:2
wait                                            # backed up commit 1:2
docket court verify                             # … To rebuild the calendar, restore 1:2
docket court restore 1:2
docket court list
```

- Right: A and B, or a refusal. That's the 1:2 that was acknowledged, and that `log` shows (rules 1, 3
  and 4). README.md says that either copy of the manifest is enough.
- Seen: the restore exits with 0, and the calendar has A and GHOST. So does `list --at 1:2`, and `verify`
  now finds no problems. If another commit lands before the backup ends, that commit can't be restored,
  and `prune --keep-commits 2` removes the only good backup.

**2. After a restore that failed or was killed, `rescue` lists a commit that never existed in place of
the latest one.** No file has to be damaged.

```sh
docket court init
docket court add A $W 1 good
docket court move A 2027-12-25T03:00 basement
docket court add X $W 1 junk
docket court add Y $W 1 junk
at_rename signal=KILL:when=2 restore 1:3
docket court restore 1:1                        # restored 1:1 as commit 2:2
docket court add B $W 2 real                    # committed 2:3
docket court backup
mkdir copy; cp -R court/backups court/log copy
docket copy rescue
docket copy rescue 2:4
```

- Right: `1:4` and `2:3`, or at least a warning. With the manifest gone, that list is the only way to
  find the latest commit, and 2:3 is acknowledged and has a sound record and backup.
- Seen: `1:4` and `2:4`. The script for 2:4 has the junk X, A in the basement, and no B. Both commands
  exit with 0 and no warning, so following README.md brings back the scrambled calendar and loses the
  work since. README.md allows that `rescue` "may offer a commit that was never acknowledged", but not
  that it hides those that were. A full disk (exit 3) or a plain `kill` during the first restore does
  the same. A prune clears it.

**3. `rescue` prints a killed transaction as the acknowledged commit of the same name.**

```sh
docket court init
docket court add A $W 1 t
docket court mark keep
docket court add B $W 1 t
at_rename signal=KILL:when=1 cancel A
docket court backup
docket court add C $W 2 t                       # committed 1:3
docket court add D $W 2 t
docket court backup
docket court prune --keep-commits 1
docket court rescue 1:3
```

- Right: a refusal, as from `list --at 1:3`. The calendar at 1:3 was A, B and C, and rule 8 says that
  `rescue` gives exactly that or refuses.
- Seen: a script with only B, exit 0 and no warning. The same happens if log/1-00000003.segment is lost
  instead of pruned. README.md's limit on unacknowledged commits may be meant to cover this, but here
  the name is one that the administrator saw acknowledged.

**4. A large import takes minutes if it's sent in batches.** Give `apply` a million `add` lines, with a
`commit` after every 1,000.

- Right: seconds. The same lines take 1.2 s as one transaction, and leave a store of the same size.
- Seen: 114 s.

### For the owner to decide

I saw each of these. All but the last two are named in README.md or NOTES.md.
- If both copies of the manifest are put back one commit, that acknowledged commit is gone. `verify`
  finds no problems, and the next commit writes over its record.
- If they're put back to before a backup and a prune, the next prune removes the only backup, and exits
  with 0.
- If both come from a clone at the same commit, `list` prints the clone's calendar without a warning.
  `verify` does report it.
- After a killed commit and a backup, `rescue` refuses the next commit, even if that's the latest and
  has a backup of its own.
- If the newest backup is damaged, `--keep-backups 1` keeps it, warns, and removes the sound ones in
  between. Everything then depends on the oldest backup and the whole log.
- If an older segment is lost, new commits are acknowledged without a warning, though they can't be
  restored.
- A commit in a clone made by `cp -al` writes over an acknowledged record in the original's log.
- With `--segment-bytes 16777216`, `apply` made 31,490 one-line commits in 280 s, where I stopped it. With
  the default, it made all 50,000 in 119 s.

## 2027-01-07, at 21ffd44

The code hasn't changed since the review above, so its bugs stand. I tried these with the built program:
- A damaged checkpoint together with a damaged log, a manifest that's damaged during a prune, kills in a
  row, and two writers on a large calendar. Those gave the bugs below.
- Sixty days of commits with a backup and a prune each night, a restore during `apply`, and a full or
  read-only disk, whose errors I injected.
- A thousand timelines and restore points, a 50 MB title through `rescue` and `apply`, a killed
  transaction of a million changes left in the log, odd store paths, operands that look like options, and
  the order of syncs in a backup, a restore and a prune. All were fine.

I didn't try real power cuts, or several users.

### Bugs, worst first

The inputs each start in an empty folder, and use `W` and `at_rename` from above.

**5. A prune can remove every backup and the whole log, even what a named restore point needs.** It takes
a killed backup, and damage to one copy of the manifest during the prune, so it's rare.

```sh
docket court init
docket court add A $W 1 t
docket court mark keep
at_rename signal=KILL:when=3 backup             # killed between the two copies of the manifest
strace -f -o /dev/null -P court/backups/1-00000001.backup \
  -e inject=pread64:delay_exit=2000000:when=1 \
  docket court prune --keep-commits 1 &         # a prune that takes two seconds
sleep 1; echo scribble > court/manifest
wait                                            # pruned 3 files
docket court cancel A
docket court restore keep
```

- Right: `keep` can still be restored, or the prune refuses (rule 6). It can if the same damage comes
  before the prune starts. README.md says that either copy of the manifest is enough, and calls it proved
  that a prune keeps the newest intact backup of every retained commit.
- Seen: the prune exits with 0 and no warning, and leaves backups/ and log/ empty. `status` still lists
  `keep`, but the restore says "no intact backup is left in its ancestry", and `rescue 1:1` refuses too.

**6. A restore says that the latest calendar is lost when it isn't, and then erases the only copy.** It
takes damage to the two files that the previous restore wrote.

```sh
docket court init
docket court add A $W 1 t
docket court backup
docket court add JUNK $W 1 t
docket court restore 1:1                        # restored 1:1 as commit 2:2
docket court add B $W 1 t
docket court add C $W 1 t                       # committed 2:4
echo scribble > court/checkpoints/2-00000002.checkpoint
echo scribble > court/log/2-00000002.segment
docket court restore 2:4                        # refused, so README.md says to restore an earlier one
docket court restore 1:1
docket court restore 2:4
```

- Right: `restore 1:1` backs up 2:4 first, and the last command brings back A, B and C. NOTES.md says that
  it "works the calendar out from a backup and the manifest's latest changes". The backup of 1:1 is sound,
  the restore 2:2 changed no hearing, and both copies of the manifest have B and C. Without the JUNK and
  the first restore, the same damage is repaired in just that way.
- Seen: it warns that "its calendar is lost too", exits with 0, and writes over both copies of the
  manifest. B and C were acknowledged, and are now in no file.

**7. Two scripts that take under a second each take minutes if they run at the same time.**

```sh
docket court init
{ seq 1000000 | sed "s/.*/add H& $W 1 t/"; echo commit; } | docket court apply
for clerk in a b; do seq 200 | sed "s/.*/add $clerk& $W 1 t\ncommit/" > $clerk.txt; done
time { docket court apply a.txt & docket court apply b.txt; wait; }
```

- Right: seconds. One after the other, they take about 2 s in all.
- Seen: about two minutes. With 50,000 hearings and 2,000 commits in each script, it's 75 s against 8 s.

### For the owner to decide

I saw each of these. None is named in README.md or NOTES.md, except as said.
- **A nightly `prune --keep-backups` may never remove any log.** Each backup is thinned out before it's
  old enough to take over from the oldest, so the oldest stays for good, with all the log since. I ran 60
  days of 500 commits, a backup and `prune --keep-commits 3000 --keep-backups 2`. The backup of 1:0 and
  all 61 segments stayed, where a plain prune kept 6. Damage to the first day's segment then stopped
  `list --at` and `undo` of a recent, retained commit. It's what the ticket says, but hardly what it's
  for.
- **A restore doesn't stop the bad import that it's meant to take back.** If that `apply` is still
  running, its remaining transactions land on the restored calendar. Neither command warns.
- **A prune can't free space on a full disk.** It can't save the manifest, so it exits with 4 and removes
  nothing.
- On a read-only disk, `list` exits with 3, because it opens turnstile.lock for writing.
- Suppose that the checkpoint of 1:201 is lost, and the last byte of the segment that ends at 1:210. A
  restore calls the calendar lost and erases the manifest's latest changes, as in bug 6, though
  `rescue 1:201` gives the calendar that they apply to. It follows from trusting a segment whole or not at
  all, which is settled.
- After two commits in a row are killed between the copies of the manifest, manifest.spare alone isn't
  enough. If the other copy is then lost, the store refuses as out of date, and only `rescue` is left.
- README.md's advice on two bad commits that moved one hearing describes undoing the later one first. In
  the other order, it's the first undo that prints `nothing to undo`. The second commits with no `check`
  line, and leaves the hearing where the first bad commit put it. The same remedy works.
- A long `log` that's left open in a pager holds up a prune for as long as it stays open.
