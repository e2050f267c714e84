# Reviews

## 2027-01-07, at 73bad45

I tried these with the built program:
- 600 random histories of 45 steps against a separate model, with kills and disk errors at system
  calls, and damaged files in half of them. After each step I compared the calendar at every commit.
  One history failed, which is bug 3.
- Three writers racing backups, restores, undos, `verify` and `prune --keep-backups 1`, for 6,600
  commits. Nothing was lost or half done.
- Odd text, dates and counts, scripts from pipes and links, a closed or full output, stray files, and a
  store that's reached through a link or replaced during `apply`. All were fine.
- A million hearings, 50,000 commits, and the gaps that README.md and NOTES.md name.

### Bugs, worst first

The inputs each start in an empty folder, and use these:

```sh
W=2027-03-01T09:30
at_rename() { how=$1; shift; strace -f -o /dev/null -e inject=renameat:$how docket court "$@"; }
```

**1. A backup can be listed for a commit that it doesn't hold, and a restore then drops an acknowledged
commit without a warning.** It takes a kill, and damage to one copy of the manifest during a backup.

```sh
docket court init
docket court add A $W 1 t
at_rename signal=KILL:when=2 add GHOST $W 1 t   # killed between the two copies of the manifest
at_rename delay_enter=2000000:when=1 backup &   # a backup that takes two seconds
sleep 1; echo scribble > court/manifest
docket court add B $W 1 t                       # committed 1:2
wait                                            # backed up commit 1:2
docket court verify                             # … To rebuild the calendar, restore 1:2
docket court restore 1:2
docket court list
```

- Right: A and B, or a refusal. That's the 1:2 that was acknowledged, and that `log` shows (rules 1, 3
  and 4). README.md says that either copy of the manifest is enough.
- Seen: the restore exits with 0, and the calendar has A and GHOST. So does `list --at 1:2`, and `verify`
  now finds no problems. If another commit lands before the backup ends, that commit can't be restored,
  and `prune --keep-commits 2` removes the only good backup.

**2. After a restore that failed or was killed, `rescue` lists a commit that never existed in place of
the latest one.** No file has to be damaged.

```sh
docket court init
docket court add A $W 1 good
docket court move A 2027-12-25T03:00 basement
docket court add X $W 1 junk
docket court add Y $W 1 junk
at_rename signal=KILL:when=2 restore 1:3
docket court restore 1:1                        # restored 1:1 as commit 2:2
docket court add B $W 2 real                    # committed 2:3
docket court backup
mkdir copy; cp -R court/backups court/log copy
docket copy rescue
docket copy rescue 2:4
```

- Right: `1:4` and `2:3`, or at least a warning. With the manifest gone, that list is the only way to
  find the latest commit, and 2:3 is acknowledged and has a sound record and backup.
- Seen: `1:4` and `2:4`. The script for 2:4 has the junk X, A in the basement, and no B. Both commands
  exit with 0 and no warning, so following README.md brings back the scrambled calendar and loses the
  work since. README.md allows that `rescue` "may offer a commit that was never acknowledged", but not
  that it hides those that were. A full disk (exit 3) or a plain `kill` during the first restore does
  the same. A prune clears it.

**3. `rescue` prints a killed transaction as the acknowledged commit of the same name.**

```sh
docket court init
docket court add A $W 1 t
docket court mark keep
docket court add B $W 1 t
at_rename signal=KILL:when=1 cancel A
docket court backup
docket court add C $W 2 t                       # committed 1:3
docket court add D $W 2 t
docket court backup
docket court prune --keep-commits 1
docket court rescue 1:3
```

- Right: a refusal, as from `list --at 1:3`. The calendar at 1:3 was A, B and C, and rule 8 says that
  `rescue` gives exactly that or refuses.
- Seen: a script with only B, exit 0 and no warning. The same happens if log/1-00000003.segment is lost
  instead of pruned. README.md's limit on unacknowledged commits may be meant to cover this, but here
  the name is one that the administrator saw acknowledged.

**4. A large import takes minutes if it's sent in batches.** Give `apply` a million `add` lines, with a
`commit` after every 1,000.

- Right: seconds. The same lines take 1.2 s as one transaction, and leave a store of the same size.
- Seen: 114 s.

### For the owner to decide

I saw each of these. All but the last two are named in README.md or NOTES.md.
- If both copies of the manifest are put back one commit, that acknowledged commit is gone. `verify`
  finds no problems, and the next commit writes over its record.
- If they're put back to before a backup and a prune, the next prune removes the only backup, and exits
  with 0.
- If both come from a clone at the same commit, `list` prints the clone's calendar without a warning.
  `verify` does report it.
- After a killed commit and a backup, `rescue` refuses the next commit, even if that's the latest and
  has a backup of its own.
- If the newest backup is damaged, `--keep-backups 1` keeps it, warns, and removes the sound ones in
  between. Everything then depends on the oldest backup and the whole log.
- If an older segment is lost, new commits are acknowledged without a warning, though they can't be
  restored.
- A commit in a clone made by `cp -al` writes over an acknowledged record in the original's log.
- With `--segment-bytes 16777216`, `apply` made 31,490 one-line commits in 280 s, where I stopped it. With
  the default, it made all 50,000 in 119 s.
