#!/bin/sh
# Scrambles and restores a calendar of 200,000 hearings with the built program, $PROGRAM.
set -eu

docket() { "$PROGRAM" court "$@"; }

docket init
awk 'BEGIN {
  for (n = 0; n < 200000; n++) printf "add CV-%d 2027-03-%02dT09:30 %dB Ames\n", n, n % 28 + 1, n % 40
  print "commit"
  for (n = 0; n < 500; n++) printf "move CV-%d 2027-04-01T10:00\ncommit\n", n
}' > history
docket apply history > acknowledged &
writer=$!
docket backup
wait "$writer"
[ "$(tail -n 1 acknowledged)" = 'committed 1:501' ]
docket list > before
[ "$(wc -l < before)" -eq 200000 ]

awk 'BEGIN {
  for (n = 0; n < 200000; n++) printf "move CV-%d 1970-01-01T00:00 nowhere\n", n
  print "commit"
}' | docket apply
docket prune --keep-commits 2
docket restore 1:501
docket list | cmp - before
docket verify

# The same calendar comes out of a copy of the backups and the log.
mkdir copy
cp -R court/backups court/log copy
[ "$("$PROGRAM" copy rescue)" = "$(printf '1:502\n2:502')" ]
"$PROGRAM" copy rescue 2:502 > rescued
[ "$(ls -A copy)" = "$(printf 'backups\nlog')" ]
"$PROGRAM" new init
"$PROGRAM" new apply rescued
"$PROGRAM" new list | cmp - before

# Undoing an import that scrambled every hearing keeps the 1,200 commits that followed it.
awk 'BEGIN {
  for (n = 0; n < 200000; n++) printf "move CV-%d 1970-01-01T00:00 nowhere\n", n
  print "commit"
}' | docket apply
awk 'BEGIN { for (n = 0; n < 1200; n++) printf "move CV-%d 2027-05-01T10:00\ncommit\n", n }' > later
docket apply later > acknowledged
cp -R court twin
docket undo 2:503 --dry-run | "$PROGRAM" twin apply
docket undo 2:503 > undone
[ "$(grep -c '^check ' undone)" -eq 1200 ]
[ "$(tail -n 1 undone)" = 'committed 2:1704' ]

"$PROGRAM" new apply later > acknowledged
"$PROGRAM" new list > expected
docket list | cmp - expected
"$PROGRAM" twin list | cmp - expected

# Thinning out the backups leaves every commit in reach.
for day in 1 2 3 4; do
  docket move CV-0 "2027-06-0${day}T10:00"
  docket backup
done
docket list --at 2:1706 > expected
docket prune --keep-commits 3000 --keep-backups 1
[ "$(docket status | grep -c '^backup of ')" -eq 2 ]
[ "$(ls court/backups | wc -l)" -eq 2 ]
docket list --at 2:1706 | cmp - expected
docket verify
