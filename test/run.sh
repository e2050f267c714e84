#!/bin/sh
# A clerk's day with the built program, $PROGRAM. It runs in an empty folder.
set -eu

docket() { "$PROGRAM" court "$@"; }

expect() {
  [ "$1" = "$2" ] || { echo "expected '$2', but got '$1'"; exit 1; }
}

docket init
expect "$(docket add CV-1 2027-03-01T09:30 4B 'Ames v. Birch')" 'committed 1:1'
expect "$(docket move CV-1 2027-03-02T10:00)" 'committed 1:2'
expect "$(docket list | cut -f 1,3)" "$(printf '2027-03-02T10:00\tCV-1')"

printf 'cancel CV-1\ncommit "bad import"\n' | docket apply
expect "$(docket log | cut -f 1,4 | tail -n 1)" "$(printf '1:3\tbad import')"
expect "$(docket restore 1:2)" 'restored 1:2 as commit 2:3, leaving timeline 1 at 1:3'
expect "$(docket list | cut -f 3)" CV-1

rm court/log/1-00000001.segment
code=0
docket restore 1:3 2> why || code=$?
expect "$code $(cat why)" \
  "1 docket: commit 1:3 can't be restored: gap: log/1-00000001.segment is missing"
expect "$(docket list | cut -f 3)" CV-1
