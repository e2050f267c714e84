#!/bin/sh
# A clerk's day with the built program, $PROGRAM. It runs in an empty folder.
set -eu

docket() { "$PROGRAM" court "$@"; }

expect() {
  [ "$1" = "$2" ] || { echo "expected '$2', but got '$1'"; exit 1; }
}

docket init
expect "$(docket add CV-1 2027-03-01T09:30 4B 'Ames v. Birch')" 'committed 1:1'
expect "$(docket move CV-1 2027-03-02T10:00)" 'committed 1:2'
expect "$(docket list | cut -f 1,3)" "$(printf '2027-03-02T10:00\tCV-1')"
