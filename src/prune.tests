import server/scenarios { run_command, write_file }
import ./driver { add_each, damage, docket, listed, names_in, refusal, with_store }

// Adds the hearings, with a backup after each.
fn add_with_backups(ids: Str) {
  for id in ids.words() {
    add_each(id)
    _ = docket("backup")
  }
}

test "pruning keeps the latest commits and the named ones, and removes the rest" with scenarios {
  with_store(() => {
    add_each("a")
    _ = docket("mark monday")
    add_with_backups("b c")
    add_each("d e")
    expect docket("prune --keep-commits 2").lines() == [
      "removed log/1-00000002.segment",
      "removed log/1-00000003.segment",
      "removed backups/1-00000002.backup",
      "pruned 3 files",
    ]
    expect listed("list --at monday") == "a" and listed("list --at 1:4") == "a b c d"
    expect refusal("restore 1:2")
      == "commit 1:2 can't be restored: gap: the log after commit 1:1 has been pruned"

    _ = docket("unmark monday")
    _ = docket("prune --keep-commits 2")
    expect names_in("db/backups") == "1-00000003.backup"
    expect refusal("restore 1:1").ends_with("gap: no intact backup is left in its ancestry")
  })
}

test "a timeline keeps what it inherits from one that's no longer retained" with scenarios {
  with_store(() => {
    add_with_backups("a")
    add_each("b")
    add_with_backups("c")
    _ = docket("restore 1:2")
    _ = docket("prune --keep-commits 1 --keep-timelines 2")
    expect listed("list --at 1:3") == "a b c"

    _ = docket("prune --keep-commits 1 --keep-timelines 1")
    expect names_in("db/backups") == "1-00000001.backup"
    expect names_in("db/log") == "1-00000002.segment 2-00000003.segment"
    expect listed("list --at 2:3") == "a b"
  })
}

test "pruning doesn't rely on a damaged backup" with scenarios {
  with_store(() => {
    add_with_backups("a b")
    damage("db/backups/1-00000002.backup")
    expect run_command("db prune --keep-commits 1").stderr.contains("not relying on a backup")
    expect run_command("db list --at 1:2").stdout == docket("list")
  })
}

test "pruning removes a crash's leftovers, but not other people's files" with scenarios {
  with_store(() => {
    for name in ["1-00000001.segment", "notes.txt"] { write_file("db/log/{name}", "x") }
    expect docket("prune") == "removed log/1-00000001.segment\npruned 1 file\n"
  })
}

test "a plain prune retains exactly the last 1,000 commits" with scenarios {
  set_time_limit(120s)
  with_store(4000, () => {
    add_with_backups("a b c")
    _ = docket("apply", "move a 2027-03-01T09:30\ncommit\n".repeat(998))
    expect docket("status").starts_with("latest commit 1:1001\n")
    _ = docket("prune")
    expect listed("list --at 1:2") == "a b" and listed("list --at 1:1001") == "a b c"
    expect refusal("restore 1:1").ends_with("gap: no intact backup is left in its ancestry")
  })
}

test "a plain prune retains exactly the 3 newest timelines" with scenarios {
  with_store(() => {
    add_each("a")
    for id in "b c d".words() {
      _ = docket("restore 1:0")
      add_each(id)
    }

    expect docket("prune") == "removed log/1-00000001.segment\npruned 1 file\n"
    expect listed("list --at 2:2") == "b" and listed("list --at 3:2") == "c"
  })
}
