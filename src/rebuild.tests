import server/scenarios { remove_file, run_command, write_file }
import ./driver { add_each, contents_of, damage, deny, docket, listed, refusal, with_store }

test "the calendar can be listed as it stood at any commit" with scenarios {
  with_store(each(1, 200, 100_000), () => {
    add_each("a b")
    _ = docket("backup")
    add_each("c")
    _ = docket("cancel a")
    for number, ids in ["", "a", "a b", "a b c", "b c"] {
      expect listed("list --at 1:{number}") == ids
    }

    expect refusal("list --at 1:5") == "there's no commit 1:5"
    expect refusal("list --at 2:1") == "there's no commit 2:1"
  })
}

test "only the newest backup before the target and the segments between are read" with scenarios {
  with_store(() => {
    add_each("a b")
    _ = docket("backup")
    add_each("c d")
    _ = docket("backup")
    for name in ["1-00000000", "1-00000004"] { damage("db/backups/{name}.backup") }
    for number in [1, 2, 4] { remove_file("db/log/1-0000000{number}.segment") }
    expect listed("list --at 1:3") == "a b c"
  })
}

test "an older backup stands in for a damaged one, if there is one" with scenarios {
  with_store(() => {
    add_each("a b")
    _ = docket("backup")
    damage("db/backups/1-00000002.backup")
    outcome = run_command("db list --at 1:2")
    expect outcome.exit_code == 0 and outcome.stdout == docket("list")
    expect outcome.stderr.contains("damaged: backups/1-00000002.backup fails its checksum")

    remove_file("db/backups/1-00000000.backup")
    expect refusal("list --at 1:2").ends_with("gap: no intact backup is left in its ancestry")
  })
}

test "a log that was pruned in the middle is a gap" with scenarios {
  with_store(() => {
    add_each("a")
    _ = docket("mark monday")
    add_each("b")
    _ = docket("backup")
    add_each("c")
    _ = docket("prune --keep-commits 1")
    remove_file("db/backups/1-00000002.backup")
    expect refusal("restore 1:3").ends_with("gap: the log after commit 1:1 has been pruned")
  })
}

test "a backup that the disk won't read is passed over, and pruning doesn't rely on it"
    with scenarios {
  with_store(() => {
    add_each("a b")
    _ = docket("backup")
    deny("db/backups/1-00000002.backup")
    expect run_command("db prune --keep-commits 1").stdout == "pruned 0 files\n"
    outcome = run_command("db list --at 1:2")
    expect outcome.stdout == docket("list") and outcome.stderr.contains("passed over a backup")
  })
}

test "even an empty backup is refused if it's another store's" with scenarios {
  with_store(() => {
    expect run_command("twin init").exit_code == 0
    write_file("db/backups/1-00000000.backup", contents_of("twin/backups/1-00000000.backup"))
    expect refusal("restore 1:0").contains("comes from another store's history")
  })
}
