import system { FakeDisk }
import server/scenarios { remove_file, run_command, set_disk_fault, start_command, write_file }
import ./driver { add_each, all_files, backed_up, contents_of, damage, deny, docket, during_backup }
import ./driver { listed, names_in, refusal, with_store }

// Adds the hearings, with a backup after each.
fn add_with_backups(ids: Str) {
  for id in ids.words() {
    add_each(id)
    _ = docket("backup")
  }
}

test "pruning keeps the latest commits and the named ones, and removes the rest" with scenarios {
  with_store(() => {
    add_each("a")
    _ = docket("mark monday")
    add_with_backups("b c")
    add_each("d e")
    expect docket("prune --keep-commits 2").lines() == [
      "removed log/1-00000002.segment",
      "removed log/1-00000003.segment",
      "removed backups/1-00000002.backup",
      "pruned 3 files",
    ]
    expect listed("list --at monday") == "a" and listed("list --at 1:4") == "a b c d"
    expect refusal("restore 1:2")
      == "commit 1:2 can't be restored: gap: the log after commit 1:1 has been pruned"

    _ = docket("unmark monday")
    _ = docket("prune --keep-commits 2")
    expect names_in("db/backups") == "1-00000003.backup"
    expect refusal("restore 1:1").ends_with("gap: no intact backup is left in its ancestry")
  })
}

test "a timeline keeps what it inherits from one that's no longer retained" with scenarios {
  with_store(() => {
    add_with_backups("a")
    add_each("b")
    add_with_backups("c")
    _ = docket("restore 1:2")
    _ = docket("prune --keep-commits 1 --keep-timelines 2")
    expect listed("list --at 1:3") == "a b c"

    _ = docket("prune --keep-commits 1 --keep-timelines 1")
    expect names_in("db/backups") == "1-00000001.backup"
    expect names_in("db/log") == "1-00000002.segment 2-00000003.segment"
    expect listed("list --at 2:3") == "a b"
  })
}

test "pruning doesn't rely on a damaged backup" with scenarios {
  with_store(() => {
    add_with_backups("a b")
    damage("db/backups/1-00000002.backup")
    expect run_command("db prune --keep-commits 1").stderr.contains("not relying on a backup")
    expect run_command("db list --at 1:2").stdout == docket("list")
  })
}

test "pruning removes a crash's leftovers, but not other people's files" with scenarios {
  with_store(() => {
    for name in ["1-00000001.segment", "notes.txt"] { write_file("db/log/{name}", "x") }
    expect docket("prune") == "removed log/1-00000001.segment\npruned 1 file\n"
  })
}

test "a plain prune retains exactly the last 1,000 commits" with scenarios {
  set_time_limit(120s)
  with_store(4000, () => {
    add_with_backups("a b c")
    _ = docket("apply", "move a 2027-03-01T09:30\ncommit\n".repeat(998))
    expect docket("status").starts_with("latest commit 1:1001\n")
    _ = docket("prune")
    expect listed("list --at 1:2") == "a b" and listed("list --at 1:1001") == "a b c"
    expect refusal("restore 1:1").ends_with("gap: no intact backup is left in its ancestry")
  })
}

test "a plain prune retains exactly the 3 newest timelines" with scenarios {
  with_store(() => {
    add_each("a")
    for id in "b c d".words() {
      _ = docket("restore 1:0")
      add_each(id)
    }

    expect docket("prune") == "removed log/1-00000001.segment\npruned 1 file\n"
    expect listed("list --at 2:2") == "b" and listed("list --at 3:2") == "c"
  })
}

fn keeping(commit: Str) -> Text {
  "docket: warning: keeping the backup of {commit}, since that commit can't be restored "
    + "from an earlier one\n"
}

test "a backup between the oldest and the newest is cleared out" with scenarios {
  with_store(262_144, () => {
    script = """
      add CV-101 2027-03-01T09:30 4B 'Ames v. Birch'
      add CR-207 2027-03-01T11:00 2A 'State v. Doe'
      commit
      move CV-101 2027-03-08T10:00 3A
      commit
      """
    expect docket("apply", script) == "committed 1:1\ncommitted 1:2\n"
    expect docket("backup") == "backed up commit 1:2\n"
    expect docket("cancel CR-207") == "committed 1:3\n"
    expect docket("backup") == "backed up commit 1:3\n"
    expect docket("prune --keep-backups 1") == "removed backups/1-00000002.backup\npruned 1 file\n"
    expect docket("status")
      == "latest commit 1:3\ntimeline 1: the original, up to 1:3\nbackup of 1:0\nbackup of 1:3\n"
    expect listed("list --at 1:2") == "CR-207 CV-101"
  })
}

test "the number of backups has to be a whole number, at least 1" with scenarios {
  with_store(() => {
    add_with_backups("a b")
    before = all_files()
    outcome = run_command("db prune --keep-backups {each("0", "-1", "1.5", "two", "''", "")}")
    expect outcome.exit_code == 2 and outcome.stdout == "" and all_files() == before
    expect docket("prune --help").contains("--keep-backups N")
    expect docket("prune --help").contains("the oldest of a recent commit")
  })
}

test "with no backups in between, --keep-backups makes no difference" with scenarios {
  with_store(() => {
    add_with_backups("a b")
    expect docket("prune --keep-backups {each(2, 3, Int.max_value())}") == "pruned 0 files\n"
  })
}

test "the oldest and the newest are among those that the other options keep" with scenarios {
  with_store(() => {
    add_with_backups("a b c d e f")
    expect docket("prune --keep-commits 5 --keep-timelines 1 --keep-backups 2").lines() == [
      "removed log/1-00000001.segment",
      "removed log/1-00000002.segment",
      "removed backups/1-00000000.backup",
      "removed backups/1-00000001.backup",
      "removed backups/1-00000003.backup",
      "removed backups/1-00000004.backup",
      "pruned 6 files",
    ]
    expect backed_up() == "1:2 1:5 1:6" and listed("list --at 1:4") == "a b c d"
  })
}

test "a backup stays if the log before it is pruned, now or earlier" with scenarios {
  with_store(() => {
    add_with_backups("a")
    _ = docket("mark monday")
    add_with_backups("b c")
    add_each("d")
    add_with_backups("e")

    // With 3, it's the oldest backup of a recent commit, which needs no excuse.
    (window, warning) = each((2, keeping("1:3")), (3, ""))
    if each(true, false) { _ = docket("prune --keep-commits {window}") }
    outcome = run_command("db prune --keep-commits {window} --keep-backups 1")
    expect outcome.exit_code == 0 and outcome.stderr == warning
    expect backed_up() == "1:1 1:3 1:5"
    expect listed("list --at monday") == "a" and listed("list --at 1:4") == "a b c d"
  })
}

test "a backup stays if it covers a hole in the log" with scenarios {
  with_store(() => {
    add_with_backups("a b c d")
    hole = "db/log/1-00000002.segment"
    match each(0..4) {
      0 => damage(hole)
      1 => remove_file(hole)
      2 => write_file(hole, contents_of("db/log/1-00000003.segment"))
      else => deny(hole)
    }

    outcome = run_command("db prune --keep-backups 1")
    expect outcome.exit_code == 0 and outcome.stderr == keeping("1:2")
    expect backed_up() == "1:0 1:2 1:4" and listed("list --at 1:3") == "a b c"
  })
}

test "a damaged backup stands in for no other, and goes if it's surplus itself" with scenarios {
  with_store(() => {
    add_with_backups("a b c d")
    (number, left) = each((0, "1:0 1:1 1:4"), (2, "1:0 1:4"), (4, "1:0 1:4"))
    damage("db/backups/1-0000000{number}.backup")
    expect run_command("db prune --keep-backups 1").exit_code == 0 and backed_up() == left
    expect listed("list --at 1:3") == "a b c"
    expect run_command("db list --at 1:4").stdout == docket("list")
  })
}

test "a damaged backup that nothing stands in for stays, so it can be repaired" with scenarios {
  with_store(() => {
    add_with_backups("a b")
    remove_file("db/log/1-00000001.segment")
    path = "db/backups/1-00000001.backup"
    sound = contents_of(path)
    damage(path)
    expect run_command("db prune --keep-backups 1").stdout == "pruned 0 files\n"
    write_file(path, sound)
    expect listed("list --at 1:1") == "a"
  })
}

test "a backup on another branch stands in for none" with scenarios {
  with_store(() => {
    add_each("a")
    add_with_backups("b")
    _ = docket("restore 1:1")
    add_with_backups("c d e")
    remove_file("db/backups/1-00000000.backup")
    expect run_command("db prune --keep-backups 1").stderr.ends_with(keeping("2:3"))
    expect backed_up() == "1:0 1:2 2:3 2:5" and listed("list --at 2:4") == "a c d"
  })
}

test "a segment isn't relied on if it knows a commit by another digest"
    with Fs, Disk, FileInfo, FileControl = FakeDisk.new() {
  store.create("db", 1)
  var writer = store.Writer.new("db")
  for _ in 0..3 { _ = writer.commit([], none) }
  held = held_files.hold("db")
  log = held.catalog.segments
  first = log[0].last_stamp()
  expect sound_segments(held, [first]) == log
  expect sound_segments(held, [Stamp { ..first, digest: first.digest ^ 1 }]) == [log[2]]
}

test "oldest and newest go by the order of status, not of the commits" with scenarios {
  with_store(each(1, 100_000), () => {
    add_each("a")
    _ = during_backup(() => add_with_backups("b c"))
    expect backed_up() == "1:0 1:2 1:3 1:1"
    expect docket("prune --keep-backups 1").ends_with("pruned 2 files\n")
    expect backed_up() == "1:0 1:1"
    add_each("d")
    expect listed("list --at 1:4") == "a b c d"
  })
}

test "commits go on while a prune reads the log, and the surplus still goes" with scenarios {
  with_store(100_000, () => {
    add_with_backups("a b")
    add_each("c")
    set_disk_fault(:stalled("db/log/1-00000001.segment"))
    pruning = start_command("db prune --keep-backups 1")
    expect pruning.wait_for_exit(1s) is none
    add_each("d")
    set_disk_fault(:ok)
    expect pruning.wait_for_exit(1m) == 0 and backed_up() == "1:0 1:2"
    expect listed("list --at 1:1") == "a" and listed("list --at 1:4") == "a b c d"
  })
}

test "a prune doesn't rely on a backup that the manifest loses meanwhile" with scenarios {
  with_store(262_144, () => {
    add_each("a")
    _ = docket("mark keep")
    driver.without_saving_spare(() => { _ = docket("backup") })
    set_disk_fault(:stalled("db/backups/1-00000001.backup"))
    pruning = start_command("db prune --keep-commits 1")
    expect pruning.wait_for_exit(1s) is none
    write_file("db/manifest", "scribble\n")
    before = all_files()
    set_disk_fault(:ok)

    expect pruning.wait_for_exit(1m) == 1 and pruning.stdout() == "" and all_files() == before
    expect pruning.stderr()
      == "docket: the manifest has lost the backup of 1:1 since this command first read it\n"
    _ = docket("cancel a")
    _ = docket("restore keep")
    expect listed() == "a"
  })
}

test "the oldest backup of a recent commit stays, until it can take over from the oldest"
    with scenarios {
  with_store(262_144, () => {
    script = """
      add CV-101 2027-03-01T09:30 4B 'Ames v. Birch'
      commit
      add CR-207 2027-03-01T11:00 2A 'State v. Doe'
      commit
      """
    expect docket("apply", script) == "committed 1:1\ncommitted 1:2\n"
    expect docket("backup") == "backed up commit 1:2\n"
    expect docket("move CV-101 2027-03-08T10:00") == "committed 1:3\n"
    expect docket("backup") == "backed up commit 1:3\n"
    expect docket("prune --keep-commits 3 --keep-backups 1") == "pruned 0 files\n"
    expect docket("cancel CR-207") == "committed 1:4\n"
    expect docket("prune --keep-commits 3 --keep-backups 1")
      == "removed log/1-00000001.segment\nremoved backups/1-00000000.backup\npruned 2 files\n"
  })
}

test "the oldest backup of a recent commit stays even if it's damaged, and the next one goes"
    with scenarios {
  with_store(() => {
    add_each("a b")
    add_with_backups("c d e")
    damage("db/backups/1-00000003.backup")
    outcome = run_command("db prune --keep-commits 4 --keep-backups 1")
    expect outcome.exit_code == 0 and backed_up() == "1:0 1:3 1:5"
    expect outcome.stderr.lines() is [only] and only.contains("not relying on a backup")
  })
}

test "a commit on a branch that was left isn't recent" with scenarios {
  with_store(() => {
    add_each("a b")
    add_with_backups("c")
    _ = docket("restore 1:2")
    add_with_backups("d e f")
    _ = docket("prune --keep-commits 5 --keep-backups 1")
    expect backed_up() == "1:0 2:4 2:6"
  })
}

test "nightly thinning frees the log" with scenarios {
  with_store(() => {
    for night in 1..=40 {
      add_with_backups("h{night}")
      _ = docket("prune --keep-commits 5 --keep-backups 2")
    }

    expect backed_up() == "1:36 1:39 1:40"
    expect names_in("db/log").words().count() == 4
    expect listed("list --at 1:36").words().count() == 36
  })
}
