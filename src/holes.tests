// Restoring a store whose current calendar is the only copy of its latest commit.
import server/scenarios { check_concurrent, power_loss, remove_file, run_command }
import server/scenarios { set_disk_fault, start_command, write_file }
import ./driver { add_each, allow_all, contents_of, damage, deny, docket, during_next_sync, listed }
import ./driver { names_in, refusal, with_store }
import ./store

const hole = "db/log/1-00000002.segment"

// The store has a, a backup, b and c, with a segment for each commit.
fn with_history(scene: fn()) {
  with_store(() => {
    add_each("a")
    _ = docket("backup")
    add_each("b c")
    scene()
  })
}

fn with_hole(scene: fn()) {
  with_history(() => {
    remove_file(hole)
    scene()
  })
}

test "a restore backs up the calendar that it leaves, if the log has a hole" with scenarios {
  with_hole(() => {
    outcome = run_command("db restore 1:1")
    expect outcome.exit_code == 0
    expect outcome.stdout == "restored 1:1 as commit 2:2, leaving timeline 1 at 1:3\n"
    expect outcome.stderr
      == "docket: warning: commit 1:3 can't be restored: gap: "
        + "log/1-00000002.segment is missing. Backed up commit 1:3 before leaving it\n"
    expect listed() == "a"

    _ = docket("prune")
    _ = docket("restore 1:3")
    expect listed() == "a b c"
  })
}

test "a restore backs up the calendar that it leaves, whatever made the hole" with scenarios {
  with_history(() => {
    match each(0..5) {
      0 => damage(hole)
      1 => write_file(hole, contents_of("db/log/1-00000003.segment"))
      2 => remove_file("db/log/1-00000003.segment")
      3 => deny(hole)
      else => {
        // The log that this backup made needless is gone, and then the backup is damaged.
        _ = docket("mark monday 1:1")
        _ = docket("backup")
        _ = docket("prune --keep-commits 1")
        damage("db/backups/1-00000003.backup")
      }
    }

    outcome = run_command("db restore 1:1")
    expect outcome.exit_code == 0 and outcome.stderr.contains("Backed up commit 1:3")
    expect listed() == "a" and listed("list --at 1:3") == "a b c"
  })
}

test "a restore to another branch backs up the calendar that a hole has cut off" with scenarios {
  with_history(() => {
    _ = docket("restore 1:1")
    add_each("d")
    remove_file("db/log/2-00000002.segment")
    expect run_command("db restore 1:3").stderr.contains("Backed up commit 2:3")
    expect listed() == "a b c" and listed("list --at 2:3") == "a d"
  })
}

test "no backup is taken if a later one covers the hole, or the restore is refused" with scenarios {
  with_hole(() => {
    expect refusal("restore 1:2").ends_with("is missing")
    _ = docket("backup")
    add_each("d")
    _ = docket("restore 1:1")
    expect names_in("db/backups") == "1-00000000.backup 1-00000001.backup 1-00000003.backup"
    expect listed("list --at 1:4") == "a b c d"
  })
}

test "a restore salvages the calendar if the manifest's changes span the hole" with scenarios {
  with_hole(() => {
    damage("db/checkpoints/1-00000000.checkpoint")
    outcome = run_command("db restore 1:1")
    expect outcome.exit_code == 0 and outcome.stderr.contains("Backed up commit 1:3")
    expect listed() == "a" and listed("list --at 1:3") == "a b c"
  })
}

test "a restore salvages the calendar if the last restore's checkpoint and record are damaged"
    with scenarios {
  with_store(262_144, () => {
    add_each("a")
    _ = docket("backup")
    add_each("junk")
    expect docket("restore 1:1").starts_with("restored 1:1 as commit 2:2")
    add_each("b c")
    for name in ["checkpoints/2-00000002.checkpoint", "log/2-00000002.segment"] {
      write_file("db/{name}", "scribble\n")
    }

    expect refusal("restore 2:4").starts_with("commit 2:4 can't be restored: damaged")
    outcome = run_command("db restore 1:1")
    expect outcome.stderr
      == "docket: warning: commit 2:4 can't be restored: damaged: log/2-00000002.segment fails its "
        + "checksum at commit 2:2. Backed up commit 2:4 before leaving it\n"
    expect outcome.exit_code == 0 and listed() == "a"
    _ = docket("restore 2:4")
    expect listed() == "a b c"
  })
}

test "a calendar that's lost already doesn't stop a restore, which says so" with scenarios {
  with_hole(() => {
    // This many changes go into a checkpoint, and leave none in the manifest.
    _ = docket("apply", "move a 2027-03-01T09:30\n".repeat(store.max_recent_changes) + "commit")
    damage("db/checkpoints/1-00000004.checkpoint")
    outcome = run_command("db restore 1:1")
    expect outcome.exit_code == 0 and outcome.stderr.contains("its calendar is lost too")
    expect listed() == "a"
  })
}

test "a backup that the disk won't read isn't taken for a lost calendar" with scenarios {
  with_hole(() => {
    _ = docket("apply", "move a 2027-03-01T09:30\n".repeat(store.max_recent_changes) + "commit")
    _ = docket("backup")
    damage("db/checkpoints/1-00000004.checkpoint")
    deny("db/backups/1-00000004.backup")
    before = driver.all_files()
    expect run_command("db restore 1:1").exit_code == 3 and driver.all_files() == before
  })
}

test "a restore stops if the disk won't let it back up the calendar that it leaves" with scenarios {
  with_hole(() => {
    path = each("db/checkpoints/1-00000000.checkpoint", "db/backups/1-00000003.backup")
    deny(path)
    expect run_command("db restore 1:1").exit_code == 3
    allow_all()
    expect listed() == "a b c"
  })
}

test "no fault during a restore past a hole loses the calendar that it leaves" with scenarios {
  set_time_limit(120s)
  with_hole(() => {
    outcome = simulate(() => run_command("db restore 1:1"))
    power_loss()
    if outcome.stdout != "" or listed() != "a b c" {
      expect listed() == "a" and listed("list --at 1:3") == "a b c"
    }
  })
}

test "commits go on during a restore's backup, and are kept even if their log is lost"
    with scenarios {
  with_hole(() => {
    // The restore has read its backups by the time that it opens the checkpoint.
    set_disk_fault(:stalled("db/checkpoints"))
    restoring = start_command("db restore 1:1")
    expect restoring.wait_for_exit(1s) is none
    printed = during_next_sync(restoring, () => {
      add_each("d")
      if each(false, true) { remove_file("db/log/1-00000004.segment") }
    })

    expect printed.ends_with("at 1:4\n")
    expect listed() == "a" and listed("list --at 1:4") == "a b c d"
  })
}

test "two restores at once, past a hole, keep what each of them leaves" with scenarios {
  set_time_limit(120s)
  with_hole(() => {
    reads: List<Text> = ["db status", "db list", "db list --at 1:3"]
    check_concurrent("db restore 1:1", "db restore 1:0", reads: reads)
  })
}
