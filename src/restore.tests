import system { FakeDisk }
import server/scenarios { remove_file, run_command, set_disk_fault, start_command, write_file }
import ./driver { add_each, contents_of, damage, docket, listed, refusal, with_store }

test "a restore starts a timeline, which can be restored in turn, as can the one it left"
    with scenarios {
  with_store(each(1, 100_000), () => {
    add_each("a b c")
    expect docket("restore 1:1") == "restored 1:1 as commit 2:2, leaving timeline 1 at 1:3\n"
    add_each("d e")
    expect listed() == "a d e"
    expect docket("restore 2:3") == "restored 2:3 as commit 3:4, leaving timeline 2 at 2:4\n"
    expect listed() == "a d"
    _ = docket("restore 1:3")
    expect listed() == "a b c"
    _ = docket("restore 3:4")
    expect listed() == "a d"
    _ = docket("restore 1:0")
    expect listed() == ""
  })
}

test "a newer backup on another branch is never used" with scenarios {
  with_store(() => {
    add_each("a b")
    _ = docket("backup")
    _ = docket("restore 1:1")
    add_each("c d")
    damage("db/log/1-00000002.segment")
    _ = docket("restore 2:3")
    expect listed() == "a c"
  })
}

// Timeline 1 has a, b and c. Timeline 2 forks from 1:1, and has a, d and e.
fn with_two_timelines(scene: fn()) {
  with_store(() => {
    add_each("a b c")
    _ = docket("restore 1:1")
    add_each("d e")
    scene()
    expect listed() == "a d e"
  })
}

test "a gap is refused" with scenarios {
  with_two_timelines(() => {
    remove_file("db/log/1-00000001.segment")
    expect refusal("restore 2:3")
      == "commit 2:3 can't be restored: gap: log/1-00000001.segment is missing"
  })
}

test "a damaged segment is refused" with scenarios {
  with_two_timelines(() => {
    damage("db/log/2-00000004.segment")
    expect refusal("restore 2:4")
      == "commit 2:4 can't be restored: damaged: log/2-00000004.segment fails its checksum at commit 2:4"
  })
}

test "records from another timeline are refused" with scenarios {
  with_two_timelines(() => {
    write_file("db/log/2-00000003.segment", contents_of("db/log/1-00000003.segment"))
    expect refusal("restore 2:4")
      == "commit 2:4 can't be restored: wrong branch: log/2-00000003.segment has commit 1:3 where 2:3 belongs"
  })
}

test "records from another store are refused, even with the same commit and change" with scenarios {
  with_two_timelines(() => {
    for command in ["init", driver.addition("a")] {
      expect run_command("twin {command}").exit_code == 0
    }

    write_file("db/log/1-00000001.segment", contents_of("twin/log/1-00000001.segment"))
    expect refusal("restore 1:1")
      .ends_with("wrong branch: log/1-00000001.segment comes from another store's history")
  })
}

test "restoring the latest commit repairs a damaged calendar" with scenarios {
  with_two_timelines(() => {
    damage("db/checkpoints/2-00000002.checkpoint")
    expect refusal("list").ends_with("fails its checksum. To rebuild the calendar, restore 2:4")
    _ = docket("restore 2:4")
  })
}

test "a named commit is restored after a bad import, though the log and checkpoint are damaged"
    with scenarios {
  with_store(() => {
    script = """
      add CV-101 2027-03-01T09:30 4B 'Ames v. Birch'
      add CR-207 2027-03-01T11:00 2A 'State v. Doe'
      commit
      move CV-101 2027-03-08T10:00 3A
      commit 'bulk import'
      cancel CR-207
      move CV-101 2027-02-30T10:00
      commit
      """
    imported = run_command("db apply", input: script)
    expect imported.exit_code == 1 and imported.stdout == "committed 1:1\ncommitted 1:2\n"
    expect imported.stderr.contains("line 7")
    expect docket("mark before-import 1:1") == "marked 1:1 as before-import\n"

    for name in ["log/1-00000002.segment", "checkpoints/1-00000000.checkpoint"] {
      write_file("db/{name}", "scribble scribble scribble scribble\n")
    }

    expect refusal("restore 1:2").contains("damaged")
    restored = run_command("db restore before-import")
    expect restored.stdout == "restored 1:1 as commit 2:2, leaving timeline 1 at 1:2\n"
    expect restored.exit_code == 0 and restored.stderr.contains("Backed up commit 1:2")
    expect docket("list --at 1:2")
      == "2027-03-01T11:00\t2A\tCR-207\tState v. Doe\n2027-03-08T10:00\t3A\tCV-101\tAmes v. Birch\n"

    verified = run_command("db verify")
    expect verified.stdout == "damaged: log/1-00000002.segment fails its checksum at commit 1:2\n"
    expect verified.exit_code == 1 and verified.stderr.contains("problem")
    expect docket("unmark before-import") == "unmarked before-import\n"
  })
}

test "commits and readers go on while a restore is rebuilding" with scenarios {
  with_store(() => {
    add_each("a b")
    set_disk_fault(:stalled("db/backups/1-00000000.backup"))
    restoring = start_command("db restore 1:1")
    expect restoring.wait_for_exit(1s) is none

    add_each("c")
    expect docket("log").lines().size == 3
    set_disk_fault(:ok)
    expect restoring.wait_for_exit(1s) == 0 and restoring.stdout().ends_with("at 1:3\n")
    expect listed() == "a" and listed("list --at 1:3") == "a b c"
  })
}

test "giving one commit up for lost doesn't let a restore leave another"
    with Fs, Disk, FileInfo, FileControl = FakeDisk.new() {
  store.create("db", 1)
  var writer = store.Writer.new("db")
  head = writer.commit([], none)
  turn = manifest.take_turn("db")
  expect can_leave(turn, :lost(head)) and not can_leave(turn, :lost(history.origin))
}
