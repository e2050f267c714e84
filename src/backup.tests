import bytes
import server/scenarios { write_file }
import ./driver { add_each, contents_of, docket, during_backup, listed, with_store }
import ./frame
import ./snapshot { Snapshot }

fn ids_in_backup(path: Str) -> List<Text> {
  contents = contents_of(path)
  payload = frame.unwrap(contents) else panic("a damaged backup")
  image = bytes.try_decode<Snapshot>(payload) else panic("not a backup")
  image.calendar.hearings.keys()
}

test "commits go on while a backup is stuck, and it holds just the commit that it names"
    with scenarios {
  with_store(100_000, () => {
    add_each("a b")
    printed = during_backup(() => {
      add_each("c")
      expect docket("cancel a") == "committed 1:4\n"
    })

    expect printed == "backed up commit 1:2\n"
    expect ids_in_backup("db/backups/1-00000002.backup") == ["a", "b"]
    expect listed() == "b c"
  })
}

test "the commit after a backup starts a segment" with scenarios {
  with_store(100_000, () => {
    add_each("a")
    _ = docket("backup")
    add_each("b c")
    expect driver.names_in("db/log") == "1-00000001.segment 1-00000002.segment"
    expect driver.names_in("db/backups") == "1-00000000.backup 1-00000001.backup"
  })
}

test "a backup of a killed commit doesn't take the place of the next one of that name"
    with scenarios {
  with_store(262_144, () => {
    add_each("a")
    driver.without_saving_spare(() => add_each("ghost"))
    (outcome, reply) = driver.interrupt("backup", each(0..60), () => {
      write_file("db/manifest", "scribble\n")
      docket(driver.addition("b"))
    }) else return

    // If the backup had its turn first, it has put the killed commit in both copies.
    if reply == "committed 1:3\n" { return }
    expect reply == "committed 1:2\n" and listed("list --at 1:2") == "a b"
    lost = "docket: the manifest has lost commit 1:2 since this command first read it\n"
    expect outcome.exit_code == 0 or (outcome.exit_code == 1 and outcome.stderr == lost)
    expect docket("verify") == "no problems found\n"
    expect docket("rescue 1:2").contains("add b ")
    _ = docket("restore 1:2")
    expect listed() == "a b"
  })
}
