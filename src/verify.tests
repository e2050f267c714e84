import system { FakeDisk }
import server/scenarios { remove_file, run_command, write_file }
import ./calendar
import ./driver { add_each, all_files, contents_of, damage, docket, listed, with_store }

test "the loss of any one file is reported, and the calendar survives it" with scenarios {
  with_store(() => {
    add_each("a b")
    _ = docket("restore 1:1")
    _ = docket("backup")
    add_each("c")
    expect docket("verify") == "no problems found\n"

    paths = all_files().keys().filter(path => path.contains("db/") and not path.ends_with(".lock"))
    expect paths.size == 9
    path = paths.sorted()[each(0..9)]
    if each(true, false) { damage(path) } else { remove_file(path) }
    outcome = run_command("db verify")
    expect outcome.exit_code == 1 and outcome.stdout.contains(path.trim_prefix("db/"))

    if path.ends_with(".checkpoint") { _ = docket("restore 2:3") }
    expect listed() == "a c"
  })
}

test "verify reports a spare manifest that's out of date" with scenarios {
  with_store(() => {
    add_each("a")
    stale = contents_of("db/manifest")
    add_each("b c")
    write_file("db/manifest.spare", stale)
    outcome = run_command("db verify")
    expect outcome.exit_code == 1
    expect outcome.stdout
      == "manifest.spare is out of date. The next commit or backup rewrites it\n"
    expect listed() == "a b c"
  })
}

test "verify names the restore points that damage has put out of reach" with scenarios {
  with_store(() => {
    add_each("a")
    _ = docket("mark monday")
    add_each("b")
    _ = docket("backup")
    remove_file("db/log/1-00000001.segment")
    expect run_command("db verify").stdout.lines() == [
      "gap: log/1-00000001.segment is missing",
      "restore point monday: commit 1:1 can't be restored: gap: log/1-00000001.segment is missing",
    ]
  })
}

test "verify finds a current calendar that differs from the log"
    with Fs, Disk, FileInfo, FileControl = FakeDisk.new() {
  store.create("db", 1)
  slot = calendar.Slot.read("2027-03-01T09:30") else panic("not a slot")
  var writer = store.Writer.new("db")
  _ = writer.commit([:add("a", calendar.Hearing { slot, room: "4B", title: "Doe" })], none)
  without_changes = manifest.Manifest { ..manifest.load_between_turns("db"), recent: [] }
  manifest.create("db", () => without_changes)
  expect problems("db")
    == ["damaged: the calendar differs from its log. To rebuild the calendar, restore 1:1"]
}
