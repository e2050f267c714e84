import server/scenarios { remove_file, run_command }
import ./driver { add_each, all_files, damage, docket, listed, with_store }

test "the loss of any one file is reported, and the calendar survives it" with scenarios {
  with_store(() => {
    add_each("a b")
    _ = docket("restore 1:1")
    _ = docket("backup")
    add_each("c")
    expect docket("verify") == "no problems found\n"

    paths = all_files().keys().filter(path => path.contains("db/") and not path.ends_with(".lock"))
    expect paths.size == 9
    path = paths.sorted()[each(0..9)]
    if each(true, false) { damage(path) } else { remove_file(path) }
    outcome = run_command("db verify")
    expect outcome.exit_code == 1 and outcome.stdout.contains(path.trim_prefix("db/"))

    if path.ends_with(".checkpoint") { _ = docket("restore 2:3") }
    expect listed() == "a c"
  })
}

test "it names the restore points that damage has put out of reach" with scenarios {
  with_store(() => {
    add_each("a")
    _ = docket("mark monday")
    add_each("b")
    _ = docket("backup")
    remove_file("db/log/1-00000001.segment")
    expect run_command("db verify").stdout.lines() == [
      "gap: log/1-00000001.segment is missing",
      "restore point monday: commit 1:1 can't be restored: gap: log/1-00000001.segment is missing",
    ]
  })
}
