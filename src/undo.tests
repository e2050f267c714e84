import system { FakeDisk }
import server/scenarios { remove_file, run_command, start_command, write_file }
import ./driver { add_each, all_files, contents_of, damage, docket, listed, refusal, with_store }

// Commits 1:2 and 1:3 are a bad import.
const trial = """
  add CV-101 2027-03-01T09:30 4B 'Ames v. Birch'
  add CR-207 2027-03-01T11:00 2A 'State v. Doe'
  add CV-102 2027-03-02T09:30 4B 'Cole v. Dunn'
  add CV-99 2027-03-02T11:00 4B 'Eads v. Ford'
  add FM-9 2027-03-03T14:00 1C 'In re Gray'
  commit
  move CV-101 2027-12-25T03:00 basement
  move CV-99 2027-12-25T03:00
  cancel CR-207
  cancel CV-102
  add XX-1 2027-12-25T03:00 basement Test
  add XX-2 2027-12-25T03:00 basement Test
  commit 'bulk import'
  cancel FM-9
  add FM-9 2027-03-03T14:00 1C 'IN RE GRAY'
  commit 'bulk import'
  move CV-101 2027-03-08T10:00
  add CV-102 2027-03-09T09:30 3A 'Cole v. Dunn'
  add CV-300 2027-03-10T09:30 2A 'Hale v. Irwin'
  commit
  move XX-2 2027-03-11T09:30 2A
  move CV-101 2027-03-08T10:30
  commit
  """

test "a dry run prints a script, and changes no file" with scenarios {
  with_store(262_144, () => {
    _ = docket("apply", trial)
    before = all_files()
    expect docket("undo 1:2..1:3 --dry-run").lines() == [
      "# check CV-101: changed again in 1:5",
      "# check CV-102: changed again in 1:4",
      "# check XX-2: changed again in 1:5",
      "add CR-207 2027-03-01T11:00 2A 'State v. Doe'",
      "move CV-101 2027-03-08T10:30 4B",
      "move CV-99 2027-03-02T11:00",
      "cancel FM-9",
      "add FM-9 2027-03-03T14:00 1C 'In re Gray'",
      "cancel XX-1",
      "commit 'undo 1:2..1:3'",
    ]
    expect docket("undo 1:3 --dry-run --note \"clerk's\"").ends_with("\ncommit 'clerk'\\''s'\n")
    expect all_files() == before
  })
}

test "a bad import is undone after a restore, and the work since is kept" with scenarios {
  with_store(262_144, () => {
    _ = docket("apply", trial)
    expect docket("restore 1:4") == "restored 1:4 as commit 2:5, leaving timeline 1 at 1:5\n"
    expect refusal("undo 1:2 1:5") == "commit 1:5 isn't in the ancestry of the latest commit, 2:5"
    expect docket("undo 1:3 1:2").lines() == [
      "check CV-101: changed again in 1:4",
      "check CV-102: changed again in 1:4",
      "committed 2:6",
    ]
    expect docket("list").lines() == [
      "2027-03-01T11:00\t2A\tCR-207\tState v. Doe",
      "2027-03-02T11:00\t4B\tCV-99\tEads v. Ford",
      "2027-03-03T14:00\t1C\tFM-9\tIn re Gray",
      "2027-03-08T10:00\t4B\tCV-101\tAmes v. Birch",
      "2027-03-09T09:30\t3A\tCV-102\tCole v. Dunn",
      "2027-03-10T09:30\t2A\tCV-300\tHale v. Irwin",
    ]

    write_file("db/log/1-00000001.segment", "scribble scribble scribble scribble\n")
    expect refusal("undo 1:4")
      == "commit 1:3 can't be restored: damaged: log/1-00000001.segment fails its checksum at commit 1:1"
  })
}

fn latest_note() -> Text {
  docket("log").lines().last()?.split('\t').get(3) else panic("no note")
}

test "an undo is an ordinary commit, which has a note and can be undone" with scenarios {
  with_store(() => {
    add_each("a b c d")
    expect docket("undo 1:03 1:1..1:2 1:1") == "committed 1:5\n"
    expect listed() == "d" and latest_note() == "undo 1:03 1:1..1:2 1:1"
    expect docket("undo 1:5 --note 'they were right'") == "committed 1:6\n"
    expect listed() == "a b c d" and latest_note() == "they were right"
    expect listed("list --at 1:5") == "d"
  })
}

test "if no hearing would change, no commit is made" with scenarios {
  with_store(() => {
    add_each("a")
    _ = docket("apply", "commit")
    _ = docket("undo 1:1")
    before = all_files()
    expect docket("undo 1:2") == "nothing to undo\n"
    expect docket("undo 1:1") == "check a: changed again in 1:3\nnothing to undo\n"
    expect docket("undo 1:2 --dry-run") == "# nothing to undo\n"
    expect docket("undo 1:1 --dry-run") == "# check a: changed again in 1:3\n# nothing to undo\n"
    expect all_files() == before
  })
}

test "two bad moves of one hearing are undone together, or along with the first undo"
    with scenarios {
  with_store(() => {
    add_each("a")
    before = docket("list")
    for day in [2, 3] { _ = docket("move a 2027-03-0{day}T09:30") }
    match each("together", "later first", "earlier first") {
      "together" => expect docket("undo 1:2 1:3") == "committed 1:4\n"
      order => {
        if order == "earlier first" {
          expect docket("undo 1:2") == "check a: changed again in 1:3\nnothing to undo\n"
        }

        expect docket("undo 1:3") == "committed 1:4\n"
        expect docket("list") == docket("list --at 1:2")
        if order == "later first" {
          expect docket("undo 1:2") == "check a: changed again in 1:4\nnothing to undo\n"
        }

        expect docket("undo 1:2 1:3 1:4") == "committed 1:5\n"
      }
    }

    expect docket("list") == before
  })
}

test "anything but commits and ranges is a wrong command line" with scenarios {
  with_store(() => {
    add_each("a")
    _ = docket("mark monday")
    outcome = run_command("db undo {each("", "monday", "1:1 monday", "1:1..", "1:1 --note ''")}")
    expect outcome.exit_code == 2 and outcome.stdout == "" and listed() == "a"
  })
}

// Each test of a refusal runs once with each of these.
fn each_undo() -> Text { each("undo", "undo --dry-run") }

test "commits that can't be undone are refused" with scenarios {
  with_store(() => {
    add_each("a b c")
    _ = docket("restore 1:2")
    add_each("d")
    command = each_undo()
    expect refusal("{command} 1:1 1:4") == "there's no commit 1:4"
    expect refusal("{command} 1:2..1:1") == "the range 1:2..1:1 runs backwards"
    expect refusal("{command} 1:3").contains("ancestry")
    expect refusal("{command} 1:0").contains("1:0 is the empty calendar")
    expect refusal("{command} 1:2..2:4").contains("2:3 is a restore")
  })
}

test "an undo refuses a bad segment after its commit, even if a backup covers it" with scenarios {
  with_store(() => {
    add_each("a b c")
    _ = docket("backup")
    add_each("d")
    path = "db/log/1-00000003.segment"
    kind = each("gap", "damaged", "wrong branch")
    match kind {
      "gap" => remove_file(path)
      "damaged" => damage(path)
      else => {
        _ = run_command("twin init --segment-bytes 1")
        _ = run_command("twin apply", input: "commit\n".repeat(3))
        write_file(path, contents_of("twin/log/1-00000003.segment"))
      }
    }

    expect refusal("{each_undo()} 1:2").starts_with(
      "nothing was undone, since commit 1:4 can't be restored from 1:1: {kind}: log/1-00000003"
    )
    expect docket("undo 1:4") == "committed 1:5\n"
  })
}

test "an undo refuses a log that was pruned, before its commit or after it" with scenarios {
  with_store(() => {
    add_each("a b")
    _ = docket("mark monday")
    add_each("c d")
    _ = docket("backup")
    _ = docket("prune --keep-commits 1")
    expect refusal("{each_undo()} 1:4") == refusal("restore 1:3")
    expect refusal("{each_undo()} 1:2").ends_with("gap: the log after commit 1:2 has been pruned")
  })
}

test "damage off the latest commit's ancestry doesn't matter" with scenarios {
  with_store(() => {
    add_each("a b c")
    _ = docket("restore 1:2")
    damage("db/log/1-00000003.segment")
    expect docket("undo 1:1") == "committed 2:4\n" and listed() == "b"
  })
}

test "a damaged checkpoint has to be repaired first" with scenarios {
  with_store(() => {
    add_each("a b")
    damage("db/checkpoints/1-00000000.checkpoint")
    expect refusal("{each_undo()} 1:1").ends_with("To rebuild the calendar, restore 1:2")
    _ = docket("restore 1:2")
    expect docket("undo 1:1") == "committed 2:4\n" and listed() == "b"
  })
}

test "an undo whose output is lost isn't reported as refused" with scenarios {
  with_store(() => {
    add_each("a b")
    _ = docket("move a 2027-04-01T10:00")
    process = start_command("db undo 1:1..1:2")
    process.close_output()
    expect process.wait_for_exit(1m) == 4 and listed() == "a"
  })
}

test "an undo refuses if the last commit that it read gives way to another of that name"
    with Fs, Disk, FileInfo, FileControl = FakeDisk.new() {
  store.create("db", 1)
  var writer = store.Writer.new("db")
  first = writer.commit([], none)
  stale = io.read("db/manifest")
  second = writer.commit([], "read")

  held = held_files.hold("db")
  var reading = read_history(held, Selection { commits: Set.of([first]), base: history.origin })
  for name in manifest.copies { io.save("db/{name}", stale) }
  expect writer.commit([], "not read") == second
  expect reading.catch_up(manifest.take_turn("db")) fails manifest.Lost.commit(second)
}
