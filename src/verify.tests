import system { FakeDisk }
import tasks
import server/scenarios { CommandResult, HostProcess, remove_file, run_command, write_file }
import server/scenarios { set_disk_fault, start_command }
import ./calendar
import ./driver { add_each, all_files, contents_of, damage, docket, listed, with_store }
import ./driver { addition, without_saving_spare }

test "the loss of any one file is reported, and the calendar survives it" with scenarios {
  with_store(() => {
    add_each("a b")
    _ = docket("restore 1:1")
    _ = docket("backup")
    add_each("c")
    expect docket("verify") == "no problems found\n"

    paths = all_files().keys().filter(path => path.contains("db/") and not path.ends_with(".lock"))
    expect paths.size == 9
    path = paths.sorted()[each(0..9)]
    if each(true, false) { damage(path) } else { remove_file(path) }
    outcome = run_command("db verify")
    expect outcome.exit_code == 1 and outcome.stdout.contains(path.trim_prefix("db/"))

    if path.ends_with(".checkpoint") { _ = docket("restore 2:3") }
    expect listed() == "a c"
  })
}

test "verify reports a spare manifest that's out of date" with scenarios {
  with_store(() => {
    add_each("a")
    stale = contents_of("db/manifest")
    add_each("b c")
    write_file("db/manifest.spare", stale)
    outcome = run_command("db verify")
    expect outcome.exit_code == 1
    expect outcome.stdout
      == "manifest.spare is out of date. The next commit or backup rewrites it\n"
    expect listed() == "a b c"
  })
}

test "verify reports a damaged manifest until the next commit rewrites it" with scenarios {
  with_store(262_144, () => {
    expect docket("add CV-101 2027-03-01T09:30 4B 'Ames v. Birch'") == "committed 1:1\n"
    expect docket("verify") == "no problems found\n"
    write_file("db/manifest", "scribble\n")
    expect run_command("db verify") == CommandResult {
      exit_code: 1,
      stdout: "damaged: manifest fails its checksum. The next commit or backup rewrites it\n",
      stderr: "docket: found 1 problem\n",
    }

    expect docket("add CR-207 2027-03-01T11:00 2A 'State v. Doe'") == "committed 1:2\n"
    expect docket("verify") == "no problems found\n"
  })
}

test "verify names the restore points that damage has put out of reach" with scenarios {
  with_store(() => {
    add_each("a")
    _ = docket("mark monday")
    add_each("b")
    _ = docket("backup")
    remove_file("db/log/1-00000001.segment")
    expect run_command("db verify").stdout.lines() == [
      "gap: log/1-00000001.segment is missing",
      "restore point monday: commit 1:1 can't be restored: gap: log/1-00000001.segment is missing",
    ]
  })
}

test "verify finds a current calendar that differs from the log"
    with Fs, Disk, FileInfo, FileControl = FakeDisk.new() {
  store.create("db", 1)
  slot = calendar.Slot.read("2027-03-01T09:30") else panic("not a slot")
  var writer = store.Writer.new("db")
  _ = writer.commit([:add("a", calendar.Hearing { slot, room: "4B", title: "Doe" })], none)
  without_changes = manifest.Manifest { ..manifest.load_between_turns("db"), recent: [] }
  manifest.create("db", () => without_changes)
  expect problems("db")
    == ["damaged: the calendar differs from its log. To rebuild the calendar, restore 1:1"]
}

const lost_commit = "docket: the manifest has lost commit 1:2 since this command first read it\n"

// Verify makes fewer calls than this, of those that can wait. Each takes 2 ms.
const max_calls = 60

// Lets verify run for this many calls, and stops it. Returns false if it ended first.
fn stop_after(verify: HostProcess, calls: Int) -> Bool {
  _ = tasks.sleep(2ms * calls)
  if verify.exit_code() is not none { return false }

  expect calls < max_calls  // So a test that goes up to that number leaves no stage out.
  verify.signal(:stop)
  true
}

// Makes commit 1:2, as if it were killed between its two saves. A stopped verify nearly always has
// the lock, so the commit gets in line, and verify goes on until it has to wait behind it. That's
// where it's left stopped. Returns false if verify ended, or never let the commit in.
fn try_killed_commit(verify: HostProcess) -> Bool {
  var is_made = false
  without_saving_spare(() => {
    add = start_command("db {addition("ghost")}")
    _ = add.wait_for_exit(1s)
    add.signal(:stop)
    verify.signal(:cont)
    if verify.wait_for_exit(1s) is not none { return }

    verify.signal(:stop)
    set_disk_fault(:ok)
    add.signal(:cont)
    is_made = add.wait_for_exit(1s) == 0
  })

  is_made
}

// Damages the only copy that has 1:2. A new commit may take that name, as soon as it gets the lock.
fn lose_killed_commit(is_name_reused: Bool) {
  damage("db/manifest")
  if is_name_reused { _ = start_command("db {addition("b")}").wait_for_exit(1s) }
}

fn outcome_of(verify: HostProcess) -> CommandResult {
  exit_code = verify.wait_for_exit(1m) else panic("still running")
  CommandResult { exit_code, stdout: verify.stdout(), stderr: verify.stderr() }
}

test "verify refuses if the manifest loses a commit that was made after it started" with scenarios {
  set_time_limit(120s)
  with_store(each(1, 100_000), () => {
    add_each("a")

    // It's stopped at each stage before it reads the current calendar, and can't get further.
    set_disk_fault(:stalled("db/checkpoints"), optional: true)
    verify = start_command("db verify")
    expect stop_after(verify, each(0..max_calls))
    if not try_killed_commit(verify) { return }

    // Now it finds 1:2 in the manifest, and gets stuck on that commit's calendar.
    set_disk_fault(:stalled("db/checkpoints"))
    verify.signal(:cont)
    expect verify.wait_for_exit(1s) is none
    lose_killed_commit(is_name_reused: each(false, true))
    set_disk_fault(:ok)
    expect outcome_of(verify) == CommandResult { exit_code: 1, stderr: lost_commit }
  })
}

test "wherever a commit is made and then lost during verify, it explains and doesn't crash"
    with scenarios {
  set_time_limit(120s)
  with_store(100_000, () => {
    add_each("a")
    verify = start_command("db verify")

    // The commit can only come in between verify's turns with the lock, which take several calls.
    calls = each(0..=max_calls / 4) * 4
    if not (stop_after(verify, calls) and try_killed_commit(verify)) { return }
    verify.signal(:cont)
    if not stop_after(verify, each(0..=max_calls)) { return }

    is_name_reused = each(false, true)
    lose_killed_commit(is_name_reused)
    verify.signal(:cont)
    outcome = outcome_of(verify)
    if outcome == CommandResult { exit_code: 1, stderr: lost_commit } { return }
    if outcome == CommandResult { stdout: "no problems found\n" } { return }

    // It may also report what the kill, the damage or the new commit has done to a file.
    expect outcome.exit_code == 1 and outcome.stderr.starts_with("docket: found ")
    for problem in outcome.stdout.lines() {
      expect problem.starts_with("manifest.spare is out of date")
        or problem.starts_with("damaged: manifest fails its checksum")
        or (is_name_reused and problem.contains("wrong branch: log/1-00000001.segment"))
    }
  })
}
