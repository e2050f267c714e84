// Undos that are killed, or that run while other commands do.
import tasks
import server/scenarios { CommandResult, check_concurrent, power_loss, run_command }
import server/scenarios { set_disk_fault, start_command }
import ./driver { add_each, addition, all_files, docket, listed, with_store }
import ./store

// Commit 1:2 moves a to the basement, and 1:3 adds b.
fn with_bad_move(segment_bytes: Int = 1, scene: fn()) {
  with_store(segment_bytes, () => {
    add_each("a")
    _ = docket("move a 2027-12-25T03:00 basement")
    add_each("b")
    scene()
  })
}

// Does the work while the command is held up in the history that it's reading.
fn run_around(command: Str, work: fn()) -> CommandResult {
  set_disk_fault(:stalled("db/backups/1-00000000.backup"))
  process = start_command("db {command}")
  expect process.wait_for_exit(1s) is none
  work()
  set_disk_fault(:ok)
  exit_code = process.wait_for_exit(1m) else panic("still running")
  CommandResult { exit_code, stdout: process.stdout(), stderr: process.stderr() }
}

test "commits go on while an undo reads the history, and count as later work" with scenarios {
  is_dry_run = each(false, true)
  with_bad_move(each(1, 100_000), () => {
    outcome = run_around(if is_dry_run { "undo 1:2 --dry-run" } else { "undo 1:2" }, () => {
      _ = docket("move a 2027-03-08T10:00")
      add_each("c")
    })

    check = "check a: changed again in 1:4\n"
    if is_dry_run {
      expect outcome.stdout == "# {check}move a 2027-03-08T10:00 4B\ncommit 'undo 1:2'\n"
    } else {
      expect outcome.stdout == "{check}committed 1:6\n"
      expect listed() == "b c a" and docket("list").ends_with("2027-03-08T10:00\t4B\ta\tDoe\n")
    }
  })
}

test "work that a restore drops meanwhile doesn't count" with scenarios {
  with_bad_move(() => {
    _ = docket("backup")
    _ = docket("move a 2027-03-08T10:00")
    outcome = run_around("undo 1:2", () => { _ = docket("restore 1:3") })
    expect outcome.stdout == "committed 2:5\n"
    expect docket("list").starts_with("2027-03-01T09:30\t4B\ta\tDoe\n")
  })
}

test "a commit that a restore has just taken out of the ancestry is refused" with scenarios {
  with_bad_move(() => {
    _ = docket("backup")
    add_each("c")
    var restored = all_files()
    outcome = run_around("undo 1:2 1:4{each("", " --dry-run")}", () => {
      _ = docket("restore 1:3")
      restored = all_files()
    })

    stderr = "docket: commit 1:4 isn't in the ancestry of the latest commit, 2:4\n"
    expect outcome == CommandResult { exit_code: 1, stderr } and all_files() == restored
  })
}

test "wherever another command comes into an undo, it's as if they ran one after the other"
    with scenarios {
  set_time_limit(300s)
  other = each("move a 2027-03-08T10:00", "undo 1:2", "restore 1:1", "restore 1:3")
  with_bad_move(100_000, () => {
    check_concurrent("db undo 1:2", "db {other}", reads: ["db list", "db status"])
  })
}

test "a prune can't take the history from under an undo" with scenarios {
  set_time_limit(120s)
  with_bad_move(() => {
    _ = docket("backup")
    check_concurrent("db undo 1:2", "db prune --keep-commits 1", reads: ["db list", "db status"])
  })
}

test "two undos and a clerk at once each keep the others' work" with scenarios {
  commands: List<Text> = ["undo 1:2", "undo 1:3", "move a 2027-03-08T10:00"]
  with_bad_move(100_000, () => {
    _ = simulate(only: [], () => tasks.map_index(commands.size, n => docket(commands[n])))
    expect docket("list") == "2027-03-08T10:00\t4B\ta\tDoe\n"
  })
}

test "an undo is whole or absent, lasts once it's acknowledged, and rewrites no history"
    with scenarios {
  set_time_limit(300s)

  // The larger one writes a checkpoint.
  count = each(2, store.max_recent_changes / 2 + 1)
  with_store(100_000, () => {
    _ = docket("apply", List.filled_by(count, n => "{addition("bad{n}")}\n").join("") + "commit")
    add_each("a")
    (listing, log) = (docket("list"), docket("log --changes"))
    outcome = simulate(() => run_command("db undo 1:1"))
    power_loss()

    is_undone = docket("list") != listing
    if is_undone { expect listed() == "a" }
    if outcome.stdout != "" { expect is_undone }
    if outcome.exit_code is 1 | 3 { expect not is_undone }
    expect docket(addition("b")) == if is_undone { "committed 1:4\n" } else { "committed 1:3\n" }
    expect docket("log --changes").starts_with(log) and docket("list --at 1:2") == listing
    expect docket("verify") == "no problems found\n"
  })
}
