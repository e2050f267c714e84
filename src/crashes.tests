// Kills, power cuts and disk failures at each file operation, and commands that run at once.
import tasks
import server/scenarios { check_concurrent, power_loss, remove_file, run_command }
import ./driver { add_each, addition, docket, listed, with_store }
import ./main
import ./store

// A transaction that adds this many hearings.
fn bulk_change(count: Int) -> Text {
  List.filled_by(count, n => "{addition("bulk{n}")}\n").join("") + "commit\n"
}

fn hearing_count() -> Int { docket("list").lines().size }

// Commits `count` hearings under faults, to a store that has one.
fn check_commit_under_faults(count: Int) {
  outcome = simulate(() => run_command("db apply", input: bulk_change(count)))
  power_loss()
  found = hearing_count()
  expect found == 1 or found == 1 + count
  if outcome.stdout != "" {
    expect found == 1 + count
  } else if outcome.exit_code is 1 | 3 {
    expect found == 1
  }
}

// Commits once more, to show that whatever the fault left behind does no harm.
fn check_still_works() {
  before = hearing_count()
  add_each("later")
  power_loss()
  expect hearing_count() == before + 1
  expect docket("verify") == "no problems found\n"
}

test "a commit is whole or absent, and lasts once it's acknowledged" with scenarios {
  with_store(each(1, 100_000), () => {
    add_each("a")
    check_commit_under_faults(2)
    check_still_works()
  })
}

test "a commit that writes a checkpoint is whole or absent, and lasts once it's acknowledged"
    with scenarios {
  set_time_limit(120s)
  with_store(100_000, () => {
    add_each("a")
    check_commit_under_faults(store.max_recent_changes)
    check_still_works()
  })
}

test "a commit on top of an interrupted one lasts" with scenarios {
  with_store(100_000, () => {
    add_each("a")
    _ = simulate(() => run_command("db apply", input: bulk_change(2)))
    check_still_works()
  })
}

test "one crash after another never makes the manifest look out of date" with scenarios {
  set_time_limit(300s)
  first = each(addition("b"), "restore 1:1")
  with_store(each(1, 100_000), () => {
    add_each("a")
    simulate(only: [:crash, :power_loss], () => {
      for command in [first, addition("c"), "backup"] { _ = run_command("db {command}") }
    })

    power_loss()
    check_still_works()
  })
}

test "an interrupted init can be run again" with scenarios {
  scenarios.run(main.main, autostart: false, () => {
    outcome = simulate(() => run_command("db init"))
    power_loss()
    if outcome.exit_code != 0 and run_command("db list").exit_code != 0 { _ = docket("init") }
    check_still_works()
  })
}

test "of two inits at once, one makes the store and the other is refused" with scenarios {
  scenarios.run(main.main, autostart: false, () => {
    check_concurrent("db init", "db init", reads: ["db verify"])
  })
}

test "three clerks commit at once, and each gets a commit of their own" with scenarios {
  with_store(100_000, () => {
    replies = simulate(only: [], () => tasks.map_index(3, n => docket(addition("h{n}"))))
    expect replies.sorted() == ["committed 1:1\n", "committed 1:2\n", "committed 1:3\n"]
    expect listed() == "h0 h1 h2"
  })
}

test "a reader isn't upset by a commit that replaces the checkpoint" with scenarios {
  with_store(() => {
    add_each("a")
    bulk = bulk_change(store.max_recent_changes)
    check_concurrent("db list", "db apply", reads: ["db list"], second_input: bulk)
  })
}

test "a restore is whole or absent, and lasts once it's acknowledged" with scenarios {
  set_time_limit(120s)
  with_store(100_000, () => {
    add_each("a b")
    outcome = simulate(() => run_command("db restore 1:1"))
    if each(true, false) { power_loss() }
    found = listed()
    expect found == "a" or found == "a b"
    if outcome.stdout != "" { expect found == "a" }
    if outcome.exit_code is 1 | 3 { expect found == "a b" }

    // The timeline changed if and only if the calendar did.
    next = if found == "a" { "2:3" } else { "1:3" }
    expect docket(addition("c")) == "committed {next}\n"
    _ = docket("restore 1:2")
    power_loss()
    expect listed() == "a b" and listed("list --at {next}") == "{found} c"
  })
}

test "an interrupted backup does no harm, and an acknowledged one is enough" with scenarios {
  with_store(100_000, () => {
    add_each("a b")
    outcome = simulate(() => run_command("db backup"))
    power_loss()
    check_still_works()
    if outcome.stdout != "" { remove_file("db/log/1-00000001.segment") }
    expect listed("list --at 1:2") == "a b" and listed("list --at 1:3") == "a b later"

    _ = docket("prune")
    expect driver.names_in("db/backups").words().count() == driver.backed_up().words().count()
  })
}

test "a commit during a restore lands on one timeline or the other" with scenarios {
  with_store(100_000, () => {
    add_each("a b")
    check_concurrent("db restore 1:1", "db {addition("c")}", reads: ["db list", "db list --at 1:3"])
  })
}

test "no command that saves the manifest saves over a commit" with scenarios {
  set_time_limit(120s)
  other = "db {each("backup", "mark tuesday 1:1", "unmark monday", "prune")}"
  (first, second) = each((other, "db cancel a"), ("db cancel a", other))
  with_store(100_000, () => {
    add_each("a")
    _ = docket("mark monday")
    check_concurrent(first, second, reads: ["db status", "db list", "db verify"])
  })
}

// Pruning this to one commit removes a backup and two segments, and has to keep 1:1 and 1:4.
fn with_prunable_store(scene: fn()) {
  with_store(() => {
    add_each("a")
    _ = docket("mark monday")
    add_each("b")
    _ = docket("backup")
    add_each("c")
    _ = docket("backup")
    add_each("d")
    scene()
    expect listed("list --at monday") == "a" and listed("list --at 1:4") == "a b c d"
  })
}

test "an interrupted prune spares what's retained, and the next one finishes" with scenarios {
  with_prunable_store(() => {
    _ = simulate(() => run_command("db prune --keep-commits 1"))
    power_loss()
    expect listed("list --at monday") == "a" and listed("list --at 1:4") == "a b c d"
    _ = docket("prune --keep-commits 1")
    expect driver.names_in("db/log") == "1-00000001.segment 1-00000004.segment"
    expect driver.names_in("db/backups") == "1-00000000.backup 1-00000003.backup"
  })
}

test "pruning takes turns with whatever needs the files" with scenarios {
  set_time_limit(300s)
  other = "db {each("backup", "restore 1:2", "mark tuesday 1:2", "cancel a")}"
  pruning = "db prune --keep-commits 1"
  reads: List<Text> = ["db status", "db list", "db list --at 1:2", "db list --at 1:4"]
  (first, second) = if each(true, false) { (other, pruning) } else { (pruning, other) }
  with_prunable_store(() => check_concurrent(first, second, reads: reads))
}

test "an interrupted thinning loses no commit, and the next one finishes" with scenarios {
  with_prunable_store(() => {
    _ = simulate(() => run_command("db prune --keep-backups 1"))
    power_loss()
    expect listed("list --at 1:2") == "a b"
    _ = docket("prune --keep-backups 1")
    expect driver.names_in("db/backups") == "1-00000000.backup 1-00000003.backup"
    expect docket("verify") == "no problems found\n"
  })
}

// The commit moves what's retained past 1:2, and so takes away the log that could stand in for 1:3.
test "thinning takes turns with a commit, a backup or a restore" with scenarios {
  set_time_limit(300s)
  other = "db {each("cancel a", "backup", "restore 1:2")}"
  pruning = "db prune --keep-commits 3 --keep-backups 1"
  reads: List<Text> = ["db status", "db list --at 1:2", "db list --at 1:3"]
  with_prunable_store(() => {
    _ = docket("backup")
    check_concurrent(pruning, other, reads: reads)
  })
}

test "a prune can't take files from under a reader" with scenarios {
  set_time_limit(120s)
  reader = "db {each("list --at 1:2", "log 1:3", "verify")}"
  with_prunable_store(() => {
    check_concurrent(reader, "db prune --keep-commits 1", reads: ["db status"])
  })
}

test "a commit in the middle of a verify isn't taken for damage" with scenarios {
  with_store(100_000, () => {
    add_each("a")
    check_concurrent("db verify", "db cancel a", reads: ["db list"])
  })
}
