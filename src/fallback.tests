// A kill leaves the manifest's copies different, and one of them is damaged during a later command.
import server/scenarios { remove_file, run_command }
import ./driver { add_each, addition, damage, docket, interrupt, latest_commit, listed, with_store }
import ./driver { without_saving_spare }
import ./manifest

table Killed | arguments: Str {
  commit     | "add ghost 2027-03-01T09:30 4B Doe"
  restore    | "restore 1:2"
  backup     | "backup"
  mark       | "mark other 1:2"
  prune      | "prune --keep-commits 2"
}

// `latest` stands for the commit that was the latest after the kill.
table Command   | arguments: Str {
  backup        | "backup"
  restore_last  | "restore latest"
  restore_point | "restore keep"
  mark          | "mark new latest"
  undo          | "undo 1:2"
  commit        | "add c 2027-03-01T09:30 4B Doe"
  prune         | "prune --keep-commits 1"
  thinning      | "prune --keep-commits 2 --keep-backups 1"
}

// What others do once the copy is damaged.
type Others = nothing | commit | two_commits | commit_and_back_up | restore

// No command makes this many calls.
type Calls = Int where 0 <= it < 120

// Returns the commit that they made, if it has the hearing `late`.
fn Others.act(self) -> Text? {
  if self is :nothing { return none }
  if self is :restore { _ = docket("restore keep --note others") }
  made = docket(addition("late")).trim().trim_prefix("committed ")
  if self is :two_commits { add_each("more") }
  if self is :commit_and_back_up { _ = docket("backup") }
  made
}

data Case {
  killed: Killed,
  command: Command,
  others: Others,
  calls: Calls,
  is_small: Bool = false,
  damages_spare: Bool = false,
}

fn Case.check(self) {
  with_store(if @is_small { 1 } else { 100_000 }, () => {
    add_each("a")
    _ = docket("mark keep")
    if @killed is :prune { _ = docket("backup") }  // Now it has something to remove.
    add_each("b")
    without_saving_spare(() => { _ = docket(@killed.arguments) })

    arguments = @command.arguments.replace("latest", latest_commit())
    (outcome, late) = interrupt(arguments, @calls, () => {
      damage("db/{manifest.copies[if @damages_spare { 1 } else { 0 }]}")
      @others.act()
    }) else return

    expect @calls < 119
    expect outcome.exit_code == 0
      or (outcome.exit_code == 1 and outcome.stdout == "" and is_fair_refusal(outcome.stderr))

    // Each acknowledged commit has its own calendar, unless a prune didn't have to retain it.
    expect listed("list --at keep") == "a"
    if @command is not :prune | :thinning {
      expect listed("list --at 1:2") == "a b"
      if late is some(commit) { expect listed("list --at {commit}").ends_with("late") }
    }

    // The backups, the log and the current calendar tell one story, once the copy is rewritten.
    expect run_command("db {addition("z")}").exit_code == 0
    expect docket("verify") == "no problems found\n"
  })
}

// The command has found that the killed commit is gone, that another's record is in its place, or
// that the others' restore has left nothing to undo.
fn is_fair_refusal(stderr: Str) -> Bool {
  reasons = [
    "since this command first read it",
    "there's no commit",
    "wrong branch: log/",
    "isn't in the ancestry",
  ]
  reasons.any(reason => stderr.contains(reason))
}

test "no acknowledged commit is lost or swapped, and no restore point is lost" (case: Case)
    with scenarios {
  set_time_limit(120s)
  case.check()
}

// Generated numbers are mostly small, so this goes through the whole of each command.
fn check_each_stage(killed: Killed, others: Others, is_small: Bool) {
  Case { killed, command: each(Command.all), others, calls: each(0..24) * 5, is_small }.check()
}

// Inside a segment, it takes the most work to tell from the next commit of its name.
test "after a killed commit, damage to a manifest at any stage of a command loses nothing"
    with scenarios {
  set_time_limit(300s)
  check_each_stage(:commit, each(Others.all), is_small: false)
}

test "after a killed restore, damage to a manifest at any stage of a command loses nothing"
    with scenarios {
  set_time_limit(300s)
  check_each_stage(:restore, each(Others.all), is_small: false)
}

// These leave no name for others to take, and small segments give a prune more to remove.
test "after a killed backup, mark or prune, damage to a manifest at any stage loses nothing"
    with scenarios {
  set_time_limit(300s)
  killed = each(Killed.backup, Killed.mark, Killed.prune)
  check_each_stage(killed, each(Others.nothing, Others.commit_and_back_up), is_small: true)
}

test "a backup that the manifest has lost doesn't vouch for a commit" with scenarios {
  set_time_limit(120s)
  with_store(() => {
    add_each("a")
    _ = docket("mark keep")
    add_each("b")
    without_saving_spare(() => { _ = docket("backup") })
    remove_file("db/log/1-00000002.segment")

    command = each("restore keep", "mark new")
    (outcome, _) = interrupt(command, each(0..120), () => damage("db/manifest")) else return
    if outcome.exit_code == 0 {
      expect listed("list --at 1:2") == "a b"
    } else {
      expect outcome.exit_code == 1 and listed() == "a b"
    }
  })
}
