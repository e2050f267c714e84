// An old copy of the manifest is put back.
import bytes
import server/scenarios { remove_file, run_command, set_disk_fault, start_command, wait_for }
import server/scenarios { CommandResult, write_file }
import ./driver { SegmentLength, add_each, addition, all_files, contents_of, docket, latest_commit }
import ./driver { listed, put_back_manifests, refusal, with_store, without_saving_manifest }
import ./frame
import ./manifest { Manifest }
import ./segments { Record }
import ./snapshot { Snapshot }

test "an old manifest is refused until a current one is put back" with scenarios {
  with_store(262_144, () => {
    add_each("a")
    stale = contents_of("db/manifest")
    add_each("b c")
    current = contents_of("db/manifest")
    put_back_manifests(stale)
    if each(false, true) { remove_file(each("db/manifest", "db/manifest.spare")) }

    for command in ["list", addition("e"), "verify"] {
      expect refusal(command)
        == "the manifest is out of date: log/1-00000001.segment shows a commit 1:2 that it doesn't "
          + "know. Put a current copy back, or get the calendar out with `rescue`"
    }

    put_back_manifests(current)
    expect listed() == "a b c"
  })
}

// The store has a, a backup if it's asked for, and the `later` hearings. The manifest has only a.
fn with_old_manifest(later: Str, has_backup: Bool = false, scene: fn()) {
  with_store(100_000, () => {
    add_each("a")
    if has_backup { _ = docket("backup") }
    without_saving_manifest(() => add_each(later))
    scene()
  })
}

test "a manifest that's a commit behind is believed, unless that commit has a sound backup"
    with scenarios {
  with_store(() => {
    add_each("a")
    without_saving_manifest(() => {
      add_each("b")
      _ = docket("backup")
    })

    check_all_refuse(["backups/1-00000002.backup"])
    driver.damage("db/backups/1-00000002.backup")
    expect docket(addition("e")) == "committed 1:2\n" and listed() == "a e"
  })
}

test "damage to any byte of the earlier records doesn't hide a later one" with scenarios {
  with_old_manifest("b c", () => {
    path = "db/log/1-00000001.segment"
    sound = contents_of(path)
    first = frame.first(sound)?.size else panic("no record")
    second = frame.first(sound[first..])?.size else panic("no record")
    for at in 0..first + second {
      var changed = copy sound
      changed[at] ^= 1
      write_file(path, changed)
      expect refusal(addition("e")).contains("out of date")
    }
  })
}

test "a failing disk doesn't get later history destroyed" with scenarios {
  set_time_limit(120s)
  with_old_manifest("b c", each(false, true), () => {
    command = each(addition("e"), "prune")
    before = all_files()
    _ = simulate(only: [:error], () => run_command("db {command}"))
    for path, contents in before {
      if path.ends_with(".segment") or path.ends_with(".backup") {
        expect contents_of(path) == contents
      }
    }
  })
}

test "a file that the disk won't read stops only what would destroy history" with scenarios {
  with_store(() => {
    add_each("a")
    command = each(addition("b"), "restore 1:1")
    without_saving_manifest(() => {
      _ = docket(command)
      add_each("c")
    })

    witness = driver.names_in("db/log").words().last() else panic("no segment")
    driver.deny("db/log/{witness}")
    before = all_files()
    expect listed() == "a"
    expect run_command("db {command}").exit_code == 3 and run_command("db prune").exit_code == 3
    expect all_files() == before
  })
}

test "a script that's still running refuses the very manifest that it saved" with scenarios {
  with_store(each(1, 100_000), () => {
    script = start_command("db apply")
    script.type_text("{addition("a")}\ncommit\n")
    wait_for(1m, () => script.stdout() == "committed 1:1\n")
    without_saving_manifest(() => add_each("b c"))

    before = all_files()
    script.type_text("{addition("e")}\ncommit\n")
    expect script.wait_for_exit(1m) == 1 and script.stderr().contains("out of date")
    expect all_files() == before
  })
}

test "a clone's manifest is refused if the log goes on from another commit of that name"
    with scenarios {
  with_store(each(1, 100_000), () => {
    add_each("a")
    for path, contents in all_files() {
      if path.strip_prefix("db/") is some(name) { write_file("twin/{name}", contents) }
    }

    expect run_command("twin {addition("x")}").exit_code == 0
    if each(false, true) { _ = docket("backup") }
    add_each("b c")
    put_back_manifests(contents_of("twin/manifest"))
    check_all_refuse([".segment shows a commit 1:2"])
  })
}

// Commits one transaction that's longer than several others together.
fn add_bulk(prefix: Str) {
  _ = docket("apply", List.filled_by(30, n => "{addition("{prefix}-{n}")}\n").join("") + "commit")
}

test "a manifest is refused even if later records lie within the bytes that it lists"
    with scenarios {
  with_store(100_000, () => {
    add_each("a")
    var abandoned = List<u8>()
    without_saving_manifest(() => {
      add_bulk("x")
      abandoned = contents_of("db/manifest")
    })

    add_each("b c d")
    put_back_manifests(abandoned)
    check_all_refuse(["log/1-00000001.segment shows a commit 1:2"])
  })
}

test "the check for an old manifest doesn't read the backups and earlier segments" with scenarios {
  with_store(() => {
    add_each("a b")
    path = each("db/backups/1-00000000.backup", "db/log/1-00000001.segment")
    set_disk_fault(:stalled(path), optional: true)
    add_each("c")
  })
}

// Commits a and b. The manifests lose b while the command is waiting for the file at `path`.
fn run_while_falling_back(command: Str, path: Str) -> CommandResult {
  add_each("a")
  stale = contents_of("db/manifest")
  add_each("b")
  set_disk_fault(:stalled("db/{path}"), optional: true)
  process = start_command("db {command}", piped_input: "commit\n")
  _ = process.wait_for_exit(1s)
  put_back_manifests(stale)
  set_disk_fault(:ok)
  exit_code = process.wait_for_exit(1m) else panic("still running")
  CommandResult { exit_code, stdout: process.stdout(), stderr: process.stderr() }
}

test "a command refuses if the manifest loses the commit that it's working on" with scenarios {
  (command, path) = each(
    ("verify", "checkpoints"),
    ("restore 1:2", "backups/1-00000000.backup"),
    ("mark monday", "backups/1-00000000.backup"),
    ("undo 1:1", "backups/1-00000000.backup"),
  )

  with_store(() => {
    stderr = "docket: the manifest has lost commit 1:2 since this command first read it\n"
    expect run_while_falling_back(command, path) == CommandResult { exit_code: 1, stderr }
  })
}

test "wherever the manifest falls back, a command finishes or says so, and lists no lost commit"
    with scenarios {
  set_time_limit(120s)
  command = commands[each(0..commands.size)]
  path = each("checkpoints", "backups/1-00000000.backup", "log/1-00000001.segment")
  with_store(() => {
    outcome = run_while_falling_back(command, path)
    reasons = ["has lost commit 1:2", "out of date", "isn't on the calendar", "no restore point"]
    expect outcome.exit_code == 0
      or (outcome.exit_code == 1 and reasons.any(reason => outcome.stderr.contains(reason)))

    status = run_command("db status").stdout
    expect not (status.contains("up to 1:1\n") and status.contains("1:2"))
  })
}

type Step =
  | add
  | backup
  | mark
  | restore_start
  | restore_latest
  | prune
  | killed_add
  | killed_restore

type Steps = List<Step> where it.size <= 6

fn take_steps(prefix: Str, steps: [Step]) {
  for at, step in steps {
    name = "{prefix}{at}"
    match step {
      :add => add_each(name)
      :backup => _ = docket("backup")
      :mark => _ = docket("mark {name}")
      :restore_start => _ = docket("restore start --note {name}")
      :restore_latest => _ = docket("restore {latest_commit()} --note {name}")
      :prune => _ = docket("prune --keep-commits 1 --keep-timelines 1")
      :killed_add => without_saving_manifest(() => add_each(name))
      :killed_restore =>
        without_saving_manifest(() => { _ = docket("restore {latest_commit()} --note {name}") })
    }
  }
}

fn with_history(length: SegmentLength, steps: [Step], scene: fn()) {
  with_store(length.bytes, () => {
    _ = docket("mark start")
    take_steps("earlier", steps)
    scene()
  })
}

// The rule as it's worded, from a reading of every file: the backups of commits that the manifest
// doesn't know, and the segments with a record whose parent it doesn't know.
fn files_beyond(manifest_file: [u8]) -> List<Text> {
  payload = frame.unwrap(manifest_file) else panic("a damaged manifest")
  state = bytes.try_decode<Manifest>(payload) else panic("not a manifest")
  var found = List<Text>()
  for path, contents in all_files() {
    is_backup = path.ends_with(".backup")
    if not is_backup and not path.ends_with(".segment") { continue }

    var at = 0
    while frame.first(contents[at..]) is some(next) {
      shown = if is_backup {
        bytes.try_decode<Snapshot>(next.payload)?.stamp else panic("not a backup")
      } else {
        bytes.try_decode<Record>(next.payload)?.parent else panic("not a record")
      }

      is_known = state.catalog.timelines.has(shown.id)
        and (is_backup or shown.id != state.head.id or shown == state.head)
      if not is_known { found.push(path.trim_prefix("db/")) }
      at += next.size
    }
  }

  found
}

const commands: List<Text> = [
  "list",
  "list --at 1:0",
  "log",
  "status",
  "verify",
  "add e 2027-03-01T09:30 4B Doe",
  "move e 2027-03-01T09:30",
  "cancel e",
  "apply",
  "backup",
  "restore 1:0",
  "undo 1:1",
  "undo 1:1 --dry-run",
  "mark monday",
  "unmark start",
  "prune",
]

fn check_all_refuse(witnesses: [Text]) {
  for command in commands {
    reason = refusal(command, "commit\n")
    expect reason.contains("out of date") and reason.contains("`rescue`")
    expect witnesses.any(name => reason.contains(name))
  }
}

test "every command refuses exactly when a file shows that the manifest is old" (
  length: SegmentLength,
  earlier: Steps,
  later: Steps,
  has_older_spare: Bool,
) with scenarios {
  set_time_limit(120s)
  with_history(length, [], () => {
    oldest = contents_of("db/manifest")
    take_steps("earlier", earlier)
    (stale, stale_status) = (contents_of("db/manifest"), docket("status"))
    take_steps("later", later)
    (current, listing) = (contents_of("db/manifest"), docket("list"))

    put_back_manifests(stale)
    witnesses = files_beyond(stale)
    if witnesses.is_empty() {
      expect docket("status") == stale_status
    } else {
      if has_older_spare { write_file("db/manifest.spare", oldest) }
      check_all_refuse(witnesses)
    }

    write_file("db/manifest.spare", current)
    expect docket("list") == listing
  })
}

type Write = add | bulk | backup
type Writes = List<Write> where it.size <= 5

fn make_writes(prefix: Str, writes: [Write]) {
  for at, write in writes {
    match write {
      :add => add_each("{prefix}{at}")
      :bulk => add_bulk("{prefix}{at}")
      :backup => _ = docket("backup")
    }
  }
}

test "every command refuses exactly when a file shows that the manifest is a clone's" (
  length: SegmentLength,
  common: Writes,
  theirs: Writes,
  ours: Writes,
  later: Steps,
) with scenarios {
  set_time_limit(120s)
  with_history(length, [], () => {
    make_writes("both", common)
    at_parting = all_files()
    make_writes("twin", theirs)
    (stray, stray_status) = (contents_of("db/manifest"), docket("status"))

    for path in all_files().keys() { remove_file(path) }
    for path, contents in at_parting { write_file(path, contents) }
    make_writes("ours", ours)
    take_steps("late", later)

    put_back_manifests(stray)
    witnesses = files_beyond(stray)
    if witnesses.is_empty() {
      expect docket("status") == stray_status
    } else {
      check_all_refuse(witnesses)
    }
  })
}

test "verify reports the older copy exactly when the two differ" (
  length: SegmentLength,
  earlier: Steps,
  later: Steps,
  is_spare: Bool,
  is_mended_by_backup: Bool,
) with scenarios {
  set_time_limit(120s)
  with_history(length, earlier, () => {
    name = if is_spare { "manifest.spare" } else { "manifest" }
    stale = contents_of("db/{name}")
    take_steps("later", later)
    write_file("db/{name}", stale)

    if contents_of("db/manifest") != contents_of("db/manifest.spare") {
      before = all_files()
      outcome = run_command("db verify")
      expect outcome.stdout == "{name} is out of date. The next commit or backup rewrites it\n"
      expect outcome.exit_code == 1 and all_files() == before
      _ = docket(if is_mended_by_backup { "backup" } else { addition("e") })
    }

    expect docket("verify") == "no problems found\n"
  })
}
