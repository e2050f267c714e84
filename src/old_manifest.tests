// An old copy of the manifest is put back.
import bytes
import server/scenarios { remove_file, write_file }
import ./driver { add_each, addition, all_files, contents_of, docket, listed, put_back_manifests }
import ./driver { refusal, with_store, without_saving_manifest }
import ./frame
import ./manifest { Manifest }
import ./segments { Record }
import ./snapshot { Snapshot }

test "an old manifest is refused until a current one is put back" with scenarios {
  with_store(262_144, () => {
    add_each("a")
    stale = contents_of("db/manifest")
    add_each("b c")
    current = contents_of("db/manifest")
    put_back_manifests(stale)
    if each(false, true) { remove_file(each("db/manifest", "db/manifest.spare")) }

    for command in ["list", addition("e"), "verify"] {
      expect refusal(command)
        == "the manifest is out of date: log/1-00000001.segment shows a commit 1:2 that it doesn't "
          + "know. Put a current copy back, or get the calendar out with `rescue`"
    }

    put_back_manifests(current)
    expect listed() == "a b c"
  })
}

type Step = add | backup | restore_start | restore_latest | prune | killed_add | killed_restore
type Steps = List<Step> where it.size <= 6

table Length  | bytes: Int {
  one_commit  | 1
  few_commits | 250
  all_commits | 100_000
}

fn latest_commit() -> Text { docket("status").words().get(2) else panic("not a status") }

fn take_steps(prefix: Str, steps: [Step]) {
  for at, step in steps {
    name = "{prefix}{at}"
    match step {
      :add => add_each(name)
      :backup => _ = docket("backup")
      :restore_start => _ = docket("restore start --note {name}")
      :restore_latest => _ = docket("restore {latest_commit()} --note {name}")
      :prune => _ = docket("prune --keep-commits 1 --keep-timelines 1")
      :killed_add => without_saving_manifest(() => add_each(name))
      :killed_restore =>
        without_saving_manifest(() => { _ = docket("restore {latest_commit()} --note {name}") })
    }
  }
}

fn with_history(length: Length, steps: [Step], scene: fn()) {
  with_store(length.bytes, () => {
    _ = docket("mark start")
    take_steps("earlier", steps)
    scene()
  })
}

// The rule as it's worded, from a reading of every file: the backups of commits that the manifest
// doesn't know, and the segments with a record whose parent it doesn't know.
fn files_beyond(manifest_file: [u8]) -> List<Text> {
  payload = frame.unwrap(manifest_file) else panic("a damaged manifest")
  state = bytes.try_decode<Manifest>(payload) else panic("not a manifest")
  var found = List<Text>()
  for path, contents in all_files() {
    is_backup = path.ends_with(".backup")
    if not is_backup and not path.ends_with(".segment") { continue }

    var at = 0
    while frame.first(contents[at..]) is some(next) {
      shown = if is_backup {
        bytes.try_decode<Snapshot>(next.payload)?.stamp else panic("not a backup")
      } else {
        bytes.try_decode<Record>(next.payload)?.parent else panic("not a record")
      }

      if not state.catalog.timelines.has(shown.id) { found.push(path.trim_prefix("db/")) }
      at += next.size
    }
  }

  found
}

const commands: List<Text> = [
  "list",
  "list --at 1:0",
  "log",
  "status",
  "verify",
  "add e 2027-03-01T09:30 4B Doe",
  "move e 2027-03-01T09:30",
  "cancel e",
  "apply",
  "backup",
  "restore 1:0",
  "mark monday",
  "unmark start",
  "prune",
]

fn check_all_refuse(witnesses: [Text]) {
  for command in commands {
    reason = refusal(command, "commit\n")
    expect reason.contains("out of date") and reason.contains("`rescue`")
    expect witnesses.any(name => reason.contains(name))
  }
}

test "every command refuses exactly when a file shows that the manifest is old" (
  length: Length,
  earlier: Steps,
  later: Steps,
  has_older_spare: Bool,
) with scenarios {
  set_time_limit(120s)
  with_history(length, [], () => {
    oldest = contents_of("db/manifest")
    take_steps("earlier", earlier)
    (stale, stale_status) = (contents_of("db/manifest"), docket("status"))
    take_steps("later", later)
    (current, listing) = (contents_of("db/manifest"), docket("list"))

    put_back_manifests(stale)
    witnesses = files_beyond(stale)
    if witnesses.is_empty() {
      expect docket("status") == stale_status
    } else {
      if has_older_spare { write_file("db/manifest.spare", oldest) }
      check_all_refuse(witnesses)
    }

    write_file("db/manifest.spare", current)
    expect docket("list") == listing
  })
}
