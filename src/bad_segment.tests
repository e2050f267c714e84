// Whatever is wrong with one segment, and wherever it is, the commands that can do without it do.
import server/scenarios { remove_file, run_command, set_disk_fault, start_command, write_file }
import ./driver { add_each, addition, contents_of, damage, deny, docket, names_in, with_store }

type Step = add | backup | add_during_backup | restore
type Steps = List<Step> where it.size <= 6
type Harm = missing | flipped | emptied | foreign | unreadable

table Length  | bytes: Int {
  one_commit  | 1
  few_commits | 200
  all_commits | 100_000
}

fn during_backup(work: fn()) {
  set_disk_fault(:slow(1h))
  copying = start_command("db backup")
  expect copying.wait_for_exit(1s) is none
  set_disk_fault(:ok)  // The backup is still in its slow sync.
  work()
  expect copying.exit_code() is none and copying.wait_for_exit(2h) == 0
}

fn with_history(length: Length, steps: [Step], scene: fn()) {
  with_store(length.bytes, () => {
    add_each("first")
    for at, step in steps {
      match step {
        :add => add_each("h{at}")
        :backup => _ = docket("backup")
        :add_during_backup => during_backup(() => add_each("h{at}"))
        :restore => _ = docket("restore 1:1")
      }
    }

    scene()
  })
}

// Oldest first.
fn segment_paths() -> List<Text> { names_in("db/log").words().map(name => "db/log/{name}") }

fn Harm.befall(self, path: Str) {
  match self {
    :missing => remove_file(path)
    :flipped => damage(path)
    :emptied => write_file(path, "")
    :foreign => {
      for command in ["init", addition("first")] { _ = run_command("twin {command}") }
      write_file(path, contents_of("twin/log/1-00000001.segment"))
    }
    :unreadable => deny(path)
  }
}

// The segment that holds the commit on this line of the log.
fn segment_of(line: Str, paths: [Text]) -> Text? {
  (timeline, some(number)) = line.cut('\t').0.cut(':') else panic("not a line of the log")
  own_name = "db/log/{timeline}-{number.pad_start(8, '0')}.segment"
  paths.last_where(path => path <= own_name)
}

test "one bad segment hides only its own commits, and stops no work" (
  length: Length,
  steps: Steps,
  harm: Harm,
  pick: u8,
) with scenarios {
  set_time_limit(120s)
  with_history(length, steps, () => {
    (log, listing, paths) = (docket("log"), docket("list"), segment_paths())
    bad = paths[Int(pick) % paths.size]
    harm.befall(bad)

    rest = log.lines().filter(line => segment_of(line, paths) != bad)
    outcome = run_command("db log")
    expect outcome.stdout.lines() == rest
    expect outcome.exit_code == if rest == log.lines() { 0 } else { 1 }

    expect docket("list") == listing
    for command in ["cancel first", "restore 1:0", "backup", "mark monday"] {
      expect run_command("db {command}").exit_code == 0
    }
  })
}

test "a commit after a bad segment warns exactly if it can't be restored" (
  length: Length,
  steps: Steps,
  harm: Harm,
) with scenarios {
  set_time_limit(120s)
  with_history(length, steps, () => {
    harm.befall(segment_paths().last() else panic("no segment"))
    outcome = run_command("db cancel first")
    expect outcome.exit_code == 0
    commit = outcome.stdout.trim().trim_prefix("committed ")
    is_restorable = run_command("db list --at {commit}").exit_code == 0
    expect outcome.stderr.contains("Take a backup") != is_restorable
  })
}
