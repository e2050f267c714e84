// Whatever is wrong with one segment, and wherever it is, the commands that can do without it do.
import server/scenarios { remove_file, run_command, write_file }
import ./driver { SegmentLength, add_each, addition, commit_named, contents_of, damage, deny }
import ./driver { docket, during_backup, names_in, segment_path, with_store }

type Step = add | backup | add_during_backup | restore
type Steps = List<Step> where it.size <= 6
type Harm = missing | flipped | emptied | foreign | unreadable

fn with_history(length: SegmentLength, steps: [Step], scene: fn()) {
  with_store(length.bytes, () => {
    add_each("first")
    for at, step in steps {
      match step {
        :add => add_each("h{at}")
        :backup => _ = docket("backup")
        :add_during_backup => _ = during_backup(() => add_each("h{at}"))
        :restore => _ = docket("restore 1:1")
      }
    }

    scene()
  })
}

// Oldest first.
fn segment_paths() -> List<Text> { names_in("db/log").words().map(name => "db/log/{name}") }

fn Harm.befall(self, path: Str) {
  match self {
    :missing => remove_file(path)
    :flipped => damage(path)
    :emptied => write_file(path, "")
    :foreign => {
      for command in ["init", addition("first")] { _ = run_command("twin {command}") }
      write_file(path, contents_of("twin/log/1-00000001.segment"))
    }
    :unreadable => deny(path)
  }
}

// The segment that holds the commit on this line of the log.
fn segment_of(line: Str, paths: [Text]) -> Text? {
  own_name = segment_path(commit_named(line.cut('\t').0))
  paths.last_where(path => path <= own_name)
}

test "one bad segment hides only its own commits, and stops no work" (
  length: SegmentLength,
  steps: Steps,
  harm: Harm,
  pick: u8,
) with scenarios {
  set_time_limit(120s)
  with_history(length, steps, () => {
    (log, listing, paths) = (docket("log"), docket("list"), segment_paths())
    bad = paths[Int(pick) % paths.size]
    harm.befall(bad)

    rest = log.lines().filter(line => segment_of(line, paths) != bad)
    outcome = run_command("db log")
    expect outcome.stdout.lines() == rest
    expect outcome.exit_code == if rest == log.lines() { 0 } else { 1 }

    expect docket("list") == listing
    for command in ["cancel first", "restore 1:0", "backup", "mark monday"] {
      expect run_command("db {command}").exit_code == 0
    }
  })
}

test "a commit after a bad segment warns exactly if it can't be restored" (
  length: SegmentLength,
  steps: Steps,
  harm: Harm,
) with scenarios {
  set_time_limit(120s)
  with_history(length, steps, () => {
    harm.befall(segment_paths().last() else panic("no segment"))
    outcome = run_command("db cancel first")
    expect outcome.exit_code == 0
    commit = outcome.stdout.trim().trim_prefix("committed ")
    is_restorable = run_command("db list --at {commit}").exit_code == 0
    expect outcome.stderr.contains("Take a backup") != is_restorable
  })
}
