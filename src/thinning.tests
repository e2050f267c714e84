// Compares a prune that thins out backups with the same prune without the option.
import random
import server/scenarios { remove_file, run_command, write_file }
import ./driver { addition, all_files, backed_up, backup_path, commit_named, contents_of, damage }
import ./driver { docket, latest_commit, pick_file, succeed, with_store }

type Few = Int where 1 <= it <= 3
type Window = Int where 1 <= it <= 12

// A `pick` chooses among all the commits so far, or among the backups and segments.
type Step =
  | add(then_backs_up: Bool)
  | restore(pick: u8)
  | mark(pick: u8)
  | lose(pick: u8)
  | damage(pick: u8)
  | prune(commits: Window, timelines: Few, backups: Few)

type Steps = List<Step> where it.size <= 16

fn listing_at(commit: Str) -> Text? {
  outcome = run_command("db list --at {commit}")
  if outcome.exit_code == 0 { outcome.stdout } else { none }
}

// Whether the commit can be restored with its own backup moved away.
fn is_surplus(backup: Str) -> Bool {
  path = backup_path(commit_named(backup))
  if not all_files().has(path) { return listing_at(backup) is not none }

  contents = contents_of(path)
  remove_file(path)
  listing = listing_at(backup)
  write_file(path, contents)
  listing is not none
}

// All that an administrator can see, apart from the backups.
fn history_seen(commits: [Text]) -> List<Text?> {
  status = docket("status").lines().filter(line => not line.starts_with("backup of "))
  shown: List<Text?> = [status.join("\n"), docket("list"), run_command("db log").stdout]
  shown + commits.map(commit => listing_at(commit))
}

fn data_files() -> Map<Text, List<u8>> {
  var found = all_files()
  found.retain((path, _) => not path.starts_with("db/manifest"))
  found
}

// The last `count` commits that lead to the latest, by following the forks that `status` gives.
fn recent_commits(count: Int) -> List<Text> {
  status = docket("status")
  var at = commit_named(latest_commit()), recent: List<Text> = ["{at}"]
  while recent.size < count and at.number > 0 {
    parent = CommitId { ..at, number: at.number - 1 }
    fork = status.cut_text("timeline {at.timeline}: forked from ").1.map(rest => rest.cut(',').0)
    at = if fork is some(name) and CommitId.read(name) is some(id) and id.number == parent.number {
      id
    } else {
      parent
    }

    recent.push("{at}")
  }

  recent
}

fn check_prune(commits: [Text], options: Str, window: Int, newest: Few) {
  before = all_files()
  succeed("prune {options}")
  (kept, seen) = (backed_up().words().map(word => "{word}"), history_seen(commits))
  var expected = data_files(), staying = List<Text>()
  var excused = List<Text>()
  recent = recent_commits(window)
  oldest_recent = kept.find_where(backup => recent.has(backup))
  for at, backup in kept {
    may_go = 0 < at < kept.size - newest and at != oldest_recent
    if may_go and is_surplus(backup) {
      _ = expected.swap_remove(backup_path(commit_named(backup)))
    } else {
      staying.push(backup)
      if may_go { excused.push(backup) }
    }
  }

  for path, contents in before { write_file(path, contents) }
  gone = data_files().keys().filter(path => not expected.has(path))
  lines = gone.map(path => "removed {path.trim_prefix("db/")}")
  total = "pruned {gone.size.with_noun("file", "files")}"
  outcome = run_command("db prune {options} --keep-backups {newest}")
  warnings = outcome.stderr.lines()
  warned_of = warnings.filter_map(
    line => line.cut_text("keeping the backup of ").1.map(rest => rest.cut(',').0)
  )
  expect outcome.exit_code == 0 and warned_of.join(" ") == excused.join(" ")
  expect outcome.stdout.lines().sorted().join("\n") == (lines + [total]).sorted().join("\n")
  expect data_files() == expected and backed_up() == staying.join(" ")
  expect history_seen(commits) == seen
}

fn check_history(segment_bytes: Int, steps: [Step]) {
  with_store(segment_bytes, () => {
    var commits: List<Text> = ["1:0"]
    for at, step in steps {
      match step {
        :add(then_backs_up) => {
          succeed(addition("h{at}"))
          if then_backs_up { succeed("backup") }
        }
        :restore(pick) | :mark(pick) => {
          commit = commits[Int(pick) % commits.size]
          command = if step is :mark(_) { "mark m{at}" } else { "restore" }
          if listing_at(commit) is not none { succeed("{command} {commit}") }
        }
        :lose(pick) | :damage(pick) => if pick_file(pick) is some(path) {
          if step is :lose(_) { remove_file(path) } else { damage(path) }
        }
        :prune(window, timelines, newest) => check_prune(
          commits,
          "--keep-commits {window} --keep-timelines {timelines}",
          window,
          newest,
        )
      }

      commits.push_unique(latest_commit())
    }

    check_prune(commits, "", 1000, 1)
  })
}

test "just the surplus goes, and every commit stays in reach" (steps: Steps, is_small: Bool)
    with scenarios {
  set_time_limit(120s)
  check_history(if is_small { 1 } else { 250 }, steps)
}

test "just the surplus goes, and every commit stays in reach, in long histories" with scenarios {
  set_time_limit(120s)
  var rng = random.new(each(0..8))
  steps = List.filled_by(40, _ => {
    pick = u8(rng.below(256))
    match rng.below(20) {
      0..=10 => Step.add(rng.below(3) > 0)
      11..=13 => :restore(pick)
      14 | 15 => :mark(pick)
      16 => :lose(pick)
      17 => :damage(pick)
      else => :prune(rng.below(12) + 1, rng.below(3) + 1, rng.below(3) + 1)
    }
  })

  check_history(each(1, 250), steps)
}

type FirstDay = ordinary | marked | restored

// The same work every day, and a prune every night.
data Routine { commits: Few, backups: Few, window: Window, newest: Few?, first_day: FirstDay }

test "with regular commits, backups and prunes, the log stops growing" (routine: Routine)
    with scenarios {
  set_time_limit(120s)
  thinning = if routine.newest is some(newest) { " --keep-backups {newest}" } else { "" }

  // The segments of two windows and two days, and a restore's, however long it goes on.
  enough = 2 * routine.window + 2 * routine.commits * routine.backups + 1
  with_store(() => {
    var made = 0
    while made < 2 * enough {
      for _ in 0..routine.backups {
        _ = docket("apply", "commit\n".repeat(routine.commits))
        if made == 0 and routine.first_day is :marked { _ = docket("mark first") }
        if made == 0 and routine.first_day is :restored { _ = docket("restore 1:1") }
        _ = docket("backup")
        made += routine.commits
      }

      succeed("prune --keep-commits {routine.window}{thinning}")
      expect driver.names_in("db/log").words().count() <= enough
    }
  })
}
