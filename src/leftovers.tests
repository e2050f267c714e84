// What `rescue` lists, in histories where commands are killed and leave their files behind.
import random
import server/scenarios { remove_file, run_command }
import ./driver { addition, backup_path, pick_file, with_store, without_saving_manifest }
import ./history { CommitId }

// A `pick` chooses among the acknowledged commits, or among the backups and segments.
type Step =
  | add(is_killed: Bool)
  | restore(pick: u8, is_killed: Bool)
  | backup(is_killed: Bool)
  | lose(pick: u8)

type Steps = List<Step> where it.size <= 12

// A commit that was written, whether or not it was acknowledged. `parent` is a position in the list
// of them, and `mark` is a text that only this commit's record has.
data Commit { id: CommitId, parent: Int?, mark: Text, is_acknowledged: Bool }

fn attempt(command: Str, is_killed: Bool) -> Bool {
  var exit_code = 0
  if is_killed {
    without_saving_manifest(() => exit_code = run_command("db {command}").exit_code)
  } else {
    exit_code = run_command("db {command}").exit_code
  }

  exit_code == 0
}

fn positions(commits: [Commit]) -> List<Int> { List.filled_by(commits.size, at => at) }

fn latest(commits: [Commit]) -> Int {
  commits.find_last_where(commit => commit.is_acknowledged) else panic("1:0 is acknowledged")
}

// Returns the commits that were written, oldest first.
fn take_steps(steps: [Step]) -> List<Commit> {
  var commits: List<Commit> = [
    Commit { id: history.origin, parent: none, mark: "<none>", is_acknowledged: true },
  ]
  for at, step in steps {
    (head, mark) = (latest(commits), "mark-{at}-")
    match step {
      :add(is_killed) => {
        expect attempt("{addition("h{at}")} --note {mark}", is_killed)
        id = CommitId { ..commits[head].id, number: commits[head].id.number + 1 }
        commits.push(Commit { id, parent: head, mark, is_acknowledged: not is_killed })
      }
      :restore(pick, is_killed) => {
        choices = positions(commits).filter(place => commits[place].is_acknowledged)
        fork = choices[Int(pick) % choices.size]
        if attempt("restore {commits[fork].id} --note {mark}", is_killed) {
          timeline = commits[head].id.timeline + 1
          id = CommitId { timeline, number: commits[fork].id.number + 1 }
          commits.push(Commit { id, parent: fork, mark, is_acknowledged: not is_killed })
        }
      }
      :backup(is_killed) => expect attempt("backup", is_killed)
      :lose(pick) => if pick_file(pick) is some(path) { remove_file(path) }
    }
  }

  commits
}

// The positions of the commits that still have a record or a backup.
fn on_disk(commits: [Commit]) -> List<Int> {
  files = driver.all_files()
  positions(commits).filter(at => {
    commit = commits[at]
    (commit.is_acknowledged and files.has(backup_path(commit.id)))
      or files.any(
        (path, contents) => path.ends_with(".segment") and contents.contains(commit.mark)
      )
  })
}

fn comes_after(commits: [Commit], later: Int, earlier: Int) -> Bool {
  parent = commits[later].parent else return false
  commits[later].id.timeline == commits[earlier].id.timeline
    and (parent == earlier or comes_after(commits, parent, earlier))
}

fn check_list(segment_bytes: Int, steps: [Step]) {
  with_store(segment_bytes, () => {
    commits = take_steps(steps)
    found = on_disk(commits)
    ends = found.filter(at => not found.any(other => comes_after(commits, other, at)))
    outcome = run_command("db rescue")
    listed = outcome.stdout.lines()
    expect outcome.exit_code == if found.is_empty() { 1 } else { 0 }

    // No file tells a killed commit from an acknowledged one, so one that's on top of the latest
    // stands for it.
    head = latest(commits)
    if ends.has(head) { expect listed.has("{commits[head].id}") }
    expect listed.all(name => ends.any(at => "{commits[at].id}" == name))

    // With no file lost, the files show where every history ends.
    if steps.any(step => step is :lose(_)) { return }
    var tips = ends.map(at => (commits[at].id.timeline, commits[at].id.number)).sorted()
    for timeline in Set.of(tips.map(tip => tip.0)) {
      expect outcome.stderr.contains("more than one history for timeline {timeline},")
        == (tips.count(tip => tip.0 == timeline) > 1)
    }

    tips.dedup()
    expect listed.join(" ") == tips.map(tip => "{tip.0}:{tip.1}").join(" ")
  })
}

test "rescue lists the end of each history, and so the latest commit" (steps: Steps, is_small: Bool)
    with scenarios {
  set_time_limit(120s)
  check_list(if is_small { 1 } else { 100_000 }, steps)
}

test "rescue lists the end of each history, in long histories" with scenarios {
  set_time_limit(120s)
  var rng = random.new(each(0..8))
  loses_files = each(false, true)
  steps = List.filled_by(36, _ => {
    (pick, is_killed) = (u8(rng.below(256)), rng.below(3) == 0)
    match rng.below(if loses_files { 12 } else { 10 }) {
      0..=4 => Step.add(is_killed)
      5..=7 => :restore(pick, rng.below(3) > 0)
      8 | 9 => :backup(is_killed)
      else => :lose(pick)
    }
  })

  check_list(each(1, 250, 100_000), steps)
}
