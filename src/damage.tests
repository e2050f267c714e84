// Histories in which backups and segments are lost or damaged along the way.
import random
import server/scenarios { remove_file, run_command }
import ./driver { addition, all_files, damage, docket, names_in, pick_file, succeed, with_store }

// A `pick` chooses among all the commits so far, or among the backups and segments.
type Step =
  | add
  | backup
  | restore(pick: u8, loses_checkpoint: Bool)
  | prune
  | lose(pick: u8)
  | damage(pick: u8)

type Steps = List<Step> where it.size <= 16

data Commit { timeline: Int, number: Int, listing: Text }

fn Commit.name(self) -> Text { "{@timeline}:{@number}" }

// Whether it can be restored. If it can, that has to give its own calendar.
fn Commit.is_restorable(self) -> Bool {
  outcome = run_command("db list --at {@name()}")
  if outcome.exit_code == 0 {
    expect outcome.stdout == @listing
  } else {
    expect outcome.exit_code == 1 and outcome.stderr.contains("can't be restored")
  }

  outcome.exit_code == 0
}

// `rescue` reaches whatever a restore does, and never gives another calendar.
fn Commit.check_rescue(self) {
  outcome = run_command("db rescue {@name()}")
  if outcome.exit_code == 0 {
    ids = @listing.lines().filter_map(line => line.split('\t').get(2))
    additions = ids.map(id => "{addition(id)}\n").join("")
    expect outcome.stdout == "{additions}commit 'rescued {@name()}'\n"
  } else {
    expect outcome.exit_code == 1 and outcome.stdout == "" and not @is_restorable()
  }
}

// Damages the checkpoint, and returns whether the latest calendar surely can still be worked out.
// The manifest has every change since the checkpoint, so its calendar or any later one is enough.
fn lose_checkpoint(commits: [Commit], restorable: [Commit]) -> Bool {
  name = names_in("db/checkpoints")
  damage("db/checkpoints/{name}")
  number = name.cut('.').0.last_bytes(8).to_int() else panic("not a checkpoint's name")
  timeline = commits[commits.size - 1].timeline
  enough = commits.filter(commit => commit.timeline == timeline and commit.number >= number)
  restorable.any(commit => enough.any(other => other.listing == commit.listing))
}

// Returns the commits that have to be restorable afterward.
fn take_step(edit commits: List<Commit>, step: Step) -> List<Commit> {
  var kept = commits.filter(commit => commit.is_restorable())
  head = commits[commits.size - 1]
  match step {
    :add => {
      id = "h{commits.size.zero_pad(3)}"
      succeed(addition(id))
      listing = "{head.listing}2027-03-01T09:30\t4B\t{id}\tDoe\n"
      commits.push(Commit { ..head, number: head.number + 1, listing })
    }
    :backup => {
      succeed("backup")
      kept.push(head)
    }
    :restore(pick, loses_checkpoint) => {
      fork = commits[Int(pick) % commits.size]
      if kept.has(fork) {
        if not loses_checkpoint or lose_checkpoint(commits, kept) { kept.push(head) }
        succeed("restore {fork.name()}")
        first = Commit { ..fork, timeline: head.timeline + 1, number: fork.number + 1 }
        commits.push(first)
        kept.push(first)
      } else {
        before = all_files()
        expect run_command("db restore {fork.name()}").exit_code == 1 and all_files() == before
      }
    }
    :prune => {
      succeed("prune --keep-commits 1 --keep-timelines 100")
      kept.retain(commit => commits.last_where(last => last.timeline == commit.timeline) == commit)
    }
    :lose(pick) | :damage(pick) => {
      if pick_file(pick) is some(path) {
        if step is :lose(_) { remove_file(path) } else { damage(path) }
      }

      kept.clear()
    }
  }

  kept
}

fn check_history(segment_bytes: Int, steps: [Step]) {
  with_store(segment_bytes, () => {
    var commits: List<Commit> = [Commit { timeline: 1, number: 0, listing: "" }]
    for step in steps {
      for commit in take_step(edit commits, step) { expect commit.is_restorable() }
      expect docket("list") == commits[commits.size - 1].listing
    }

    before = all_files()
    for commit in commits { commit.check_rescue() }
    expect all_files() == before
  })
}

test "no command adds to what damage has lost" (steps: Steps, is_small: Bool) with scenarios {
  set_time_limit(120s)
  check_history(if is_small { 1 } else { 250 }, steps)
}

test "no command adds to what damage has lost, in long histories" with scenarios {
  set_time_limit(120s)
  var rng = random.new(each(0..6))
  loses_checkpoints = each(false, true)
  steps = List.filled_by(36, _ => {
    pick = u8(rng.below(256))
    match rng.below(12) {
      0..=3 => Step.add
      4 | 5 => :backup
      6..=8 => :restore(pick, loses_checkpoints)
      9 => :prune
      10 => :lose(pick)
      else => :damage(pick)
    }
  })

  check_history(each(1, 250), steps)
}
