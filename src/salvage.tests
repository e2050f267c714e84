// A restore that finds the checkpoint damaged, along with any of the backups and segments.
import random
import server/scenarios { remove_file, run_command }
import ./driver { addition, all_files, backup_path, damage, docket, names_in, segment_path }
import ./driver { with_store }
import ./history { CommitId }
import ./store

// `bulk` is a commit that writes a checkpoint. A `pick` chooses among all the commits so far.
type Step = add | bulk | backup | restore(pick: u8)
type Steps = List<Step> where it.size <= 8
type Picks = List<u8> where it.size <= 6

// `made_by` lists the commits that changed its calendar, oldest first. A restore isn't one of them.
data Commit { id: CommitId, made_by: List<CommitId> }

// The checkpoint has the first `checkpointed` of the changes that made the latest calendar.
data Model { commits: List<Commit>, checkpointed: Int = 0 }

fn Model.head(self) -> Commit { @commits[@commits.size - 1] }

fn Model.take_step(edit self, step: Step) {
  head = @head()
  match step {
    :add | :bulk => {
      name = "h{@commits.size}"
      padding = if step is :bulk { store.max_recent_changes } else { 0 }
      _ = docket(
        "apply",
        "{addition(name)}\n{"move {name} 2027-03-02T09:30\n".repeat(padding)}commit",
      )
      id = CommitId { ..head.id, number: head.id.number + 1 }
      @commits.push(Commit { id, made_by: head.made_by + [id] })
      if step is :bulk { @checkpointed = head.made_by.size + 1 }
    }
    :backup => _ = docket("backup")
    :restore(pick) => {
      fork = @commits[Int(pick) % @commits.size]
      _ = docket("restore {fork.id}")
      id = CommitId { timeline: head.id.timeline + 1, number: fork.id.number + 1 }
      @checkpointed = fork.made_by.size
      @commits.push(Commit { ..fork, id })
    }
  }
}

// Whether these files and the manifest have the latest calendar between them: a backup has some of
// its changes and no others, and the log has the rest of those that went into the checkpoint.
fn Model.is_held_by(self, sound: [Text]) -> Bool {
  changes = @head().made_by
  @commits.any(base => {
    done = base.made_by.size
    sound.has(backup_path(base.id))
      and changes.first_items(done) == base.made_by
      and changes[done..max(done, @checkpointed)].all(id => sound.has(segment_path(id)))
  })
}

// Each commit has its own segment. The backup of 1:0 is spared, so that there's something to
// restore.
fn check_restore(steps: [Step], picks: [u8]) {
  with_store(() => {
    var model = Model { commits: [Commit { id: history.origin, made_by: [] }] }
    for step in steps { model.take_step(step) }
    (head, listing) = (model.head().id, docket("list"))

    damage("db/checkpoints/{names_in("db/checkpoints")}")
    var sound =
      all_files().keys().filter(path => path.ends_with(".segment") or path.ends_with(".backup"))
    for pick in picks {
      path = sound[Int(pick) % sound.size]
      if path == backup_path(history.origin) { continue }
      if pick < 128 { damage(path) } else { remove_file(path) }
      sound.retain(other => other != path)
    }

    outcome = run_command("db restore 1:0")
    expect outcome.exit_code == 0
    expect outcome.stderr.contains("its calendar is lost too") != model.is_held_by(sound)
    if model.is_held_by(sound) { expect run_command("db list --at {head}").stdout == listing }
  })
}

test "the latest calendar is called lost only if the files don't hold it" (
  steps: Steps,
  picks: Picks,
) with scenarios {
  set_time_limit(120s)
  check_restore(steps, picks)
}

test "the latest calendar is called lost only if the files don't hold it, after many restores"
    with scenarios {
  set_time_limit(120s)
  var rng = random.new(each(0..150))
  steps = List.filled_by(10, at => match rng.below(8) {
    0 | 1 => Step.add
    2 => :bulk
    3 | 4 => :backup
    else => :restore(u8(rng.below(at + 1)))
  })

  check_restore(steps, List.filled_by(rng.below(10), _ => u8(rng.below(256))))
}
