// Named restore points, which pruning spares until they're unmarked.
import ./catalog { PointName, Target, Unknown }
import ./held_files
import ./history { CommitId }
import ./manifest
import ./rebuild

pub data NameTaken { name: Text, commit: CommitId }

pub NameTaken is Shown {
  fn text(self) -> Text { "{@name} already names commit {@commit}" }
}

// Names the target, or else the latest commit. It refuses a commit that can't be restored.
pub fn mark(dir: Path, name: PointName, target: Target?) -> CommitId {
  held = held_files.hold(dir)
  commit = held.catalog.resolve(target)
  _ = rebuild.calendar_at(held, commit)

  var turn = held.take_turn(), state = turn.state
  if state.catalog.points.get(name) is some(named) and named != commit {
    fail NameTaken { name, commit: named }
  }

  state.catalog.points[name] = commit
  turn.save(state)
  commit
}

pub fn unmark(dir: Path, name: PointName) {
  var turn = manifest.take_turn(dir), state = turn.state
  if state.catalog.points.swap_remove(name) is none { fail Unknown { target: :point(name) } }
  turn.save(state)
}
