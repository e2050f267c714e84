// Base backups, which are copied while writers go on.
import ./history { CommitId }
import ./manifest { Turn }
import ./snapshot { Snapshot }
import ./store

// Backs up the latest commit, and returns it. The backup counts only once the manifest lists it.
pub fn make(dir: Path) -> CommitId {
  claim before Turn.save(_, _) { Snapshot.save returned _ }

  _files = store.hold_files(dir)
  image = store.current(dir)
  image.save(dir, :backup)

  var turn = manifest.take_turn(dir), state = turn.state
  state.catalog.backups.push_unique(image.stamp)
  turn.save(state)
  image.stamp.id
}
