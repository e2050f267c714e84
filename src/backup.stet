// Base backups, which are copied while writers go on.
import ./history { CommitId }
import ./manifest { Turn }
import ./snapshot { Snapshot }
import ./store { HeldFiles }

// Backs up the latest commit, and returns it. The backup counts only once the manifest lists it,
// so until then a prune would take it for a crash's leftover.
pub fn make(held: HeldFiles) -> CommitId {
  claim before Turn.save(_, _) { Snapshot.save returned _ }

  image = store.current(held.dir)
  image.save(held.dir, :backup)

  var turn = manifest.take_turn(held.dir), state = turn.state
  state.catalog.backups.push_unique(image.stamp)
  turn.save(state)
  image.stamp.id
}
