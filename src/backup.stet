// Base backups, which are copied while writers go on.
import ./history { CommitId }
import ./manifest { Turn }
import ./snapshot { Snapshot }
import ./store { HeldFiles }

// Backs up the latest commit, and returns it.
pub fn make(dir: Path) -> CommitId {
  held = store.hold_files(dir)
  image = store.current(dir)
  add(held, image)
  image.stamp.id
}

// A backup counts only once the manifest lists it. Until then a prune would take it for a crash's
// leftover, so the files have to be held.
pub fn add(held: HeldFiles, image: Snapshot) {
  claim before Turn.save(_, _) { Snapshot.save returned _ }

  image.save(held.dir, :backup)

  var turn = manifest.take_turn(held.dir), state = turn.state
  state.catalog.backups.push_unique(image.stamp)
  turn.save(state)
}
