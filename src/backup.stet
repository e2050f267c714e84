// Base backups, which are copied while writers go on.
import ./held_files { HeldFiles }
import ./history { CommitId }
import ./manifest { Manifest, Turn }
import ./snapshot { Pending, Snapshot }
import ./store

// Backs up the latest commit, and returns it.
pub fn make(dir: Path) -> CommitId {
  held = held_files.hold(dir)
  image = store.current(dir)
  add(held, image)
  image.stamp.id
}

// A backup counts only once the manifest lists it. Until then a prune would take it for a crash's
// leftover, so the files have to be held.
pub fn add(held: HeldFiles, image: Snapshot) {
  claim before Turn.save(_, _) {
    Snapshot.save_pending returned _ and Pending.put_in_place returned _
  }

  // A backup of a commit that the manifest has lost would pass for the next one of that name, or
  // replace that one's backup, or make the manifest look out of date.
  claim before Pending.put_in_place(_) {
    any Manifest.check_still_has(state, _, commit) returned _ {
      commit == image.stamp
        and any HeldFiles.take_turn(_) returned turn { identical(turn.state, state) }
    }
  }

  pending = image.save_pending(held.dir)

  var turn = held.take_turn(), state = turn.state
  turn.state.check_still_has(held.dir, image.stamp)
  pending.put_in_place()
  state.catalog.backups.push_unique(image.stamp)
  turn.save(state)
}
