// Base backups, which are copied while writers go on.
import ./history { CommitId }
import ./manifest { Manifest }
import ./snapshot { Snapshot }
import ./store

// Backs up the latest commit, and returns it. The backup counts only once the manifest lists it.
pub fn make(dir: Path) -> CommitId {
  claim before Manifest.save(_, _) { Snapshot.save returned _ }

  _files = store.hold_files(dir)
  image = store.current(dir)
  image.save(dir, :backup)

  _lock = manifest.lock(dir)
  var state = manifest.load(dir)
  state.catalog.backups.push_unique(image.stamp)
  state.save(dir)
  image.stamp.id
}
