// Restoring a commit, which starts a new timeline from it.
import ./calendar { Label }
import ./catalog { Target }
import ./history { CommitId }
import ./manifest { Turn }
import ./rebuild
import ./segments { Record }
import ./snapshot { Snapshot }
import ./store

// `left` was the latest commit before the restore, and `head` is the new timeline's first.
pub data Restored { fork: CommitId, left: CommitId, head: CommitId }

// It doesn't read the current calendar, so it also repairs one that's damaged.
pub fn run(dir: Path, target: Target, note: Label?) -> Restored {
  // Nothing is written until the whole calendar has been rebuilt.
  claim before start_timeline(_, _, _) { rebuild.calendar_at returned _ }
  claim never uses files except [files.read, store.hold_files, start_timeline]

  held = store.hold_files(dir)
  image = rebuild.calendar_at(held, held.catalog.resolve(target))
  start_timeline(dir, image, note)
}

// The new timeline's first commit changes no hearing. It records the restore, and links the
// timeline to its fork point's digest.
fn start_timeline(dir: Path, take image: Snapshot, note: Label?) -> Restored {
  claim before Turn.save(_, _) { segments.start returned _ }
  claim if succeeds { Turn.save returned _ }

  var turn = manifest.take_turn(dir)  // Writers may have committed during the rebuild.
  var catalog = turn.state.catalog
  (fork, left) = (image.stamp, turn.state.head.id)
  id = catalog.timelines.branch(fork.id)
  segment = segments.start(dir, Record { id, parent: fork, time: Clock.now(), changes: [], note })
  catalog.put_segment(segment)
  store.save_with_checkpoint(edit turn, catalog, Snapshot { ..image, stamp: segment.last_stamp() })
  Restored { fork: fork.id, left, head: id }
}
