// Restoring a commit, which starts a new timeline from it.
import io
import ./backup
import ./calendar { Label }
import ./catalog { Catalog, Target }
import ./held_files { HeldFiles }
import ./history { CommitId, Stamp }
import ./manifest { Turn }
import ./rebuild
import ./route
import ./salvage
import ./segments { Record }
import ./snapshot { Snapshot }
import ./store { Unreadable }
import ./warnings { warn }

// `left` was the latest commit before the restore, and `head` is the new timeline's first.
pub data Restored { fork: CommitId, left: CommitId, head: CommitId }

// It doesn't need the current calendar, so it also repairs one that's damaged.
pub fn run(dir: Path, target: Target, note: Label?) -> Restored {
  // The new timeline starts from the rebuilt calendar of the commit that was asked for.
  claim before start_timeline(_, image, _) {
    any rebuild.calendar_at(_, commit) returned rebuilt {
      identical(image, rebuilt.image)
        and any Catalog.resolve(_, asked) returned found { asked == target and found == commit }
    }
  }

  claim if succeeds { start_timeline returned _ }
  claim before start_timeline(_, _, _) { last can_leave returned true }

  // Nothing is written until the whole calendar has been rebuilt.
  claim before backup.add(_, _) { rebuild.calendar_at returned _ }
  claim never uses files except [files.read, io.lock, io.sync, backup.add, start_timeline]

  var held = held_files.hold(dir)
  image = rebuild.calendar_at(held, held.catalog.resolve(target)).image

  // Others can commit until the turn is taken, so it tries again if their work isn't secured.
  loop {
    secured = secure_latest(edit held, image.stamp)
    var turn = held.take_turn()
    if can_leave(turn, secured) { return start_timeline(edit turn, image, note) }
  }
}

// A commit that can be restored, or one of which no copy is left.
type Secured = restorable(Stamp) | lost(CommitId)

// A restore replaces the current calendar, which is the only copy of the latest commit if the log
// has a hole. This backs it up in that case, while writers go on. `fork` is known to be restorable.
fn secure_latest(edit held: HeldFiles, fork: Stamp) -> Secured {
  head = held.refresh().head  // Others may have committed during the rebuild, or the last try.
  hole = why_unrestorable(held, head.id, fork) else return :restorable(head)
  match last_copy(edit held) {
    :lost(unreadable) => {
      warn("{hole}, and its calendar is lost too: {unreadable.fault}")
      :lost(unreadable.head)
    }

    // Another restore has come first, and dealt with the hole. Only `fork` is known to be
    // restorable, so `can_leave` follows the log from there.
    :found(latest) if latest.stamp.id.timeline != head.id.timeline => :restorable(fork)
    :found(latest) => {
      backup.add(held, latest)
      warn("{hole}. Backed up commit {latest.stamp.id} before leaving it")
      :restorable(latest.stamp)
    }
  }
}

// Returns none if `commit` can be restored from the backups and the log.
fn why_unrestorable(held: HeldFiles, commit: CommitId, fork: Stamp) -> Text? {
  // Following the log from the fork is quickest, unless a later backup saves reading most of it.
  has_later_backup = held.catalog.bases(commit).any(base => base.id.number > fork.id.number)
  if not has_later_backup and route.log_reaches(held.dir, held.catalog, fork, commit) {
    return none
  }

  _ = rebuild.calendar_at(held, commit) catch hole { return "{hole}" }
  none
}

type LastCopy = found(Snapshot) | lost(Unreadable)

// Reads the current calendar, or salvages it if its checkpoint is bad. A file that the disk won't
// read is a failure, and not a loss, since it may still hold the calendar.
fn last_copy(edit held: HeldFiles) -> LastCopy {
  latest = store.current(held.dir) catch Unreadable(unreadable) {
    // Salvage needs the manifest's latest changes, and the list of files from the same moment.
    state = held.refresh()
    salvage.current(held, state) else return :lost(unreadable)
  }

  :found(latest)
}

// Whether replacing the current calendar loses nothing. Others may have committed or restored since
// it was secured.
fn can_leave(turn: Turn, secured: Secured) -> Bool {
  head = turn.state.head.id
  match secured {
    :restorable(stamp) => route.log_reaches(turn.dir, turn.state.catalog, stamp, head)
    :lost(commit) => commit == head
  }
}

// The new timeline's first commit changes no hearing. It records the restore, and links the
// timeline to its fork point's digest.
fn start_timeline(edit turn: Turn, take image: Snapshot, note: Label?) -> Restored {
  claim before Turn.save(_, _) { segments.start returned _ }
  claim if succeeds { Turn.save returned _ }

  // The new current calendar is the rebuilt one, on a new timeline that forks from its commit.
  claim before Turn.save(_, next) {
    tree = next.catalog.timelines
    tree.all.size == old turn.state.catalog.timelines.all.size + 1
      and tree.parent(next.head.id) == image.stamp.id
      and next.checkpoint == next.head
      and next.recent.is_empty()
      and any Snapshot.save(saved, _, kind) returned _ {
        kind is :checkpoint
          and saved.stamp == next.head
          and identical(saved.calendar, image.calendar)
      }
  }

  var catalog = turn.state.catalog
  (fork, left) = (image.stamp, turn.state.head.id)
  id = catalog.timelines.branch(fork.id)
  record = Record { id, parent: fork, time: Clock.now(), changes: [], note }
  segment = store.start_segment(turn, record)
  catalog.put_segment(segment)
  store.save_with_checkpoint(edit turn, catalog, Snapshot { ..image, stamp: segment.last_stamp() })
  Restored { fork: fork.id, left, head: id }
}
