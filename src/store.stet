// Creating a store, reading its current calendar, and committing transactions.
import file_trees
import io
import ./calendar { Calendar, Change, Label }
import ./catalog { Catalog }
import ./files { Fault, FileId }
import ./freshness
import ./held_files
import ./history { CommitId, Stamp }
import ./manifest { Manifest, SegmentBytes, Turn }
import ./segments { Record, Segment }
import ./snapshot { Snapshot }
import ./warnings { warn }

// The manifest is rewritten at every commit, so it carries at most this many changes before they
// go into a new checkpoint.
pub const max_recent_changes = 200

pub data NotEmpty { dir: Text }

pub NotEmpty is Shown {
  fn text(self) -> Text { "{@dir} isn't empty, so no store was made there" }
}

pub fn create(dir: Path, segment_bytes: SegmentBytes) {
  io.make_folders(dir)
  manifest.create(dir, () => lay_out(dir, segment_bytes))
}

// Makes all of a new store's files but the manifest, and returns that.
fn lay_out(dir: Path, segment_bytes: SegmentBytes) -> Manifest {
  if not io.walk(dir, is_left_by_create).all(entry => is_left_by_create(entry.name)) {
    fail NotEmpty { dir: dir.display() }
  }

  // The random digest sets this store's history apart from every other's.
  digest = Random.bytes(8).le64(0) else panic("eight bytes hold a u64")
  head = Stamp { id: history.origin, digest }
  empty = Snapshot { stamp: head, calendar: Calendar {} }
  empty.save(dir, :checkpoint)
  empty.save(dir, :backup)
  for name in [held_files.lock_name, manifest.turnstile] { io.save("{dir}/{name}", []) }
  Manifest { segment_bytes, head, checkpoint: head, catalog: Catalog.new(head) }
}

// Whether an interrupted `create` may have left this path, which is relative to the store.
fn is_left_by_create(path: Str) -> Bool {
  path == held_files.lock_name
    or path == manifest.turnstile
    or file_trees.is_unfinished(path.cut_last('/').1 else path)
    or files.Kind.all.any(kind => {
      kind is not :segment
        and (path == kind.folder or path == "{FileId { kind, commit: history.origin }}")
    })
}

// Returns the calendar as of the latest commit. Writers go on while it's being read.
pub fn current(dir: Path) -> Snapshot {
  claim never uses io.lock except [open_current]

  (state, checkpoint) = open_current(dir)
  calendar_at_head(state, checkpoint)
}

// The same, for a caller that has a writer's turn.
pub fn current_in(turn: Turn) -> Snapshot {
  calendar_at_head(turn.state, open_checkpoint(turn.dir, turn.state))
}

// Once it's open, the checkpoint can be read without the lock, even if a writer removes it.
fn open_current(dir: Path) -> (Manifest, io.File) {
  _lock = manifest.lock(dir, shared: true)
  state = manifest.load(dir)
  checkpoint = open_checkpoint(dir, state)
  (state, checkpoint)
}

pub fn checkpoint_file(state: Manifest) -> FileId {
  FileId { kind: :checkpoint, commit: state.checkpoint.id }
}

// The current calendar's own files can't be trusted.
pub data Unreadable { head: CommitId, fault: Fault }

pub Unreadable is Shown {
  fn text(self) -> Text { "{@fault}. To rebuild the calendar, restore {@head}" }
}

fn open_checkpoint(dir: Path, state: Manifest) -> io.File {
  files.open(dir, checkpoint_file(state)) catch Fault(fault) {
    fail Unreadable { head: state.head.id, fault }
  }
}

fn calendar_at_head(state: Manifest, checkpoint: io.File) -> Snapshot {
  claim if succeeds {
    result.stamp == state.head and any snapshot.decode(_, _, _) returned base {
      base.stamp == state.checkpoint and base.calendar.becomes(state.recent, result.calendar)
    }
  }

  (file, head) = (checkpoint_file(state), state.head.id)
  base = snapshot.decode(checkpoint.read_all(), file, state.checkpoint) catch Fault(fault) {
    fail Unreadable { head, fault }
  }

  calendar = base.calendar.after(state.recent) catch conflict {
    fail Unreadable { head, fault: :damaged("the manifest doesn't fit {file}: {conflict}") }
  }

  Snapshot { stamp: state.head, calendar }
}

// Commits transactions. It keeps the calendar between them, and reads it again if anyone else has
// committed or restored.
pub type Writer { dir: Path, latest: Snapshot? = none }

pub fn Writer.new(take dir: Path) -> Writer { Writer { dir } }

// Makes all of the changes or none. The commit is durable once this returns.
pub fn Writer.commit(edit self, changes: [Change], note: Label?) -> CommitId {
  claim if succeeds { commit returned _ }
  claim before commit(_, was, made, _) {
    made == changes and any Writer.take_latest(_, _) returned latest { identical(latest, was) }
  }

  var turn = manifest.take_turn(@dir)
  now = commit(edit turn, @take_latest(turn), changes, note)
  id = now.stamp.id
  @latest = now
  id
}

fn Writer.take_latest(edit self, turn: Turn) -> Snapshot {
  match @latest.take() {
    some(latest) if latest.stamp == turn.state.head => latest
    else => current_in(turn)
  }
}

// Commits in a turn that the caller has taken, so that the changes can depend on the current
// calendar, `was`. Returns the new one.
pub fn commit(edit turn: Turn, take was: Snapshot, changes: [Change], note: Label?) -> Snapshot {
  proved require was.stamp == turn.state.head
  claim before Turn.save(_, _) { segments.start returned _ or Segment.extended returned _ }
  claim if succeeds { Turn.save returned _ }

  // The log, the manifest and any new checkpoint each get the whole transaction.
  claim before segments.start(_, record) { records_next(old turn.state, record, changes) }
  claim before Segment.extended(_, _, record) { records_next(old turn.state, record, changes) }
  claim before Turn.save(saving, next) {
    adds_to_recent(saving.state, changes, next)
      or has_checkpoint_with(old was.calendar, changes, next)
  }

  var state = turn.state
  calendar = was.calendar.after(changes)

  id = state.catalog.timelines.advance()
  record = Record { id, parent: state.head, time: Clock.now(), changes, note }
  segment = if open_segment(turn.dir, state) is some(open) {
    extend_segment(turn, open, record)
  } else {
    start_segment(turn, record)
  }

  state.catalog.put_segment(segment)
  now = Snapshot { stamp: Stamp { id, digest: segment.digest }, calendar }
  if state.recent.size + changes.size > max_recent_changes {
    save_with_checkpoint(edit turn, state.catalog, now)
  } else {
    state.head = now.stamp
    state.recent.extend(changes)
    turn.save(state)
  }

  now
}

// Whether this record has these changes, and follows the latest commit.
spec fn records_next(state: Manifest, record: Record, changes: [Change]) -> Bool {
  record.changes == changes and record.parent == state.head
}

spec fn adds_to_recent(state: Manifest, changes: [Change], next: Manifest) -> Bool {
  next.checkpoint == state.checkpoint and next.recent == state.recent + changes
}

// Whether the calendar of `next` is a checkpoint, which was saved with these changes made.
spec fn has_checkpoint_with(was: Calendar, changes: [Change], next: Manifest) -> Bool {
  next.checkpoint == next.head
    and next.recent.is_empty()
    and any Snapshot.save(saved, _, kind) returned _ {
      kind is :checkpoint and saved.stamp == next.head and was.becomes(changes, saved.calendar)
    }
}

// Returns the segment that the next commit should go in, or none if it should start a new one.
// Either way, it warns if a restore of that commit would need the latest segment and that's bad.
fn open_segment(dir: Path, state: Manifest) -> Segment? {
  segment = try state.catalog.segments.last()
  if segment.last_stamp() != state.head or state.catalog.backups.has(state.head) { return none }

  _ = segment.load(dir) catch e {
    warn("{e}. Take a backup, so that new commits can be restored")
    return none
  }

  // A restore from a backup shouldn't depend on a segment that's mostly from before it.
  spans_backup = state.catalog.backups.any(backup => segment.holds(backup.id))
  if spans_backup or segment.size >= state.segment_bytes { none } else { segment }
}

// Both ways of logging a record write over whatever lies in its place. That may be later history,
// so each first checks that the manifest isn't out of date.
pub fn start_segment(turn: Turn, record: Record) -> Segment {
  file = FileId { kind: :segment, commit: record.id }
  freshness.check_before_writing(turn.dir, turn.state, file, 0)
  segments.start(turn.dir, record)
}

fn extend_segment(turn: Turn, segment: Segment, record: Record) -> Segment {
  freshness.check_before_writing(turn.dir, turn.state, segment.file(), segment.size)
  segment.extended(turn.dir, record)
}

// Makes `now` the current calendar, with a checkpoint of its own.
pub fn save_with_checkpoint(edit turn: Turn, take catalog: Catalog, now: Snapshot) {
  proved require turn.state.may_be_replaced_by(Manifest { ..turn.state, head: now.stamp, catalog })
  proved require not identical(catalog.timelines, turn.state.catalog.timelines)
  claim before Turn.save(_, _) { Snapshot.save returned _ }
  claim before io.remove(_, _) { Turn.save returned _ }
  claim before files.sweep(_, kind, keep) {
    kind is :checkpoint and keep.has(FileId { kind, commit: now.stamp.id }.name())
  }

  now.save(turn.dir, :checkpoint)
  turn.save(Manifest { ..turn.state, head: now.stamp, checkpoint: now.stamp, recent: [], catalog })

  // The commit has been made, so a failure to tidy up mustn't be reported as its failure.
  keep = Set.of([checkpoint_file(turn.state).name()])
  _ = files.sweep(turn.dir, :checkpoint, keep) catch e {
    warn("an old checkpoint wasn't removed: {e}")
  }
}
