// Tells an old manifest from one that a kill has left a commit behind.
//
// A record is only written once a durable manifest has its parent, and a backup once one has its
// commit. So no kill leaves a file that refers to a commit that the manifest doesn't know.
import bytes
import io
import ./files { Fault, FileId, Kind }
import ./frame
import ./history { CommitId, Number, Stamp, TimelineId }
import ./manifest { Manifest }
import ./segments { Record, Segment }
import ./snapshot

pub data OutOfDate { file: FileId, unknown: CommitId }

pub OutOfDate is Shown {
  fn text(self) -> Text {
    "the manifest is out of date: {@file} shows a commit {@unknown} that it doesn't know. "
      + "Put a current copy back, or get the calendar out with `rescue`"
  }
}

// Fails if a file shows that the manifest is out of date, or else if the disk won't read one that
// might. The caller has to hold the manifest's lock.
pub fn check(dir: Path, state: Manifest) {
  var unread: io.Error? = none
  for kind in [Kind.backup, Kind.segment] {
    present = files.present(dir, kind) catch e {
      unread = e
      continue
    }

    for suspect in suspects(state, present) {
      suspect.check(dir, state) catch io.Error(e) { unread = e }
    }
  }

  if unread is some(cause) { fail cause }
}

// The calendar outlives its backups and log, so most work goes on past what the disk won't read.
pub fn check_skipping_unreadable(dir: Path, state: Manifest) {
  check(dir, state) catch io.Error(_) {}
}

// Writing at `offset` destroys whatever the file has from there on, so that takes the full check.
pub fn check_before_writing(dir: Path, state: Manifest, file: FileId, offset: Size) {
  if io.stat(file.path(dir)) is some(found) and found.size > offset { check(dir, state) }
}

// A file that may show later history, from byte `from` on. If the manifest lists it, that takes for
// granted that it begins with the `listed` records.
data Suspect { file: FileId, from: Size = 0, listed: Segment? = none }

// Every commit runs the check, so it can't read the whole log. But later history can only be in a
// file that's named for an unknown commit, or at the end of a timeline's last segment.
fn suspects(state: Manifest, present: [FileId]) -> List<Suspect> {
  var last_listed = Map<TimelineId, Segment>()
  for segment in state.catalog.segments { last_listed[segment.first.timeline] = segment }

  // If the manifest is a clone's, its latest commit may be in another segment than it says.
  head = state.head.id
  around_head = present
    .filter(file => file.commit.timeline == head.timeline and file.commit.number <= head.number)
    .max_by(file => file.commit.number)

  present.filter_map(file => {
    first = file.commit
    is_known = state.catalog.timelines.has(first)
    if file.kind is :backup {
      if is_known { none } else { Suspect { file } }
    } else if last_listed.get(first.timeline) is some(listed) and listed.first == first {
      Suspect { ..records_after(state, file, listed.last, listed.size), listed }
    } else if not is_known or file == around_head {
      records_after(state, file, try Number.of(first.number - 1), 0)
    } else {
      none
    }
  })
}

// The part of a segment that follows commit `number`, and begins at `offset`. Its first record can
// show nothing if it follows an earlier commit than the latest. That one is skipped, because a
// killed transaction of any size can lie there for good.
fn records_after(state: Manifest, file: FileId, number: Number, offset: Size) -> Suspect {
  parent = CommitId { ..file.commit, number }
  skips_first = parent != state.head.id and state.catalog.timelines.has(parent)
  Suspect { file, from: if skips_first { offset + frame.header_size } else { offset } }
}

fn Suspect.check(self, dir: Path, state: Manifest) {
  if @file.kind is :backup {
    image = snapshot.load_unlisted(dir, @file) catch Fault(_) { return }
    check_known(state, @file, image.stamp)
  } else {
    @check_records(dir, state)
  }
}

// It looks for a record at every byte, so that a damaged one doesn't hide those after it.
fn Suspect.check_records(self, dir: Path, state: Manifest) {
  size = io.stat(@file.path(dir))?.size else return
  from = if @listed is some(listed) and not seems_as_listed(dir, listed, size) { 0 } else { @from }
  end = min(size - frame.header_size, state.segment_bytes)  // No record is added to a full segment.
  if from >= end { return }

  log = io.open(@file.path(dir))
  headers = log.read_exact(from, end - from + frame.header_size) else fail log.error(:changed)
  var at: Int = from
  while at < end {
    if frame.stated_size(headers[at - from..]) is some(length)
        and frame.header_size < length <= size - at
        and record_at(log, at, length) is some(record) {
      check_known(state, @file, record.parent)
      at += length
    } else {
      at += 1
    }
  }
}

// Whether a file of this size begins with the listed records. If it has others in their place,
// later history can be anywhere in it. Nearly always it has just the listed size, and then it isn't
// read.
fn seems_as_listed(dir: Path, listed: Segment, size: Int) -> Bool {
  if size <= listed.size { return size == listed.size }
  start = io.open(listed.file().path(dir)).read_exact(0, listed.size) else return false
  start.contains(listed.digest.le_bytes())
}

fn record_at(log: io.File, at: Int, length: Int) -> Record? {
  framed = log.read_exact(at, length) else fail log.error(:changed)
  bytes.try_decode<Record>(try frame.unwrap(framed))
}

// The manifest knows its latest commit by its digest, and the others by their names.
fn check_known(state: Manifest, file: FileId, commit: Stamp) {
  is_known = if commit.id == state.head.id {
    commit == state.head
  } else {
    state.catalog.timelines.has(commit.id)
  }

  if not is_known { fail OutOfDate { file, unknown: commit.id } }
}
