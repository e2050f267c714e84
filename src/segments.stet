// The log. A segment file holds consecutive commits of one timeline, each in a frame.
//
// A record names its parent's digest, and its own digest is its frame's checksum. So the digest
// that the manifest keeps for a segment's last record vouches for every record before it.
import bytes { Bytes }
import io
import ./calendar { Change, Label }
import ./files { Fault, FileId, Kind }
import ./frame
import ./history { CommitId, Number, Stamp }

pub data Record { id: CommitId, parent: Stamp, time: Moment, changes: List<Change>, note: Label? }

pub Record is Bytes { is_saved = true }

// A record that was read back, with its digest.
pub data Entry { record: Record, digest: u64 }

pub fn Entry.stamp(self) -> Stamp { Stamp { id: @record.id, digest: @digest } }

// What the manifest knows of a segment. Any bytes past `size` were never committed.
pub data Segment { first: CommitId, last: Number, digest: u64, size: Size }

pub Segment is Bytes

pub fn Segment.file(self) -> FileId { FileId { kind: :segment, commit: @first } }

pub fn Segment.holds(self, commit: CommitId) -> Bool {
  commit.timeline == @first.timeline and @first.number <= commit.number <= @last
}

pub fn Segment.last_stamp(self) -> Stamp {
  Stamp { id: CommitId { timeline: @first.timeline, number: @last }, digest: @digest }
}

// Durably starts a segment with this record, in place of any that a crash left under that name.
pub fn start(dir: Path, record: Record) -> Segment {
  claim if succeeds { io.save(durable: true) returned _ }

  payload = bytes.encode(record)
  framed = frame.wrap(payload)
  digest = frame.checksum(payload)
  segment = Segment { first: record.id, last: record.id.number, digest, size: framed.size }
  io.make_folders(Kind.segment.path(dir))
  io.save(segment.file().path(dir), framed)
  segment
}

// Durably adds this record, in place of anything that a crash left after the last commit.
pub fn Segment.extended(self, dir: Path, record: Record) -> Segment {
  claim if succeeds { io.Appender.add returned _ }
  claim after io.Appender.add(_, _) returned _ { fails or io.Appender.sync returned _ }

  payload = bytes.encode(record)
  var log = io.open_appender(@file().path(dir))
  log.cut_to(@size)
  log.add(frame.wrap(payload))
  log.sync()
  Segment { ..self, last: record.id.number, digest: frame.checksum(payload), size: log.size }
}

pub fn Segment.load(self, dir: Path) -> List<Entry> { @decode(files.open(dir, @file()).read_all()) }

// Whether it has this very commit, and not just one of that name.
pub fn Segment.has_record_of(self, dir: Path, commit: Stamp) -> Bool {
  last = @last_stamp()
  if last.id == commit.id {
    last == commit
  } else {
    @load(dir).any(entry => entry.stamp() == commit)
  }
}

// Returns all of the segment's commits, or fails if any of them can't be trusted.
pub fn Segment.decode(self, contents: [u8]) -> List<Entry> {
  file = @file()
  var entries = List<Entry>(), at: Size = 0
  for number in @first.number..=@last {
    expected = CommitId { timeline: @first.timeline, number }
    if at == contents.size { fail Fault.gap("{file} ends before commit {expected}") }
    at += read_next(file, contents[at..], edit entries)
  }

  if entries.last()?.digest != @digest {
    fail Fault.wrong_branch("{file} comes from another store's history")
  }

  entries
}

// Reads a segment without a manifest. Returns its records up to the first bad one, and what's wrong
// with that.
pub fn read_sound_part(dir: Path, file: FileId) -> (List<Entry>, Fault?) {
  contents = files.open(dir, file).read_all()
  var entries = List<Entry>(), at: Size = 0
  while at < contents.size or entries.is_empty() {
    at += read_next(file, contents[at..], edit entries) catch fault { return (entries, fault) }
  }

  (entries, none)
}

// Adds the record that `rest` begins with to the file's earlier ones, and returns its size.
fn read_next(file: FileId, rest: [u8], edit entries: List<Entry>) -> Size {
  expected = CommitId { ..file.commit, number: file.commit.number + entries.size }
  found =
    frame.first(rest) else fail Fault.damaged("{file} fails its checksum at commit {expected}")
  record = bytes.try_decode<Record>(found.payload)
    else fail Fault.damaged("{file} holds no record for commit {expected}")

  if record.id != expected {
    detail = "{file} has commit {record.id} where {expected} belongs"
    if record.id.timeline != expected.timeline { fail Fault.wrong_branch(detail) }
    fail Fault.gap(detail)
  }

  if entries.last() is some(previous) and record.parent != previous.stamp() {
    fail Fault.wrong_branch("commit {expected} in {file} doesn't follow the one before it")
  }

  entries.push(Entry { record, digest: found.checksum })
  found.size
}
