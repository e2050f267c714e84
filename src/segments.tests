import system { FakeDisk }
import ./history { TimelineId }

with Fs, Disk, FileInfo, FileControl = FakeDisk.new()

fn record_after(parent: Stamp, timeline: TimelineId, note: Label) -> Record {
  id = CommitId { timeline, number: parent.id.number + 1 }
  Record { id, parent, time: Moment.epoch(), changes: [:cancel("a")], note }
}

// Writes a segment with a commit for each note, and returns it with its bytes.
fn write_segment(timeline: TimelineId, notes: [Label]) -> (Segment, List<u8>) {
  root = Stamp { id: history.origin, digest: 0 }
  var segment = start("db", record_after(root, timeline, notes[0]))
  for note in notes[1..] {
    segment = segment.extended("db", record_after(segment.last_stamp(), timeline, note))
  }

  (segment, io.read(segment.file().path("db")))
}

test "what a crash left after the last commit is ignored, and then replaced" {
  (segment, contents) = write_segment(1, ["a", "b"])
  io.save(segment.file().path("db"), contents + List.filled(each(1, 500), u8(7)))
  expect segment.load("db").size == 2

  longer = segment.extended("db", record_after(segment.last_stamp(), 1, "c"))
  expect longer.load("db").filter_map(entry => entry.record.note).join(" ") == "a b c"
  expect io.read(segment.file().path("db")).size == longer.size
}

test "a change to any byte is damage, and no cut goes unnoticed" {
  (segment, contents) = write_segment(1, ["a", "b"])
  for at in 0..contents.size {
    var changed = copy contents
    changed[at] ^= 1
    expect segment.decode(changed) fails Fault.damaged(_)
    expect segment.decode(contents[..at]) fails Fault.damaged(_) | Fault.gap(_)
  }
}

test "a missing record is a gap" {
  (segment, contents) = write_segment(1, ["a", "b"])
  boundary = frame.first(contents)?.size else panic("no frame")
  expect segment.decode(contents[..boundary]) fails Fault.gap(
    "log/1-00000001.segment ends before commit 1:2"
  )
  expect segment.decode(contents[boundary..]) fails Fault.gap(
    "log/1-00000001.segment has commit 1:2 where 1:1 belongs"
  )
}

test "records of another timeline, or of a copy that went its own way, are refused" {
  (segment, contents) = write_segment(1, ["a", "b"])
  expect segment.decode(write_segment(2, ["a", "b"]).1) fails Fault.wrong_branch(_)
  expect segment.decode(write_segment(1, ["a", "x"]).1) fails Fault.wrong_branch(_)

  // The last record is the right one, but it's spliced onto another first record.
  (_, other_start) = write_segment(1, ["x"])
  expect segment.decode(other_start + contents[other_start.size..]) fails Fault.wrong_branch(_)
}
