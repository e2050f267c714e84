// A full copy of the calendar at one commit. Backups and checkpoints both hold one.
import bytes { Bytes }
import io
import ./calendar { Calendar }
import ./files { Fault, FileId, Kind }
import ./frame
import ./history { Stamp }

pub data Snapshot { stamp: Stamp, calendar: Calendar }

pub Snapshot is Bytes { is_saved = true }

pub fn Snapshot.save(self, dir: Path, kind: Kind) {
  claim if succeeds { io.save(durable: true) returned _ }

  @write(kind.path(dir), FileId { kind, commit: @stamp.id }.path(dir))
}

// A backup that's on the disk under a name that nothing reads. A prune removes one that's left
// there.
pub type Pending { path: Path, place: Path }

pub fn Snapshot.save_pending(self, dir: Path) -> Pending {
  claim if succeeds { io.save(durable: true) returned _ }

  file = FileId { kind: :backup, commit: @stamp.id }
  path = file.pending_path(dir)
  @write(Kind.backup.path(dir), path)
  Pending { path, place: file.path(dir) }
}

fn Snapshot.write(self, folder: Path, path: Path) {
  io.make_folders(folder)
  io.save(path, frame.wrap(bytes.encode(self)))
}

pub fn Pending.put_in_place(self) {
  claim if succeeds { io.rename(durable: true) returned _ }

  io.rename(@path, @place)
}

pub fn load(dir: Path, kind: Kind, expected: Stamp) -> Snapshot {
  file = FileId { kind, commit: expected.id }
  decode(files.open(dir, file).read_all(), file, expected)
}

// Loads a file without a manifest, so with no digest to expect.
pub fn load_unlisted(dir: Path, file: FileId) -> Snapshot {
  decode_unlisted(files.open(dir, file).read_all(), file)
}

pub fn decode(contents: [u8], file: FileId, expected: Stamp) -> Snapshot {
  claim if succeeds { result.stamp == expected }

  found = decode_unlisted(contents, file)
  if found.stamp != expected {
    fail Fault.wrong_branch("{file} comes from another store's history")
  }

  found
}

fn decode_unlisted(contents: [u8], file: FileId) -> Snapshot {
  payload = frame.unwrap(contents) else fail Fault.damaged("{file} fails its checksum")
  found = bytes.try_decode<Snapshot>(payload) else fail Fault.damaged("{file} holds no calendar")
  if found.stamp.id != file.commit {
    fail Fault.wrong_branch("{file} holds commit {found.stamp.id}, not {file.commit}")
  }

  found
}
