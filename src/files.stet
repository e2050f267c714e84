// The data files in a store's folder, and what can be wrong with them.
import codec
import file_trees
import io
import ./history { CommitId }

pub table Kind | folder: Str {
  segment      | "log"
  backup       | "backups"
  checkpoint   | "checkpoints"
}

// A segment is named for its first commit, and a backup or a checkpoint for the commit that it
// holds.
pub data FileId { kind: Kind, commit: CommitId }

const number_width = 8

pub fn FileId.name(self) -> Text {
  "{@commit.timeline}-{@commit.number.zero_pad(number_width)}.{@kind.name}"
}

pub FileId is Shown {
  fn text(self) -> Text { "{@kind.folder}/{@name()}" }
}

pub fn FileId.path(self, dir: Path) -> Path { "{dir}/{@kind.folder}/{@name()}" }

const pending_mark = ".pending-"
const tag_size = 8

// Where the file can be written before it takes its name. Each call gives another path, since two
// commands may be writing it at once.
pub fn FileId.pending_path(self, dir: Path) -> Path {
  "{dir}/{@kind.folder}/{@name()}{pending_mark}{codec.hex(Random.bytes(tag_size))}"
}

pub fn Kind.path(self, dir: Path) -> Path { "{dir}/{@folder}" }

// Why a file that the manifest lists can't be trusted. Each holds an explanation.
pub type Fault = gap(Text) | damaged(Text) | wrong_branch(Text)

pub Fault is Shown {
  fn text(self) -> Text {
    match self {
      :gap(detail) => "gap: {detail}"
      :damaged(detail) => "damaged: {detail}"
      :wrong_branch(detail) => "wrong branch: {detail}"
    }
  }
}

pub fn open(dir: Path, file: FileId) -> io.File {
  io.open(file.path(dir)) catch io.Error { reason: :missing, .. } {
    fail Fault.gap("{file} is missing")
  }
}

// The files of this kind that are on the disk, whether or not a manifest lists them.
pub fn present(dir: Path, kind: Kind) -> List<FileId> {
  names = io.list_names(kind.path(dir)) catch io.Error { reason: :missing, .. } { return [] }
  names.filter_map(name => kind.file_named(name))
}

// Removes the files of this kind that aren't to be kept, and any that a crash left unfinished.
// Files that the store didn't name are left alone. Returns the names of those that it removed.
pub fn sweep(dir: Path, kind: Kind, keep: Set<Text>) -> List<Text> {
  claim before remove(_, from, name) { from == kind and not keep.has(name) }
  claim never uses io.remove except [remove]

  folder = kind.path(dir)
  names = io.list_names(folder) catch io.Error { reason: :missing, .. } { return [] }
  unwanted = names.filter(name => kind.owns(name) and not keep.has(name))
  for name in unwanted { remove(dir, kind, name) }
  io.sync(folder)
  unwanted
}

fn remove(dir: Path, kind: Kind, name: Text) {
  io.remove("{kind.path(dir)}/{name}", durable: false)
}

fn Kind.owns(self, name: Str) -> Bool {
  file_trees.is_unfinished(name) or @file_named(final_name(name)) is not none
}

// The name that a pending file is meant to take. Any other name is left as it is.
fn final_name(name: Str) -> Str {
  (stem, some(tag)) = name.cut_text(pending_mark) else return name
  if codec.from_hex(tag)?.size == tag_size { stem } else { name }
}

// Undoes `FileId.name`. Each commit calls this for every file, so it builds no text.
fn Kind.file_named(self, name: Str) -> FileId? {
  (timeline, some(rest)) = name.cut('-') else return none
  (number, some(extension)) = rest.cut('.') else return none
  is_padded = number.size == number_width or (number.size > number_width and number[0] != '0')
  if extension != @name or timeline.starts_with("0") or not is_padded { return none }
  FileId { kind: self, commit: try CommitId.from_digits(timeline, number) }
}

test "a file's name reads back" (file: FileId) { expect file.kind.file_named(file.name()) == file }

expect Kind.backup.owns(each("2-00000007.backup", "2-00000007.backup.pending-0123456789abcdef"))
expect not Kind.backup.owns(each("2-00000007.backup.copy", "2-00000007.segment", "mine.backup"))

expect not Kind.backup.owns(
  each("2-00000007.backup.pending-review", "mine.pending-0123456789abcdef")
)

expect not Kind.backup.owns(each("02-00000007.backup", "2-7.backup", "2-000000007.backup"))
