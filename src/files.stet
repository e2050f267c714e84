// The data files in a store's folder, and what can be wrong with them.
import io
import ./history { CommitId }

pub table Kind | folder: Str {
  segment      | "log"
  backup       | "backups"
  checkpoint   | "checkpoints"
}

// A segment is named for its first commit, and a backup or a checkpoint for the commit that it
// holds.
pub data FileId { kind: Kind, commit: CommitId }

pub fn FileId.name(self) -> Text {
  "{@commit.timeline}-{@commit.number.zero_pad(8)}.{@kind.name}"
}

pub FileId is Shown {
  fn text(self) -> Text { "{@kind.folder}/{@name()}" }
}

pub fn FileId.path(self, dir: Path) -> Path { "{dir}/{@kind.folder}/{@name()}" }

pub fn Kind.path(self, dir: Path) -> Path { "{dir}/{@folder}" }

// Why a file that the manifest lists can't be trusted. Each holds an explanation.
pub type Fault = gap(Text) | damaged(Text) | wrong_branch(Text)

pub Fault is Shown {
  fn text(self) -> Text {
    match self {
      :gap(detail) => "gap: {detail}"
      :damaged(detail) => "damaged: {detail}"
      :wrong_branch(detail) => "wrong branch: {detail}"
    }
  }
}

pub fn open(dir: Path, file: FileId) -> io.File {
  io.open(file.path(dir)) catch io.Error { reason: :missing, .. } {
    fail Fault.gap("{file} is missing")
  }
}
