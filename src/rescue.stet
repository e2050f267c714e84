// Gets a calendar out of the backups and the log alone, when no manifest can be trusted.
import io
import ./files { FileId, Kind }
import ./history { CommitId, Stamp, TimelineId }
import ./segments
import ./snapshot

// Where a commit's record is, and what it was committed on.
data Link { file: FileId, parent: Stamp }

// The sound backups and records in a folder. Commits are told apart by their stamps, since one that
// was killed before it was acknowledged leaves its name to the next.
data Survey { backups: Map<Stamp, FileId> = Map(), records: Map<Stamp, Link> = Map() }

fn warn(problem: Str) { io.print_error("docket: warning: {problem}") }

fn survey(dir: Path) -> Survey {
  var found = Survey {}
  each_file(dir, :backup, file => {
    found.backups[snapshot.load_unlisted(dir, file).stamp] = file
  })

  each_file(dir, :segment, file => {
    (entries, ending) = segments.read_sound_part(dir, file)
    for entry in entries {
      found.records[entry.stamp()] = Link { file, parent: entry.record.parent }
    }

    if ending is some(fault) { fail fault }
  })

  found
}

// Warns of each failure, and carries on.
fn each_file(dir: Path, kind: Kind, visit: fn(FileId) fails files.Fault | io.Error) {
  present = files.present(dir, kind) catch e { return warn("{e}") }
  for file in present {
    visit(file) catch e { warn("{e}") }
  }
}

pub data NothingFound { dir: Text }

pub NothingFound is Shown {
  fn text(self) -> Text { "there's no sound backup or log record in {@dir}" }
}

// The highest commit of each timeline that has a sound backup or record, lowest timeline first.
pub fn tips(dir: Path) -> List<CommitId> {
  claim never uses files except [files.read]

  found = survey(dir)
  var highest = Map<TimelineId, CommitId>()
  for stamp in found.backups.keys() + found.records.keys() {
    edit tip = highest.get_or_insert(stamp.id.timeline, stamp.id)
    tip.number = max(tip.number, stamp.id.number)
  }

  if highest.is_empty() { fail NothingFound { dir: dir.display() } }
  highest.values().sorted_by(tip => tip.timeline)
}
