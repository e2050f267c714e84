// Removes the files that no retained restore point needs.
import io
import ./files { FileId, Kind }
import ./history { Stamp }
import ./manifest { Manifest, Turn }
import ./retention { Policy }
import ./snapshot
import ./store

// Returns the paths that it removed, relative to the store.
pub fn run(dir: Path, policy: Policy) -> List<Text> {
  // A crash can't leave a manifest that lists a file which pruning has removed.
  claim before io.remove(_, _) { Turn.save returned _ }

  held = store.hold_files(dir, alone: true)
  intact = held.catalog.backups.filter(backup => is_intact(dir, backup))

  // Writers have to wait from here, or a segment that one was starting would look like a leftover.
  var turn = manifest.take_turn(dir), state = turn.state
  state.catalog = retention.pruned(state.catalog, policy, intact)
  turn.save(state)

  var removed = List<Text>()
  for kind in Kind.all {
    keep = Set.of(listed_files(turn.state, kind).map(file => file.name()))
    for name in files.sweep(dir, kind, keep) { removed.push("{kind.folder}/{name}") }
  }

  removed
}

fn is_intact(dir: Path, backup: Stamp) -> Bool {
  _ = snapshot.load(dir, :backup, backup) catch e {
    io.print_error("docket: warning: not relying on a backup: {e}")
    return false
  }

  true
}

fn listed_files(state: Manifest, kind: Kind) -> List<FileId> {
  match kind {
    :segment => state.catalog.segments.map(segment => segment.file())
    :backup => state.catalog.backups.map(backup => FileId { kind, commit: backup.id })
    :checkpoint => [store.checkpoint_file(state)]
  }
}
