// Removes the files that no retained restore point needs.
import io
import ./files { FileId, Kind }
import ./freshness
import ./history { Stamp }
import ./manifest { Manifest, Turn }
import ./retention { Policy }
import ./snapshot
import ./store

// Returns the paths that it removed, relative to the store.
pub fn run(dir: Path, policy: Policy) -> List<Text> {
  // A crash can't leave a manifest that lists a file which pruning has removed.
  claim before io.remove(_, _) { Turn.save returned _ }

  // An old manifest would make later history look like a crash's leftovers.
  claim before Turn.save(turn, _) {
    any freshness.check(_, checked) returned _ { identical(checked, turn.state) }
  }

  // It saves what `retention.pruned` keeps of the latest catalog, and spares every file in that.
  claim before Turn.save(turn, next) {
    any retention.pruned(catalog, used, _) returned kept {
      identical(catalog, turn.state.catalog) and used == policy and identical(next.catalog, kept)
    }
  }

  claim Turn.save.calls.size <= 1
  claim before files.sweep(_, kind, keep) {
    any Turn.save(_, saved) returned _ { has_all_listed(keep, saved, kind) }
  }

  // It relies on no backup that it hasn't just read.
  claim before retention.pruned(_, _, intact) {
    every backup in intact { was_read(backup) }
  }

  held = store.hold_files(dir, alone: true)
  intact = held.catalog.backups.filter(backup => is_intact(dir, backup))

  // Writers have to wait from here, or a segment that one was starting would look like a leftover.
  var turn = manifest.take_turn(dir), state = turn.state
  freshness.check(dir, turn.state)
  state.catalog = retention.pruned(state.catalog, policy, intact)
  turn.save(state)

  var removed = List<Text>()
  for kind in Kind.all {
    keep = Set.of(listed_files(turn.state, kind).map(file => file.name()))
    for name in files.sweep(dir, kind, keep) { removed.push("{kind.folder}/{name}") }
  }

  removed
}

// Whether these names include that of each file of this kind that the manifest lists.
spec fn has_all_listed(names: Set<Text>, state: Manifest, kind: Kind) -> Bool {
  match kind {
    :segment => every segment in state.catalog.segments { names.has(segment.file().name()) }
    :backup => every backup in state.catalog.backups {
      names.has(FileId { kind, commit: backup.id }.name())
    }
    :checkpoint => names.has(FileId { kind, commit: state.checkpoint.id }.name())
  }
}

spec fn was_read(backup: Stamp) -> Bool {
  any snapshot.load(_, kind, stamp) returned _ { kind is :backup and stamp == backup }
}

fn is_intact(dir: Path, backup: Stamp) -> Bool {
  claim if result { was_read(backup) }

  _ = snapshot.load(dir, :backup, backup) catch e {
    io.print_error("docket: warning: not relying on a backup: {e}")
    return false
  }

  true
}

fn listed_files(state: Manifest, kind: Kind) -> List<FileId> {
  match kind {
    :segment => state.catalog.segments.map(segment => segment.file())
    :backup => state.catalog.backups.map(backup => FileId { kind, commit: backup.id })
    :checkpoint => [store.checkpoint_file(state)]
  }
}
