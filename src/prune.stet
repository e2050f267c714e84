// Removes the files that no retained restore point needs.
import io
import ./catalog { Catalog }
import ./files { FileId, Kind }
import ./freshness
import ./held_files { HeldFiles }
import ./history { Stamp }
import ./manifest { Manifest, Turn }
import ./retention { Policy }
import ./segments { Segment }
import ./snapshot
import ./store
import ./thinning
import ./warnings { warn }

// Returns the paths that it removed, relative to the store.
pub fn run(dir: Path, policy: Policy) -> List<Text> {
  // A crash can't leave a manifest that lists a file which pruning has removed.
  claim before io.remove(_, _) { Turn.save returned _ }

  // An old manifest would make later history look like a crash's leftovers.
  claim before Turn.save(turn, _) {
    any freshness.check(_, checked) returned _ { identical(checked, turn.state) }
  }

  // It saves what the policy keeps of the latest catalog, thinned out only if that was asked for,
  // and spares every file in that.
  claim before Turn.save(turn, next) {
    any retention.pruned(catalog, used, _) returned kept {
      identical(catalog, turn.state.catalog)
        and used == policy
        and (policy.newest_backups is not none or identical(next.catalog, kept))
        and any thinning.thinned(from, thinned_by, _, _) returned thinner {
          identical(from, kept)
            and thinned_by == policy
            and identical(next.catalog, thinner.catalog)
        }
    }
  }

  claim Turn.save.calls.size <= 1
  claim before files.sweep(_, kind, keep) {
    any Turn.save(_, saved) returned _ { has_all_listed(keep, saved, kind) }
  }

  // It relies on no backup that it hasn't just read.
  claim before retention.pruned(_, _, intact) {
    every backup in intact { was_read(backup) }
  }

  // Nor does it thin out backups on the strength of a file that it hasn't just read.
  claim before thinning.thinned(_, _, intact, sound) {
    (every backup in intact { was_read(backup) })
      and every segment in sound { segment_was_read(segment) }
  }

  held = held_files.hold(dir, alone: true)
  intact = held.catalog.backups.filter(backup => is_intact(dir, backup))
  prove every backup in intact { held.catalog.backups.has(backup) }

  // Only thinning relies on the log, so a plain prune needn't read it.
  sound: List<Segment> = if policy.newest_backups is none {
    []
  } else {
    sound_segments(held, intact)
  }

  // Writers have to wait from here, or a segment that one was starting would look like a leftover.
  var turn = held.take_turn(), state = turn.state
  freshness.check(dir, turn.state)
  state.catalog = still_needed(state.catalog, policy, intact, sound)
  turn.save(state)

  var removed = List<Text>()
  for kind in Kind.all {
    keep = Set.of(listed_files(turn.state, kind).map(file => file.name()))
    prove has_all_listed(keep, turn.state, kind)
    for name in files.sweep(dir, kind, keep) { removed.push("{kind.folder}/{name}") }
  }

  removed
}

// What the policy keeps of the catalog. It warns of each backup that thinning has to leave.
fn still_needed(catalog: Catalog, policy: Policy, intact: [Stamp], sound: [Segment]) -> Catalog {
  proved require every backup in intact { catalog.backups.has(backup) }

  thinner = thinning.thinned(retention.pruned(catalog, policy, intact), policy, intact, sound)
  for backup in thinner.irreplaceable {
    warn(
      "keeping the backup of {backup.id}, since that commit can't be restored from an earlier one"
    )
  }

  thinner.catalog
}

// Whether these names include that of each file of this kind that the manifest lists.
spec fn has_all_listed(names: Set<Text>, state: Manifest, kind: Kind) -> Bool {
  match kind {
    :segment => every segment in state.catalog.segments { names.has(segment.file().name()) }
    :backup => every backup in state.catalog.backups {
      names.has(FileId { kind, commit: backup.id }.name())
    }
    :checkpoint => names.has(FileId { kind, commit: state.checkpoint.id }.name())
  }
}

spec fn was_read(backup: Stamp) -> Bool {
  any snapshot.load(_, kind, stamp) returned _ { kind is :backup and stamp == backup }
}

spec fn segment_was_read(segment: Segment) -> Bool {
  any Segment.load(loaded, _) returned _ { loaded == segment }
}

fn is_intact(dir: Path, backup: Stamp) -> Bool {
  claim if result { was_read(backup) }

  _ = snapshot.load(dir, :backup, backup) catch e {
    warn("not relying on a backup: {e}")
    return false
  }

  true
}

// The segments that can be read, and that a restore wouldn't take for the wrong branch: they agree
// with these backups, and with each other, on every commit's digest. Writers may go on meanwhile,
// since they never add to a segment that leads up to a listed backup.
fn sound_segments(held: HeldFiles, intact: [Stamp]) -> List<Segment> {
  claim every segment in result { segment_was_read(segment) }

  var digests = Map.of(intact, backup => (backup.id, backup.digest))
  held.catalog.segments.filter(segment => {
    entries = segment.load(held.dir) catch _ { return false }
    stamps = entries.map(entry => entry.record.parent) + [segment.last_stamp()]
    stamps.all(stamp => digests.get_or_insert(stamp.id, stamp.digest) == stamp.digest)
  })
}

fn listed_files(state: Manifest, kind: Kind) -> List<FileId> {
  match kind {
    :segment => state.catalog.segments.map(segment => segment.file())
    :backup => state.catalog.backups.map(backup => FileId { kind, commit: backup.id })
    :checkpoint => [store.checkpoint_file(state)]
  }
}
