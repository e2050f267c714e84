// Decides which backups are surplus, because a restore can start earlier and replay more.
import ./catalog { Catalog }
import ./history { CommitId, Number, Stamp }
import ./retention { Count }
import ./segments { Segment }
import ./timelines { Timelines }

// The backups between the oldest and the `newest` newest.
pub fn between(backups: [Stamp], newest: Count) -> [Stamp] {
  if backups.size > newest { backups[1..backups.size - newest] } else { [] }
}

// Returns the catalog without the surplus among those backups. `intact` and `sound` list the
// backups and the segments that a restore can rely on.
pub fn thinned(catalog: Catalog, newest: Count, intact: [Stamp], sound: [Segment]) -> Catalog {
  tree = catalog.timelines
  log = catalog.segments.filter(segment => sound.has(segment))
  var backups = copy catalog.backups, bases = backups.filter(backup => intact.has(backup))
  for backup in between(catalog.backups, newest) {
    others = bases.filter(base => base != backup)
    if can_restore(tree, others, log, backup.id) {
      backups.retain(other => other != backup)
      bases = others
    }
  }

  Catalog { ..copy catalog, backups }
}

fn can_restore(tree: Timelines, bases: [Stamp], log: [Segment], target: CommitId) -> Bool {
  require tree.has(target)

  start = unbroken_since(tree, log, target)
  bases.any(base => base.id.number >= start and tree.is_ancestor(base.id, target))
}

// Returns the number of the earliest commit from which the log leads to `target` without a gap.
fn unbroken_since(tree: Timelines, log: [Segment], target: CommitId) -> Int {
  require tree.has(target)

  var start: Int = target.number
  for segment in reverse log {
    commit = CommitId { ..segment.first, number: Number.of(start) else break }
    if segment.holds(commit) and tree.is_ancestor(commit, target) {
      start = segment.first.number - 1
    }
  }

  start
}
