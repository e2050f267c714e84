// Works out the current calendar without its checkpoint, or the log since then, so that a restore
// can back it up before replacing it.
import ./calendar { Calendar }
import ./files { Fault }
import ./held_files { HeldFiles }
import ./history { CommitId, Stamp }
import ./manifest { Manifest }
import ./route { Route }
import ./segments { Record }
import ./snapshot { Snapshot }
import ./timelines { Timelines }

// The manifest has every change since the checkpoint, so any calendar from then on will do. Returns
// none if there's no such calendar, and fails if the disk won't read a file that might give one.
pub fn current(held: HeldFiles, state: Manifest) -> Snapshot? {
  require held.catalog.timelines.has(state.head.id)

  // The backup of a restore has its fork point's calendar, so it may help from another branch too.
  tree = held.catalog.timelines
  bases = held.catalog.backups
    .filter(backup => tree.is_ancestor(tree.before_restores(backup.id), state.head.id))
    .sorted_by(backup => -tree.before_restores(backup.id).number)

  for backup in bases {
    base = snapshot.load(held.dir, :backup, backup) catch Fault(_) { continue }
    calendar = try redo_changes(held, base, tree.before_restores(state.checkpoint.id))
    return Snapshot { stamp: state.head, calendar: calendar.caught_up(state.recent) }
  }

  none
}

// Makes whichever of the changes up to `target` the backup doesn't have yet, or returns none if the
// log has lost one. Unlike a replay, it can do without the records of restores.
fn redo_changes(held: HeldFiles, take base: Snapshot, target: CommitId) -> Calendar? {
  tree = held.catalog.timelines
  route = Route { catalog: held.catalog, start: tree.before_restores(base.stamp.id).number, target }
  var reached = base.stamp, calendar = take base.calendar
  for segment in route.segments() {
    entries = route.entries_in(held.dir, segment) catch Fault(_) { continue }
    for entry in entries {
      Record { parent, changes, .. } = entry.record
      if not has_same_calendar(tree, parent, reached) { return none }
      calendar = calendar.after(changes) catch _ { return none }
      reached = entry.stamp()
    }
  }

  if tree.before_restores(reached.id).number >= target.number { calendar } else { none }
}

// Whether these are one commit, or only restores come between them.
fn has_same_calendar(tree: Timelines, one: Stamp, other: Stamp) -> Bool {
  if one.id == other.id { return one == other }
  tree.before_restores(one.id) == tree.before_restores(other.id)
}
