// Rebuilds the calendar at any commit, from a backup and the log. It changes no file.
import io
import ./catalog { Catalog }
import ./files { Fault }
import ./history { CommitId, Stamp }
import ./segments { Entry }
import ./snapshot { Snapshot }
import ./store { HeldFiles }

pub data Refusal { target: CommitId, fault: Fault }

pub Refusal is Shown {
  fn text(self) -> Text { "commit {@target} can't be restored: {@fault}" }
}

pub fn calendar_at(held: HeldFiles, target: CommitId) -> Snapshot {
  require held.catalog.timelines.has(target)
  claim if succeeds { result.stamp.id == target }
  claim before snapshot.load(_, _, backup) { held.catalog.timelines.leads_to(target, backup.id) }
  claim before replay(_, entry) { held.catalog.timelines.leads_to(target, entry.record.id) }

  replay_log(held, load_base(held, target), target) catch Fault(fault) {
    fail Refusal { target, fault }
  }
}

// Loads the newest backup in the target's ancestry that's intact.
fn load_base(held: HeldFiles, target: CommitId) -> Snapshot {
  require held.catalog.timelines.has(target)

  for backup in held.catalog.bases(target) {
    return snapshot.load(held.dir, :backup, backup) catch e {
      io.print_error("docket: warning: passed over a backup: {e}")
      continue
    }
  }

  fail Fault.gap("no intact backup is left in its ancestry")
}

fn replay_log(held: HeldFiles, take base: Snapshot, target: CommitId) -> Snapshot {
  require held.catalog.timelines.has(target)

  start = base.stamp.id.number
  var image = base
  for segment in held.catalog.segments {
    if not held.catalog.needs(start, target, segment) { continue }
    for entry in segment.load(held.dir) {
      id = entry.record.id
      if id.number > start and held.catalog.timelines.is_ancestor(id, target) {
        image = replay(image, entry)
      }
    }
  }

  if image.stamp.id != target { fail gap_after(image.stamp.id) }
  image
}

fn replay(take image: Snapshot, entry: Entry) -> Snapshot {
  // A record only ever applies to the very calendar that it was committed on.
  claim if succeeds {
    entry.record.parent == old image.stamp and result.stamp == entry.stamp()
  }

  record = entry.record
  if record.parent.id.number > image.stamp.id.number { fail gap_after(image.stamp.id) }
  if record.parent != image.stamp {
    fail Fault.wrong_branch("commit {record.id} wasn't made on top of {image.stamp.id}")
  }

  calendar = image.calendar.after(record.changes) catch conflict {
    fail Fault.damaged("commit {record.id} doesn't apply: {conflict}")
  }

  Snapshot { stamp: entry.stamp(), calendar }
}

fn gap_after(reached: CommitId) -> Fault { :gap("the log after commit {reached} has been pruned") }

// Whether the log has every commit that leads from `base` to `target`. If so, and `base` can be
// restored, then so can `target`. It's much cheaper than rebuilding the calendar to find out.
pub fn log_reaches(dir: Path, catalog: Catalog, base: Stamp, target: CommitId) -> Bool {
  require catalog.timelines.has(target)

  if not catalog.timelines.is_ancestor(base.id, target) { return false }
  var reached = base
  for segment in catalog.segments {
    if not catalog.needs(base.id.number, target, segment) { continue }
    entries = segment.load(dir) catch _ { return false }
    for entry in entries {
      id = entry.record.id
      if id.number > base.id.number and catalog.timelines.is_ancestor(id, target) {
        if entry.record.parent != reached { return false }
        reached = entry.stamp()
      }
    }
  }

  reached.id == target
}
