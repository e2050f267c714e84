// Walks the log along one commit's ancestry.
import ./catalog { Catalog }
import ./files { Fault }
import ./history { CommitId, Number, Stamp }
import ./segments { Entry, Record, Segment }

// The commits that lead to `target`, after the one that's numbered `start`. To walk it, read each
// of its segments in turn. What to do about a bad segment or a missing commit is up to the caller,
// who has to hold the files, or have a writer's turn.
pub data Route { catalog: read Catalog, start: Number, target: CommitId }
  where catalog.timelines.has(target)

// The listed segments that have any of its commits, oldest first.
pub fn Route.segments(self) -> List<Segment> {
  @catalog.segments.filter(segment => @catalog.needs(@start, @target, segment))
}

// Reads a segment, and returns just the records that are on the route, oldest first.
pub fn Route.entries_in(self, dir: Path, segment: Segment) -> List<Entry> {
  var entries = segment.load(dir)
  entries.retain(entry => @includes(entry.record.id))
  entries
}

fn Route.includes(self, commit: CommitId) -> Bool {
  commit.number > @start and @catalog.timelines.is_ancestor(commit, @target)
}

// Fails unless this is the very next commit after `reached`.
pub fn check_follows(record: Record, reached: Stamp) {
  previous = record.id.number - 1
  if previous > reached.id.number { fail gap_after(reached.id) }
  if previous < reached.id.number or record.parent != reached {
    fail Fault.wrong_branch("commit {record.id} wasn't made on top of {reached.id}")
  }
}

// Fails unless a walk that has got as far as `reached` is at its end.
pub fn Route.check_finished(self, reached: Stamp) {
  if reached.id != @target { fail gap_after(reached.id) }
}

fn gap_after(reached: CommitId) -> Fault { :gap("the log after commit {reached} has been pruned") }

// Whether the log has every commit that leads from `base` to `target`. If so, and `base` can be
// restored, then so can `target`. It's much cheaper than rebuilding the calendar to find out.
pub fn log_reaches(dir: Path, catalog: Catalog, base: Stamp, target: CommitId) -> Bool {
  require catalog.timelines.has(target)

  if not catalog.timelines.is_ancestor(base.id, target) { return false }
  _ = follow_log(dir, catalog, base, target, _ => {}) catch _ { return false }
  true
}

// Visits the record of each commit after `base` that leads to `target`, oldest first, and returns
// the target's stamp. It fails at a bad segment or a missing commit.
pub fn follow_log(
  dir: Path,
  catalog: Catalog,
  base: Stamp,
  target: CommitId,
  visit: fn(Record),
) -> Stamp {
  require catalog.timelines.has(target)

  route = Route { catalog, start: base.id.number, target }
  var reached = base
  for segment in route.segments() {
    for entry in route.entries_in(dir, segment) {
      check_follows(entry.record, reached)
      visit(entry.record)
      reached = entry.stamp()
    }
  }

  route.check_finished(reached)
  reached
}
