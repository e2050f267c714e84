// The list of the store's history, and of the files that hold it.
import bytes { Bytes }
import ./history { CommitId, Number, Stamp }
import ./segments { Segment }
import ./timelines { Timelines }

pub data Catalog {
  timelines: Timelines,
  backups: List<Stamp> = [],
  segments: List<Segment> = [],  // oldest first
}

pub Catalog is Bytes

// The catalog of a new store, which has a backup of its empty calendar.
pub fn Catalog.new(origin: Stamp) -> Catalog {
  Catalog { timelines: Timelines.new(), backups: [origin] }
}

pub type Unknown = commit(CommitId)

pub Unknown is Shown {
  fn text(self) -> Text {
    match self {
      :commit(id) => "there's no commit {id}"
    }
  }
}

pub fn Catalog.resolve(self, target: CommitId) -> CommitId {
  claim if succeeds { @timelines.has(result) }

  if not @timelines.has(target) { fail Unknown.commit(target) }
  target
}

// Records a new segment, or the new end of the latest one.
pub fn Catalog.put_segment(edit self, segment: Segment) {
  if @segments.last()?.first == segment.first { _ = @segments.pop() }
  @segments.push(segment)
}

// The backups that a restore of `target` may start from, newest first.
pub fn Catalog.bases(self, target: CommitId) -> List<Stamp> {
  require @timelines.has(target)
  claim every backup in result {
    @backups.has(backup) and @timelines.leads_to(target, backup.id)
  }

  claim every backup in @backups {
    if @timelines.leads_to(target, backup.id) { result.has(backup) }
  }

  claim every i in 1..result.size { result[i - 1].id.number >= result[i].id.number }

  @backups
    .filter(backup => @timelines.is_ancestor(backup.id, target))
    .sorted_by(backup => -backup.id.number)
}

// Whether a restore of `target` that starts from commit number `base` has to replay this commit.
pub spec fn Catalog.replays(self, base: Int, target: CommitId, commit: CommitId) -> Bool {
  commit.number > base and @timelines.leads_to(target, commit)
}

// Whether this segment holds any commit that such a restore replays.
pub fn Catalog.needs(self, base: Number, target: CommitId, segment: Segment) -> Bool {
  require @timelines.has(target)

  // An ancestry takes in each timeline from its start, so the earliest candidate decides.
  if segment.last <= base { return false }
  earliest = CommitId { ..segment.first, number: max(segment.first.number, base + 1) }
  earliest.number <= segment.last and @timelines.is_ancestor(earliest, target)
}
