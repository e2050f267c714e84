// The list of the store's history, and of the files that hold it.
import bytes { Bytes }
import ./calendar { Label }
import ./history { CommitId, Number, Stamp }
import ./segments { Segment }
import ./timelines { Timelines }

pub data Catalog {
  timelines: Timelines,
  backups: List<Stamp> = [],
  segments: List<Segment> = [],         // oldest first
  points: Map<Text, CommitId> = Map(),  // the named restore points
}

pub Catalog is Bytes

// The catalog of a new store, which has a backup of its empty calendar.
pub fn Catalog.new(origin: Stamp) -> Catalog {
  Catalog { timelines: Timelines.new(), backups: [origin] }
}

pub type PointName = Label where not it.contains(":"), "can't have a colon"

// How the administrator says which commit they mean.
pub type Target = commit(CommitId) | point(PointName)

pub Target is Shown, FromText {
  misfit = "has to be a commit, such as 1:42, or a restore point's name"

  fn text(self) -> Text {
    match self {
      :commit(id) => "{id}"
      :point(name) => name
    }
  }

  fn read(text: Str) -> Target? {
    if CommitId.read(text) is some(id) { :commit(id) } else { :point(try PointName.of(text)) }
  }
}

pub data Unknown { target: Target }

pub Unknown is Shown {
  fn text(self) -> Text {
    match @target {
      :commit(id) => "there's no commit {id}"
      :point(name) => "there's no restore point {name}"
    }
  }
}

// Returns the commit that the target stands for, or the latest one if there's no target.
pub fn Catalog.resolve(self, wanted: Target?) -> CommitId {
  claim if succeeds { @timelines.has(result) }
  claim if succeeds {
    match wanted {
      some(:commit(id)) => result == id
      some(:point(name)) => @points.get(name) == result
      none => result == @timelines.head()
    }
  }

  target = wanted else return @timelines.head()
  commit = match target {
    :commit(id) => id
    :point(name) => @points.get(name) else fail Unknown { target }
  }

  if not @timelines.has(commit) { fail Unknown { target } }
  commit
}

// Records a new segment, or the new end of the latest one.
pub fn Catalog.put_segment(edit self, segment: Segment) {
  if @segments.last()?.first == segment.first { _ = @segments.pop() }
  @segments.push(segment)
}

// The backups that a restore of `target` may start from, newest first.
pub fn Catalog.bases(self, target: CommitId) -> List<Stamp> {
  require @timelines.has(target)
  claim every backup in result {
    @backups.has(backup) and @timelines.leads_to(target, backup.id)
  }

  claim every backup in @backups {
    if @timelines.leads_to(target, backup.id) { result.has(backup) }
  }

  claim every i in 1..result.size { result[i - 1].id.number >= result[i].id.number }

  @backups
    .filter(backup => @timelines.is_ancestor(backup.id, target))
    .sorted_by(backup => -backup.id.number)
}

// Whether a restore of `target` that starts from commit number `base` has to replay this commit.
pub spec fn Catalog.replays(self, base: Int, target: CommitId, commit: CommitId) -> Bool {
  commit.number > base and @timelines.leads_to(target, commit)
}

// Whether this segment holds any commit that such a restore replays.
pub fn Catalog.needs(self, base: Number, target: CommitId, segment: Segment) -> Bool {
  require @timelines.has(target)
  claim every commit: CommitId {
    if segment.holds(commit) and @replays(base, target, commit) { result }
  }

  inherited = @timelines.last_inherited(target, segment.first.timeline) else return false
  last = min(segment.last, inherited)
  last > base and last >= segment.first.number
}
