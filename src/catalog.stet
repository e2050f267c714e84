// The list of the store's history, and of the files that hold it.
import bytes { Bytes }
import ./history { Stamp }
import ./segments { Segment }
import ./timelines { Timelines }

pub data Catalog {
  timelines: Timelines,
  backups: List<Stamp> = [],
  segments: List<Segment> = [],  // oldest first
}

pub Catalog is Bytes

// The catalog of a new store, which has a backup of its empty calendar.
pub fn Catalog.new(origin: Stamp) -> Catalog {
  Catalog { timelines: Timelines.new(), backups: [origin] }
}

// Records a new segment, or the new end of the latest one.
pub fn Catalog.put_segment(edit self, segment: Segment) {
  if @segments.last()?.first == segment.first { _ = @segments.pop() }
  @segments.push(segment)
}
