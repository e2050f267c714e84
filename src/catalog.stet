// The list of the store's history, and of the files that hold it.
import bytes { Bytes }
import ./history { Stamp }
import ./segments { Segment }

pub data Catalog {
  backups: List<Stamp> = [],
  segments: List<Segment> = [],  // oldest first
}

pub Catalog is Bytes

// Records a new segment, or the new end of the latest one.
pub fn Catalog.put_segment(edit self, segment: Segment) {
  if @segments.last()?.first == segment.first { _ = @segments.pop() }
  @segments.push(segment)
}
