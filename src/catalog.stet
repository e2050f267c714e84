// The list of the store's history, and of the files that hold it.
import bytes { Bytes }
import ./segments { Segment }

pub data Catalog {
  segments: List<Segment> = [],  // oldest first
}

pub Catalog is Bytes
