// How commits are named.
import bytes { Bytes }

pub type TimelineId = Int where it >= 1
pub type Number = Int where it >= 0

// A commit, written TIMELINE:NUMBER. The number counts the commits before it in its ancestry.
pub data CommitId { timeline: TimelineId, number: Number }

pub CommitId is Bytes

pub CommitId is Shown, FromText {
  misfit = "has to be a commit, such as 1:42"

  fn text(self) -> Text { "{@timeline}:{@number}" }

  fn read(text: Str) -> CommitId? {
    (timeline, some(number)) = text.cut(':') else return none
    CommitId.from_digits(timeline, number)
  }
}

pub fn CommitId.from_digits(timeline: Str, number: Str) -> CommitId? {
  CommitId {
    timeline: try TimelineId.of(try timeline.parse_digits(10)),
    number: try Number.of(try number.parse_digits(10)),
  }
}

// The empty calendar that every store starts with.
pub const origin = CommitId { timeline: 1, number: 0 }

// A commit, with a digest of all the history up to it. The digest tells it from a commit of the
// same name in another store, or in a copy of this store that has gone its own way.
pub data Stamp { id: CommitId, digest: u64 }

pub Stamp is Bytes

test "a commit's name reads back" (id: CommitId) { expect CommitId.read("{id}") == id }

test "a commit's name has to be a timeline and a number, with a colon between them" {
  expect CommitId.read(each("", "7", "0:1", "1:-1", "1:", "1:2:3", "1:99999999999999999999"))
    is none
}
