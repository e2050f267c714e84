// Which commits an undo is of, and whether they can be undone.
import ./catalog { Catalog }
import ./history { CommitId }

// The commits from `first` to `last`, with the word that named them.
pub data Range { first: CommitId, last: CommitId, typed: Text }

pub Range is Shown, FromText {
  misfit = "has to be a commit, such as 1:42, or a range, such as 1:42..1:45"

  fn text(self) -> Text { @typed }

  fn read(text: Str) -> Range? {
    (first, last) = text.cut_text("..")
    Range { first: try CommitId.read(first), last: try CommitId.read(last else first), typed: text }
  }
}

pub type Ranges = List<Range> where it.size > 0

pub type Refusal =
  | off_branch(commit: CommitId, latest: CommitId)
  | backwards(Range)
  | origin
  | restore(CommitId)

pub Refusal is Shown {
  fn text(self) -> Text {
    match self {
      :off_branch(commit, latest) =>
        "commit {commit} isn't in the ancestry of the latest commit, {latest}"
      :backwards(range) => "the range {range} runs backwards"
      :origin => "commit {history.origin} is the empty calendar, which can't be undone"
      :restore(commit) => "commit {commit} is a restore, which can't be undone"
    }
  }
}

// `base` is the commit before the earliest of them.
pub data Selection { commits: Set<CommitId>, base: CommitId }

pub fn select(catalog: Catalog, ranges: Ranges) -> Selection {
  var commits = Set<CommitId>(), earliest = ranges[0].first
  for range in ranges {
    check(catalog, range)
    for number in range.first.number..=range.last.number {
      commits.add(CommitId { ..range.last, number })
    }

    if range.first.number < earliest.number { earliest = range.first }
  }

  Selection { commits, base: CommitId { ..earliest, number: earliest.number - 1 } }
}

// A range that passes lies on one timeline, and so does the commit before it.
fn check(catalog: Catalog, range: Range) {
  tree = catalog.timelines
  for end in [range.first, range.last] {
    commit = catalog.resolve(:commit(end))
    if not tree.is_ancestor(commit, tree.head()) { fail Refusal.off_branch(commit, tree.head()) }
  }

  if range.first.number > range.last.number { fail Refusal.backwards(range) }

  start = tree.start(range.last.timeline)
  if range.first.number <= start.number {
    fail if start == history.origin { Refusal.origin } else { Refusal.restore(start) }
  }
}
