// Which commits an undo is of, and whether they can be undone.
import ./catalog { Catalog }
import ./history { CommitId }
import ./timelines { Timelines, ancestry_is_a_line, stays_on_timeline }

// The commits from `first` to `last`, with the word that named them.
pub data Range { first: CommitId, last: CommitId, typed: Text }

pub Range is Shown, FromText {
  misfit = "has to be a commit, such as 1:42, or a range, such as 1:42..1:45"

  fn text(self) -> Text { @typed }

  fn read(text: Str) -> Range? {
    (first, last) = text.cut_text("..")
    Range { first: try CommitId.read(first), last: try CommitId.read(last else first), typed: text }
  }
}

pub type Ranges = List<Range> where it.size > 0

pub type Refusal =
  | off_branch(commit: CommitId, latest: CommitId)
  | backwards(Range)
  | origin
  | restore(CommitId)

pub Refusal is Shown {
  fn text(self) -> Text {
    match self {
      :off_branch(commit, latest) =>
        "commit {commit} isn't in the ancestry of the latest commit, {latest}"
      :backwards(range) => "the range {range} runs backwards"
      :origin => "commit {history.origin} is the empty calendar, which can't be undone"
      :restore(commit) => "commit {commit} is a restore, which can't be undone"
    }
  }
}

spec fn Range.holds(self, commit: CommitId) -> Bool {
  commit.timeline == @last.timeline and @first.number <= commit.number <= @last.number
}

// Whether the range runs forward in the latest commit's ancestry, and has neither 1:0 nor a
// restore, which are the commits with no parent on their own timeline.
spec fn can_undo(tree: Timelines, range: Range) -> Bool {
  tree.leads_to(tree.head(), range.first)
    and tree.leads_to(tree.head(), range.last)
    and range.holds(range.first)
    and tree.parent(range.first)?.timeline == range.first.timeline
}

// `base` is the commit before the earliest of them.
pub data Selection { commits: Set<CommitId>, base: CommitId }

pub fn select(catalog: Catalog, ranges: Ranges) -> Selection {
  claim succeeds == every range in ranges { can_undo(catalog.timelines, range) }
  claim if succeeds {
    every commit: CommitId {
      result.commits.has(commit) == any range in ranges { range.holds(commit) }
    }
  }

  claim if succeeds {
    any range in ranges { catalog.timelines.parent(range.first) == result.base }
      and every range in ranges { result.base.number < range.first.number }
  }

  var commits = Set<CommitId>(), earliest = ranges[0].first
  for range in ranges {
    check(catalog, range)
    for number in range.first.number..=range.last.number {
      commits.add(CommitId { ..range.last, number })
    }

    if range.first.number < earliest.number { earliest = range.first }
  }

  Selection { commits, base: CommitId { ..earliest, number: earliest.number - 1 } }
}

fn check(catalog: Catalog, range: Range) {
  claim succeeds == can_undo(catalog.timelines, range)

  check_in_ancestry(catalog, range.first)
  check_in_ancestry(catalog, range.last)
  if range.first.number > range.last.number { fail Refusal.backwards(range) }

  proof ancestry_is_a_line(catalog.timelines, catalog.timelines.head(), range.last, range.first)
  proof stays_on_timeline(catalog.timelines, range.last, range.first)
  start = catalog.timelines.start(range.last.timeline)
  if range.first.number <= start.number {
    fail if start == history.origin { Refusal.origin } else { Refusal.restore(start) }
  }
}

fn check_in_ancestry(catalog: Catalog, named: CommitId) {
  (commit, latest) = (catalog.resolve(:commit(named)), catalog.timelines.head())
  if not catalog.timelines.is_ancestor(commit, latest) { fail Refusal.off_branch(commit, latest) }
}
