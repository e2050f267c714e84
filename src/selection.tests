import ./history { Stamp }

fn range(text: Str) -> Range { Range.read(text) else panic("not a range") }

// Timeline 1 goes up to 1:6. Timeline 2 forks from 1:4 with the restore 2:5, and goes up to 2:9.
fn two_timelines() -> Catalog {
  var catalog = Catalog.new(Stamp { id: history.origin, digest: 1 })
  for _ in 0..6 { _ = catalog.timelines.advance() }
  _ = catalog.timelines.branch(CommitId { timeline: 1, number: 4 })
  for _ in 0..4 { _ = catalog.timelines.advance() }
  catalog
}

fn selected(words: Str) -> Text {
  Selection { commits, base } = select(two_timelines(), words.words().map(range)) catch e {
    return "{e}"
  }

  commits.map(commit => "{commit}").sorted().join(" ") + " after {base}"
}

test "a range is one commit or two, and remembers how it was typed" {
  (one, other) = (CommitId { timeline: 1, number: 5 }, CommitId { timeline: 2, number: 9 })
  expect range("1:5..2:9") == Range { first: one, last: other, typed: "1:5..2:9" }
  expect range("01:005") == Range { first: one, last: one, typed: "01:005" }
}

test "a range has to be one commit, or two with .. between them" {
  text = each("", "monday", "5", "..", "1:5..", "..1:5", "1:5..9", "1:5...1:9", "1:1..1:2..1:3")
  expect Range.read(text) is none
}

test "ranges include both ends, and order and repeats don't matter" {
  words = each("1:2..1:4 2:6", "2:6 1:4 1:2 1:3", "1:3..1:4 2:6..2:6 1:2..1:3 2:6")
  expect selected(words) == "1:2 1:3 1:4 2:6 after 1:1"
  expect selected("1:1") == "1:1 after 1:0"
  expect selected("2:9 2:6") == "2:6 2:9 after 2:5"
}

test "each kind of commit that can't be undone is explained" {
  (words, reason) = each(
    ("1:7", "there's no commit 1:7"),
    ("1:2 2:4", "there's no commit 2:4"),
    ("3:1..2:9", "there's no commit 3:1"),
    ("1:1..1:999999999999", "there's no commit 1:999999999999"),
    ("1:3..1:2", "the range 1:3..1:2 runs backwards"),
    ("2:6..1:4", "the range 2:6..1:4 runs backwards"),
    ("1:2 1:5", "commit 1:5 isn't in the ancestry of the latest commit, 2:9"),
    ("1:2..1:5", "commit 1:5 isn't in the ancestry of the latest commit, 2:9"),
    ("1:6..2:5", "commit 1:6 isn't in the ancestry of the latest commit, 2:9"),
    ("1:0", "commit 1:0 is the empty calendar, which can't be undone"),
    ("1:0..1:2", "commit 1:0 is the empty calendar, which can't be undone"),
    ("2:5", "commit 2:5 is a restore, which can't be undone"),
    ("1:3..2:7", "commit 2:5 is a restore, which can't be undone"),
  )

  expect selected(words) == reason
}
