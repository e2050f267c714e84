import ./history

fn commit(text: Str) -> CommitId { CommitId.read(text) else panic("not a commit") }

test "a fork inherits its parent's commits only up to the fork point" {
  var tree = Timelines.new()
  for _ in 0..4 { _ = tree.advance() }
  expect tree.branch(commit("1:2")) == commit("2:3")
  expect tree.advance() == commit("2:4")
  expect tree.branch(commit("2:3")) == commit("3:4")
  expect tree.branch(commit("1:4")) == commit("4:5")

  expect tree.is_ancestor(commit(each("1:0", "1:1", "1:2", "2:3", "3:4")), commit("3:4"))
  expect not tree.is_ancestor(commit(each("1:3", "2:4", "2:2", "4:5")), commit("3:4"))
  expect tree.is_ancestor(commit("1:3"), commit("4:5"))
}

test "saved timelines that aren't a tree can't be read" {
  looped = [Timeline { fork: history.origin, last: 1 }]
  expect not is_well_formed(looped, 0)
}
