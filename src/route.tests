import system { FakeDisk }
import server/scenarios
import ./driver { add_each, docket, with_store }
import ./manifest
import ./store

fn stamp(number: history.Number, digest: u64) -> Stamp {
  Stamp { id: CommitId { timeline: 1, number }, digest }
}

fn record_on(parent: Stamp, number: history.Number) -> Record {
  Record { id: stamp(number, 0).id, parent, time: Moment.epoch(), changes: [], note: none }
}

test "a record is replayed only on the very commit before it" {
  reached = stamp(4, 99)
  expect check_follows(record_on(reached, 5), reached) succeeds
  expect check_follows(record_on(stamp(4, 98), 5), reached) fails Fault.wrong_branch(_)
  expect check_follows(record_on(reached, 4), reached) fails Fault.wrong_branch(_)
  expect check_follows(record_on(each(reached, stamp(5, 99)), 6), reached) fails Fault.gap(_)
}

test "the log reaches a commit only if no record on the way is left out"
    with Fs, Disk, FileInfo, FileControl = FakeDisk.new() {
  store.create("db", 1)
  var writer = store.Writer.new("db")
  for _ in 0..3 { _ = writer.commit([], none) }
  var catalog = manifest.load_between_turns("db").catalog
  (origin, head) = (catalog.backups[0], catalog.timelines.head())
  expect log_reaches("db", catalog, origin, head)
  expect not log_reaches("db", catalog, Stamp { ..origin, digest: origin.digest ^ 1 }, head)

  _ = catalog.segments.remove(each(0..3))
  expect not log_reaches("db", catalog, origin, head)
}

test "following the log visits only the target's ancestry, oldest first" with scenarios {
  with_store(each(1, 100_000), () => {
    add_each("a b c")
    _ = docket("restore 1:2")
    add_each("d")
    var disk = FakeDisk.new()
    for path, contents in driver.all_files() { disk.files[path] = contents }

    with Fs, Disk, FileInfo, FileControl = take disk {
      state = manifest.load_between_turns("db")
      var visited = List<Text>()
      reached = follow_log("db", state.catalog, state.catalog.backups[0], state.head.id, record => {
        visited.push("{record.id}")
      })

      expect visited == ["1:1", "1:2", "2:3", "2:4"] and reached == state.head
    }
  })
}
