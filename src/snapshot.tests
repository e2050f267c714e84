import system { FakeDisk }
import ./history { CommitId }

with Fs, Disk, FileInfo, FileControl = FakeDisk.new()

const stamp = Stamp { id: CommitId { timeline: 2, number: 7 }, digest: 99 }
const name = "db/backups/2-00000007.backup"

test "a snapshot reads back" (calendar: Calendar) {
  Snapshot { stamp, calendar }.save("db", :backup)
  expect load("db", :backup, stamp).calendar == calendar
}

test "a missing or damaged snapshot is refused" {
  expect load("db", :backup, stamp) fails Fault.gap("backups/2-00000007.backup is missing")
  Snapshot { stamp, calendar: Calendar {} }.save("db", :backup)
  Fs.files[name] = Fs.files[name] + [0]
  expect load("db", :backup, stamp) fails Fault.damaged(_)
}

test "a snapshot of another commit, or another history, is refused" {
  other = each(Stamp { ..stamp, digest: 98 }, Stamp { ..stamp, id: history.origin })
  contents = frame.wrap(bytes.encode(Snapshot { stamp: other, calendar: Calendar {} }))
  Fs.files[name] = contents
  expect load("db", :backup, stamp) fails Fault.wrong_branch(_)
}
