import system { FakeDisk }
import ./calendar { Hearing, Slot }

with Fs, Disk, FileInfo, FileControl = FakeDisk.new()

fn addition(id: Label) -> Change {
  slot = Slot.read("2027-03-01T09:30") else panic("not a slot")
  :add(id, Hearing { slot, room: "4B", title: "State v. Doe" })
}

test "a writer sees what another has committed meanwhile" {
  create("db", 1000)
  var ann = Writer.new("db"), bob = Writer.new("db")
  expect ann.commit([addition("a")], none).number == 1
  expect bob.commit([:cancel("a"), addition("b")], none).number == 2
  expect ann.commit([:cancel("a")], none) fails calendar.Conflict.not_listed("a")
  expect ann.commit([addition("c")], none).number == 3
  expect current("db").calendar.hearings.keys() == ["b", "c"]
}

test "a long run of commits rolls segments over, and leaves one checkpoint" {
  create("db", 1000)
  var writer = Writer.new("db")
  for n in 0..25 {
    _ = writer.commit(List.filled_by(10, i => addition("{n}-{i}")), none)
  }

  expect current("db").calendar.hearings.size == 250
  expect io.list_names("db/checkpoints") == ["1-00000021.checkpoint"]

  log = manifest.load("db").catalog.segments
  expect log.size > 1 and log.sum(segment => segment.load("db").size) == 25
}

test "a store that has lost its manifests isn't written over" {
  create("db", 1000)
  var writer = Writer.new("db")
  _ = writer.commit([addition("a")], none)
  for name in manifest.copies { io.remove("db/{name}") }
  expect create("db", 1000) fails NotEmpty { dir: "db" }
}

test "a caller can read the current calendar and commit in one turn" {
  create("db", 1000)
  var writer = Writer.new("db")
  _ = writer.commit([addition("a"), addition("b")], none)

  var turn = manifest.take_turn("db")
  was = current_in(turn)
  expect was.calendar.hearings.keys() == ["a", "b"]
  now = commit(edit turn, was, [:cancel("b")], none)
  expect now.stamp.id.number == 2 and now.calendar.hearings.keys() == ["a"]
  expect current_in(turn) == now
}
