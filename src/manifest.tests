import system { FakeDisk }
import tasks
import ./history

with Fs, Disk, FileInfo, FileControl = FakeDisk.new()

// Saves a manifest twice, and returns the first version's bytes and the second version.
fn save_two_versions() -> (List<u8>, Manifest) {
  io.make_folders("db")
  head = Stamp { id: history.origin, digest: 1 }
  first = Manifest { segment_bytes: 100, head, checkpoint: head, catalog: Catalog.new(head) }
  create("db", () => first)
  earlier = io.read("db/manifest")
  var turn = take_turn("db")
  turn.save(Manifest { ..first, segment_bytes: 200 })
  (earlier, turn.state)
}

test "either copy may be missing, damaged or out of date" {
  (earlier, latest) = save_two_versions()
  path: Path = "db/{copies[each(0..2)]}"
  match each(0..3) {
    0 => io.remove(path)
    1 => io.save(path, earlier[1..])
    else => io.save(path, earlier)
  }

  expect load("db") == latest
}

test "a copy that the disk won't read isn't passed over, since it may be the newer" {
  (earlier, _) = save_two_versions()
  io.save("db/manifest.spare", earlier)
  Fs.denied = ["db/manifest"]
  expect load("db") fails io.Error { reason: :denied, .. }
}

test "a folder with no manifest is told from one with damaged manifests" {
  expect load("db") fails NoStore { dir: "db" }
  _ = save_two_versions()
  for name in copies { io.save("db/{name}", "scribble") }
  expect load("db") fails Fault.damaged(_)
}

test "a busy writer can't keep taking the lock back from one who's waiting" {
  io.make_folders("db")
  io.save("db/{turnstile}", [])
  start = Clock.monotonic()
  finished_after = tasks.map([100, 1], turns => {
    if turns == 1 { _ = tasks.sleep(5ms) }
    for _ in 0..turns {
      _lock = lock("db")
      _ = tasks.sleep(30_017us)
    }

    Clock.monotonic() - start
  })

  expect finished_after[1] < 100ms
}
