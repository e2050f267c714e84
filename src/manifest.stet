// The manifest says what the store holds, and replacing it is the one way that anything takes
// effect. A command first makes its new files durable, and then saves a manifest that names them.
// Until then they don't count, so a crash leaves nothing to recover.
import bytes { Bytes }
import io
import ./calendar { Change }
import ./catalog { Catalog }
import ./files { Fault }
import ./frame
import ./freshness
import ./history { CommitId, Stamp }
import ./snapshot

pub type SegmentBytes = Int where it >= 1

// The current calendar is `checkpoint` with the `recent` changes applied. It needs no log segment
// or backup, so it outlives damage to those, and they can rebuild it if the checkpoint is damaged.
pub data Manifest {
  generation: Int = 0,  // goes up with each save
  segment_bytes: SegmentBytes,
  head: Stamp,
  checkpoint: Stamp,
  recent: List<Change> = [],
  catalog: Catalog,
}

pub Manifest is Bytes { is_saved = true }

pub data NoStore { dir: Text }

pub NoStore is Shown {
  fn text(self) -> Text { "there's no store in {@dir}" }
}

// A save failed, perhaps after the new manifest had become visible.
pub data InDoubt { cause: io.Error }

pub InDoubt is Shown {
  fn text(self) -> Text {
    "{@cause}. The change may or may not have been made, so check first"
  }
}

// No backup can be found without the manifest, so there are two. Both are saved before anything is
// acknowledged or removed, which makes either one enough.
pub const copies: [Str; 2] = ["manifest", "manifest.spare"]

// Writers take turns. A reader holds the lock just until it has opened the checkpoint.
pub fn lock(dir: Path, shared: Bool = false) -> io.Lock {
  _place = wait_in_line(dir)
  io.lock("{dir}/", shared: shared) catch io.Error { reason: :missing | :not_folder, .. } {
    fail NoStore { dir: dir.display() }
  }
}

pub const turnstile = "turnstile.lock"

// Those who wait for a lock only poll it, so a busy writer would take it back before they noticed.
// Whoever is next therefore holds the turnstile, which that writer has to pass. It's only there for
// fairness, so a folder without one just goes without.
fn wait_in_line(dir: Path) -> io.Lock? {
  path: Path = "{dir}/{turnstile}"
  if io.exists(path) { io.lock(path) } else { none }
}

// A writer's turn. It holds the store's lock until it's dropped, so `state` stays the latest
// manifest. There's no other way to replace one, and so nobody can save over another's commit.
pub type Turn { held: io.Lock, pub readonly dir: Path, pub readonly state: Manifest }

pub fn take_turn(take dir: Path) -> Turn {
  claim before load(_) { lock(shared: false) returned _ }
  claim if succeeds { last load returned state and identical(result.state, state) }

  held = lock(dir)
  state = load(dir)
  Turn { held, dir, state }
}

// What every save has to keep to: `next` has all of these commits with the same parents, and either
// the same current calendar or one that belongs to a new commit.
pub spec fn Manifest.may_be_replaced_by(self, next: Manifest) -> Bool {
  (was, now) = (@catalog.timelines, next.catalog.timelines)
  keeps_commits = every commit: CommitId {
    if was.has(commit) { now.has(commit) and now.parent(commit) == was.parent(commit) }
  }

  keeps_commits
    and if identical(now, was) {
      next.head == @head and next.checkpoint == @checkpoint and next.recent == @recent
    } else {
      next.head.id == now.head() and not was.has(next.head.id)
    }
}

pub fn Turn.save(edit self, take next: Manifest) {
  proved require @state.may_be_replaced_by(next)
  claim before Manifest.write(written, _) {
    identical(written, Manifest { ..next, generation: old @state.generation + 1 })
  }

  claim if succeeds { Manifest.write returned _ }

  @state = Manifest { ..next, generation: @state.generation + 1 }
  @state.write(@dir)
}

// Saves a new store's manifest, which `prepare` returns once it has made the store's other files.
pub fn create<E>(dir: Path, prepare: fn() -> Manifest fails E) {
  _lock = lock(dir)
  prepare().write(dir)
}

fn Manifest.write(self, dir: Path) {
  claim if succeeds { io.save.calls.size == 2 and io.save never failed }
  claim before io.save(_, _, durable) { durable }

  framed = frame.wrap(bytes.encode(self))
  for name in copies {
    io.save("{dir}/{name}", framed) catch cause { fail InDoubt { cause } }
  }
}

pub type Lost = commit(CommitId) | backup(CommitId)

pub Lost is Shown {
  fn text(self) -> Text {
    what = match self {
      :commit(id) => "commit {id}"
      :backup(id) => "the backup of {id}"
    }

    "the manifest has lost {what} since this command first read it"
  }
}

// A later reading of the manifest can be behind an earlier one, if a kill left the copies different
// and the newer was damaged in between. The next commit then takes the lost one's name, so this
// goes by the digest. It reads a segment only if others have added to the one that has the commit.
pub fn Manifest.check_still_has(self, dir: Path, commit: Stamp) {
  claim if succeeds { @catalog.timelines.has(commit.id) }

  is_there = @head == commit
    or @catalog.backups.has(commit)
    or (@catalog.segments.last_where(segment => segment.holds(commit.id)) is some(segment)
      and segment.has_record_of(dir, commit))
  if not (is_there and @catalog.timelines.has(commit.id)) { fail Lost.commit(commit.id) }
}

pub fn load_copy(dir: Path, name: Str) -> Manifest {
  contents = io.read("{dir}/{name}") catch io.Error { reason: :missing, .. } {
    fail Fault.gap("{name} is missing")
  }

  payload = frame.unwrap(contents) else fail Fault.damaged("{name} fails its checksum")
  bytes.try_decode<Manifest>(payload) else fail Fault.damaged("{name} holds no manifest")
}

// Reads the manifest between two writers' turns.
pub fn load_between_turns(dir: Path) -> Manifest {
  _lock = lock(dir, shared: true)
  load(dir)
}

// Returns the newer of the copies that are intact, unless it's out of date or they may be of
// different stores.
pub fn load(dir: Path) -> Manifest {
  claim if succeeds {
    any freshness.check_skipping_unreadable(_, checked) returned _ { identical(checked, result) }
  }

  intact = intact_copies(dir)
  newest = intact.max_by(found => found.generation)
    else fail Fault.damaged("neither copy of the manifest can be read")

  check_for_stray(dir, intact, newest)
  freshness.check_skipping_unreadable(dir, newest)
  make_durable(dir, intact, newest)
  newest
}

// Fails if the folder has neither copy, even a damaged one.
fn intact_copies(dir: Path) -> List<Manifest> {
  var intact = List<Manifest>(), is_store = false
  for name in copies {
    intact.push(load_copy(dir, name)) catch Fault(fault) {
      if fault is not :gap(_) { is_store = true }
    }
  }

  if intact.is_empty() and not is_store { fail NoStore { dir: dir.display() } }
  intact
}

// A crash between the two saves leaves the copies at different commits, but so does a copy from
// another store. Going by that one would overwrite this store's own, and get its files pruned.
fn check_for_stray(dir: Path, intact: [Manifest], newest: Manifest) {
  [main, spare] = intact else return
  if main.head == spare.head { return }

  has_both = intact.all(found => newest.catalog.timelines.has(found.head.id))
  if has_both and newest.has_head_in(dir) { return }

  // Two old copies can look like that too. It's no use moving one away then, so report their age.
  if intact.all(found => found.is_out_of_date(dir)) {
    freshness.check_skipping_unreadable(dir, newest)
  }

  fail Fault.wrong_branch(
    "manifest is at commit {main.head.id} and manifest.spare at {spare.head.id}, but the log "
      + "doesn't show that one follows the other. Move away the one that came from another "
      + "store, or else the earlier"
  )
}

// A save that didn't reach both copies may be visible but not durable. Nobody should be shown a
// commit that a power cut could still take back.
fn make_durable(dir: Path, intact: [Manifest], newest: Manifest) {
  if intact.count(found => found.generation == newest.generation) < copies.size { io.sync(dir) }
}

fn Manifest.is_out_of_date(self, dir: Path) -> Bool {
  freshness.check_skipping_unreadable(dir, self) catch freshness.OutOfDate(_) { return true }
  false
}

// Whether this folder has a segment or a backup with this manifest's very own latest commit.
fn Manifest.has_head_in(self, dir: Path) -> Bool {
  if @catalog.segments.last() is some(segment) and segment.last_stamp() == @head {
    _ = segment.load(dir) catch Fault(_) { return false }
  } else {
    _ = snapshot.load(dir, :backup, @head) catch Fault(_) { return false }
  }

  true
}
