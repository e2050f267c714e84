// Rebuilds the calendar at any commit, from a backup and the log. It changes no file.
import ./calendar { Change, changes_add_up }
import ./files { Fault }
import ./held_files { HeldFiles }
import ./history { CommitId, Stamp }
import ./route { Route, check_follows }
import ./segments { Entry, Segment }
import ./snapshot { Snapshot }
import ./timelines { Timelines, ancestry_is_a_line }
import ./warnings { warn }

pub data Refusal { target: CommitId, fault: Fault }

pub Refusal is Shown {
  fn text(self) -> Text { "commit {@target} can't be restored: {@fault}" }
}

// A calendar, and for the proofs, the backup and the log records that it was made from.
pub data Rebuilt { image: Snapshot, base: ProofOnly<Snapshot>, replayed: ProofOnly<List<Entry>> }

pub spec fn changes_in(entries: [Entry]) -> [Change] {
  last = entries.last() else return []
  changes_in(entries[..entries.size - 1]) + last.record.changes
}

// Whether the calendar is the backup with the records' changes made in order, and each record was
// committed directly on top of the one before.
pub spec fn Rebuilt.is_faithful(self) -> Bool {
  @base.calendar.becomes(changes_in(@replayed), @image.calendar)
    and @image.stamp == stamp_after(@base.stamp, @replayed, @replayed.size)
    and @image.stamp.id.number == @base.stamp.id.number + @replayed.size
    and every at, entry in @replayed {
      entry.record.parent == stamp_after(@base.stamp, @replayed, at)
        and entry.record.id.number == @base.stamp.id.number + at + 1
    }
}

spec fn stamp_after(base: Stamp, entries: [Entry], count: Int) -> Stamp {
  if 0 < count <= entries.size { entries[count - 1].stamp() } else { base }
}

// Whether the backup is in the target's ancestry, and the records are those of the later commits
// in it, each once and oldest first.
pub spec fn Rebuilt.follows_ancestry(self, tree: Timelines, target: CommitId) -> Bool {
  start = @base.stamp.id
  tree.leads_to(target, start)
    and @replayed.size == target.number - start.number
    and every commit: CommitId {
      if commit.number > start.number and tree.leads_to(target, commit) {
        @replayed[commit.number - start.number - 1].record.id == commit
      }
    }
}

spec fn were_read(replayed: [Entry]) -> Bool {
  every entry in replayed {
    any Segment.load(_, _) returned entries { entries.has(entry) }
  }
}

pub fn calendar_at(held: HeldFiles, target: CommitId) -> Rebuilt {
  require held.catalog.timelines.has(target)
  claim if succeeds { result.image.stamp.id == target and result.is_faithful() }
  claim if succeeds { result.follows_ancestry(held.catalog.timelines, target) }
  claim if succeeds {
    any snapshot.load(_, _, _) returned base { identical(base, result.base) }
  }

  claim if succeeds { were_read(result.replayed) }
  claim before snapshot.load(_, _, backup) { held.catalog.timelines.leads_to(target, backup.id) }
  claim before replay(_, entry) { held.catalog.timelines.leads_to(target, entry.record.id) }

  rebuilt = replay_log(held, load_base(held, target), target) catch Fault(fault) {
    fail Refusal { target, fault }
  }

  // An ancestry has only one commit of each number.
  prove every one: CommitId, other: CommitId {
    tree = held.catalog.timelines
    if tree.leads_to(target, one) and tree.leads_to(target, other) and one.number == other.number {
      one == other
    }
  } by {
    ancestry_is_a_line(held.catalog.timelines, target, one, other)
  }

  rebuilt
}

// Loads the newest backup in the target's ancestry that's intact.
fn load_base(held: HeldFiles, target: CommitId) -> Snapshot {
  require held.catalog.timelines.has(target)
  claim if succeeds { held.catalog.timelines.leads_to(target, result.stamp.id) }

  for backup in held.catalog.bases(target) {
    return snapshot.load(held.dir, :backup, backup) catch e {
      warn("passed over a backup: {e}")
      continue
    }
  }

  fail Fault.gap("no intact backup is left in its ancestry")
}

fn replay_log(held: HeldFiles, take base: Snapshot, target: CommitId) -> Rebuilt {
  require held.catalog.timelines.has(target)
  claim if succeeds { result.image.stamp.id == target and result.is_faithful() }
  claim if succeeds {
    identical(result.base, old base) and were_read(result.replayed)
  }

  claim if succeeds {
    every entry in result.replayed { held.catalog.timelines.leads_to(target, entry.record.id) }
  }

  route = Route { catalog: held.catalog, start: base.stamp.id.number, target }
  var rebuilt = Rebuilt { base: proof_only(base), image: base, replayed: proof_only([]) }
  for segment in route.segments() {
    invariant rebuilt.is_faithful() and identical(rebuilt.base, old base)

    for entry in route.entries_in(held.dir, segment) { rebuilt = replay(rebuilt, entry) }
  }

  route.check_finished(rebuilt.image.stamp)
  rebuilt
}

pub fn replay(take rebuilt: Rebuilt, entry: Entry) -> Rebuilt {
  proved require rebuilt.is_faithful()

  // A record only ever applies to the very calendar that it was committed on.
  claim if succeeds {
    entry.record.parent == old rebuilt.image.stamp and result.image.stamp == entry.stamp()
  }

  claim if succeeds { result.is_faithful() }
  claim if succeeds {
    identical(result.base, old rebuilt.base) and result.replayed == old rebuilt.replayed + [entry]
  }

  Rebuilt { image, base, replayed } = take rebuilt
  record = entry.record
  check_follows(record, image.stamp)
  proof changes_add_up(base.calendar, changes_in(replayed), image.calendar, record.changes)
  calendar = image.calendar.after(record.changes) catch conflict {
    fail Fault.damaged("commit {record.id} doesn't apply: {conflict}")
  }

  Rebuilt {
    image: Snapshot { stamp: entry.stamp(), calendar },
    base,
    replayed: proof_only(replayed + [entry]),
  }
}
