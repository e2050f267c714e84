// Works out what the calendar would be had some commits never been made. It reads no file.
import ./calendar { Calendar, Change, Hearing, Label }
import ./history { CommitId }

// Start from the calendar before the earliest undone commit, and give it each commit from then on.
pub type Rework {
  calendar: Calendar,                          // as it would be, apart from the misfits
  named: Set<Label> = Set(),                   // by an undone commit
  misfits: Set<Text> = Set(),                  // hearings with a later change that no longer fits
  changed_again: Map<Text, CommitId> = Map(),  // the last commit to do so, since they were named

  // For the proofs: where it started, and the changes that it has taken in.
  base: ProofOnly<Calendar>,
  undone: ProofOnly<List<Change>> = proof_only([]),
  kept: ProofOnly<List<Change>> = proof_only([]),
}
  claim every id: Label { @named.has(id) == names(@undone, id) }
  claim every id: Text { @misfits.has(id) == not fits(@base, @kept, id) }
  claim every id: Text {
    @misfits.has(id) or @calendar.hearings.get(id) == @base.hearing_after(@kept, id)
  }

spec fn names(changes: [Change], id: Text) -> Bool {
  last = changes.last() else return false
  last.id() == id or names(changes[..changes.size - 1], id)
}

// Whether, in its turn, each add of this hearing finds it gone, and each move or cancel finds it.
spec fn fits(base: Calendar, changes: [Change], id: Text) -> Bool {
  last = changes.last() else return true
  earlier = changes[..changes.size - 1]
  fits(base, earlier, id)
    and (last.id() != id or (last is :add(_, _)) == (base.hearing_after(earlier, id) is none))
}

pub fn Rework.new(take base: Calendar) -> Rework {
  claim identical(result.base, old base) and result.undone.is_empty() and result.kept.is_empty()

  Rework { base: proof_only(base), calendar: base }
}

// Takes in a commit that's being undone.
pub fn Rework.leave_out(edit self, changes: [Change]) {
  claim @undone == old @undone + changes and @kept == old @kept and identical(@base, old @base)

  for change in changes {
    @named.add(change.id())
    @undone = proof_only(@undone + [change])
  }
}

// Takes in one that isn't.
pub fn Rework.redo(edit self, commit: CommitId, changes: [Change]) {
  claim @kept == old @kept + changes and @undone == old @undone and identical(@base, old @base)

  for at, change in changes {
    invariant @kept == old @kept + changes[..at]
    invariant every id: Text { @misfits.has(id) == not fits(@base, @kept, id) }
    invariant every id: Text {
      @misfits.has(id) or @calendar.hearings.get(id) == @base.hearing_after(@kept, id)
    }

    id = change.id()
    if @named.has(id) { @changed_again[id] = commit }
    @calendar.apply(change) catch _ { @misfits.add(id) }
    @kept = proof_only(@kept + [change])
  }
}

// A hearing that someone should look at, since the undo and later work both bear on it.
pub data Check { id: Text, commit: CommitId }

pub Check is Shown {
  fn text(self) -> Text { "check {@id}: changed again in {@commit}" }
}

pub fn Rework.checks(self) -> List<Check> {
  @changed_again.keys().sorted().map(id => Check { id, commit: @changed_again[id] })
}

// The transaction that undoes the commits. `current` is the calendar after the last one taken in.
pub fn Rework.changes(self, current: Calendar) -> List<Change> {
  claim current.accepts(result)
  claim every id: Label {
    current.hearing_after(result, id)
      == if names(@undone, id) and fits(@base, @kept, id) {
        @base.hearing_after(@kept, id)
      } else {
        current.hearings.get(id)
      }
  }

  // It doesn't even mention a hearing that no undone commit named.
  claim every change in result { names(@undone, change.id()) }

  // If the last kept change to a hearing shows on the calendar now, it still does afterward.
  claim every id: Label {
    if last_change(@kept, id) is some(change) and shows(change, current.hearings.get(id)) {
      shows(change, current.hearing_after(result, id))
    }
  } by {
    last_change_shows(@base, @kept, id)
  }

  var ids = @named.keys(), changes = List<Change>()
  ids.sort()
  for at, id in ids {
    invariant current.accepts(changes)
    invariant every change in changes { names(@undone, change.id()) }
    invariant every other: Label {
      current.hearing_after(changes, other)
        == if ids[..at].has(other) and not @misfits.has(other) {
          @calendar.hearings.get(other)
        } else {
          current.hearings.get(other)
        }
    }

    if @misfits.has(id) { continue }
    changes.append(difference(id, current.hearings.get(id), @calendar.hearings.get(id)))
  }

  changes
}

fn difference(id: Label, now: read Hearing?, wanted: read Hearing?) -> List<Change> {
  to = wanted else return if now is none { [] } else { [:cancel(id)] }
  from = now else return [:add(id, to)]
  if from.title != to.title { return [:cancel(id), :add(id, to)] }
  if from.room != to.room { return [:move(id, to.slot, to.room)] }
  if from.slot != to.slot { [:move(id, to.slot, none)] } else { [] }
}

spec fn last_change(changes: [Change], id: Text) -> Change? {
  last = changes.last() else return none
  if last.id() == id { last } else { last_change(changes[..changes.size - 1], id) }
}

// Whether the hearing has all that this change asked for.
spec fn shows(change: Change, hearing: Hearing?) -> Bool {
  match change {
    :add(_, added) => hearing == added
    :move(_, slot, room) =>
      hearing is some(now) and now.slot == slot and now.room == (room else now.room)
    :cancel(_) => hearing is none
  }
}

proof fn last_change_shows(base: Calendar, changes: [Change], id: Text) {
  claim if fits(base, changes, id) and last_change(changes, id) is some(change) {
    shows(change, base.hearing_after(changes, id))
  }

  decreases changes.size

  if changes.size > 0 { last_change_shows(base, changes[..changes.size - 1], id) }
}
