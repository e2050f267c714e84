// Works out what the calendar would be had some commits never been made. It reads no file.
import ./calendar { Calendar, Change, Hearing, Label }
import ./history { CommitId }

// Start from the calendar before the earliest undone commit, and give it each commit from then on.
pub type Rework {
  calendar: Calendar,                          // as it would be, apart from the misfits
  named: Set<Label> = Set(),                   // by an undone commit
  misfits: Set<Text> = Set(),                  // hearings with a later change that no longer fits
  changed_again: Map<Text, CommitId> = Map(),  // the last commit to do so, since they were named
}

pub fn Rework.new(take base: Calendar) -> Rework { Rework { calendar: base } }

// Takes in a commit that's being undone.
pub fn Rework.leave_out(edit self, changes: [Change]) {
  for change in changes { @named.add(change.id()) }
}

// Takes in one that isn't.
pub fn Rework.redo(edit self, commit: CommitId, changes: [Change]) {
  for change in changes {
    id = change.id()
    if @named.has(id) { @changed_again[id] = commit }
    @calendar.apply(change) catch _ { @misfits.add(id) }
  }
}

// A hearing that someone should look at, since the undo and later work both bear on it.
pub data Check { id: Text, commit: CommitId }

pub Check is Shown {
  fn text(self) -> Text { "check {@id}: changed again in {@commit}" }
}

pub fn Rework.checks(self) -> List<Check> {
  @changed_again.keys().sorted().map(id => Check { id, commit: @changed_again[id] })
}

// The transaction that undoes the commits. `current` is the calendar after the last one taken in.
pub fn Rework.changes(self, current: Calendar) -> List<Change> {
  var ids = @named.keys(), changes = List<Change>()
  ids.sort()
  for id in ids {
    if @misfits.has(id) { continue }
    changes.append(difference(id, current.hearings.get(id), @calendar.hearings.get(id)))
  }

  changes
}

fn difference(id: Label, now: read Hearing?, wanted: read Hearing?) -> List<Change> {
  to = wanted else return if now is none { [] } else { [:cancel(id)] }
  from = now else return [:add(id, to)]
  if from.title != to.title { return [:cancel(id), :add(id, to)] }
  if from.room != to.room { return [:move(id, to.slot, to.room)] }
  if from.slot != to.slot { [:move(id, to.slot, none)] } else { [] }
}
