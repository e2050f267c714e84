// Undoes commits with a new one, which keeps the work that was done since.
import io
import ./calendar { Calendar, Change, Label }
import ./catalog { Catalog }
import ./files { Fault }
import ./held_files { HeldFiles }
import ./history { CommitId, Stamp }
import ./manifest { Turn }
import ./rebuild
import ./rework { Check, Rework }
import ./route
import ./script
import ./selection { Ranges, Selection }
import ./store

// `commit` is none if none was made.
pub data Outcome { checks: List<Check>, changes: List<Change>, commit: CommitId? = none }

// What a dry run prints, which `apply` can run.
pub fn Outcome.script(self, note: Str) -> Text {
  comments = @checks.map(check => "# {check}\n").join("")
  comments + if @changes.is_empty() { "# nothing to undo\n" } else { script.making(@changes, note) }
}

pub fn default_note(ranges: Ranges) -> Label {
  "undo " + ranges.map(range => range.typed).join(" ")
}

pub fn run(dir: Path, ranges: Ranges, note: Label, is_dry_run: Bool) -> Outcome {
  claim if is_dry_run { store.commit never called }
  claim never uses files except [files.read, io.lock, io.sync, store.commit]
  claim store.commit.calls.size <= 1

  // It commits the rework's changes to the current calendar, after catching up in the same turn.
  claim before store.commit(turn, was, changes, _) {
    any Reading.catch_up(_, caught_up_in) returned _ { identical(caught_up_in.state, turn.state) }
      and any Rework.changes(_, current) returned planned {
        planned == changes and identical(current, was.calendar)
      }
  }

  loop {
    held = held_files.hold(dir)
    var reading = read_history(held, selection.select(held.catalog, ranges))

    // Writers wait from here, so that nothing can come between the last commit read and the undo.
    var turn = held.take_turn()

    // A restore may have changed the ancestry.
    if turn.state.head.id.timeline != reading.reached.id.timeline { continue }

    reading.catch_up(turn)
    was = store.current_in(turn)
    outcome = plan(reading.rework, was.calendar)
    if is_dry_run or outcome.changes.is_empty() { return outcome }
    now = store.commit(edit turn, was, outcome.changes, note)
    return Outcome { ..outcome, commit: now.stamp.id }
  }
}

// It consumes the rework, so that the commit doesn't have to share memory with a second calendar.
fn plan(take rework: Rework, current: Calendar) -> Outcome {
  Outcome { checks: rework.checks(), changes: rework.changes(current) }
}

pub data BrokenLog { base: CommitId, latest: CommitId, fault: Fault }

pub BrokenLog is Shown {
  fn text(self) -> Text {
    "nothing was undone, since commit {@latest} can't be restored from {@base}: {@fault}"
  }
}

// The rework has taken in every commit from the earliest undone one up to `reached`.
data Reading { undone: Selection, rework: Rework, reached: Stamp }

// Reads as far as the latest commit that the held catalog has, while writers go on.
fn read_history(held: HeldFiles, take undone: Selection) -> Reading {
  base = rebuild.calendar_at(held, undone.base).image
  var reading = Reading { undone, reached: base.stamp, rework: Rework.new(base.calendar) }
  reading.read_on(held.dir, held.catalog)
  reading
}

fn Reading.read_on(edit self, dir: Path, catalog: Catalog) {
  latest = catalog.timelines.head()
  @reached = route.follow_log(dir, catalog, @reached, latest, record => {
    if @undone.commits.has(record.id) {
      @rework.leave_out(record.changes)
    } else {
      @rework.redo(record.id, record.changes)
    }
  }) catch Fault(fault) {
    fail BrokenLog { base: @undone.base, latest, fault }
  }
}

// Reads what was committed meanwhile.
fn Reading.catch_up(edit self, turn: Turn) {
  claim if succeeds { @reached == turn.state.head }

  @read_on(turn.dir, turn.state.catalog)

  // If the manifest fell back, a new commit may have taken the name of the last one that was read.
  if @reached != turn.state.head { fail manifest.Lost.commit(@reached.id) }
}
