// The command that drives the engine.
import cli
import io
import system
import ./backup
import ./calendar { Calendar, Change, Hearing, Label, Slot }
import ./catalog { PointName, Target }
import ./files
import ./held_files
import ./history { CommitId }
import ./manifest { SegmentBytes }
import ./points
import ./prune
import ./rebuild
import ./reports
import ./rescue
import ./restore
import ./retention
import ./script
import ./segments
import ./selection { Ranges }
import ./snapshot
import ./store
import ./undo
import ./verify

// These are all the ways in which a file is written or removed.
claim never uses files except [
  files.read,
  io.lock,
  io.sync,
  store.create,
  manifest.Manifest.write,
  snapshot.Snapshot.save,
  snapshot.Snapshot.save_pending,
  snapshot.Pending.put_in_place,
  segments.start,
  segments.Segment.extended,
  files.sweep,
]

// Only `init` saves a manifest without having read the one that it replaces.
claim never uses manifest.Manifest.write except [manifest.Turn.save, store.create]

// Only `init` writes a backup straight under its name. The rest get theirs in a checked turn.
claim never uses snapshot.Pending.put_in_place except [backup.add]
claim never uses snapshot.Snapshot.save except [store.create, store.save_with_checkpoint]

// Nothing logs a record without checking what it would write over.
claim never uses segments.start except [store.start_segment]
claim never uses segments.Segment.extended except [store.extend_segment]

// A command that reads first, and takes its turn later, checks that the manifest hasn't fallen back
// in between. The other two go by what they read in the turn itself.
claim never uses manifest.take_turn except [
  held_files.HeldFiles.take_turn,
  store.Writer.commit,
  points.unmark,
]

// Files are removed in just two places, and each has claims about what it spares.
claim never uses io.remove except [files.sweep]
claim never uses files.sweep except [prune.run, store.save_with_checkpoint]

// Keeps a court's hearing calendar in the folder STORE, and restores it to any commit.
data Options { store: cli.File, command: Command }

type Command =
  | init(Init)  // create an empty store
  | add(id: Label, when: Slot, room: Label, title: Label, Note)  // add a hearing
  | move(id: Label, when: Slot, room: Label?, Note)  // move a hearing
  | cancel(id: Label, Note)  // cancel a hearing
  | apply(script: cli.File?)  // run transactions from a file or standard input
  | list(Listing)  // print the calendar
  | log(commit: Target?, Logging)  // list the commits that led to this one, or to the latest
  | status  // list the timelines, backups and restore points
  | backup  // take a base backup, while writes go on
  | restore(commit: Target, Note)  // go back to a commit, on a new timeline
  | undo(commits: Ranges, Undoing)  // take back commits or ranges of them, and keep later work
  | mark(name: PointName, commit: Target?)  // name a restore point, which pruning will spare
  | unmark(name: PointName)  // remove a restore point's name
  | prune(Pruning)  // remove the files that no retained commit needs
  | verify  // check every file, and rehearse the restores
  | rescue(commit: CommitId?)  // with no manifest, list the last commits or print one as a script

data Init {
  segment_bytes: SegmentBytes = 262_144,  // start a new log segment at this size
}

data Listing {
  at: Target?,  // as it stood at this commit, without restoring it
}

data Logging {
  changes: Bool,  // show every change
}

data Pruning {
  keep_commits: retention.Count = 1000,  // retain this many of each timeline's latest commits
  keep_timelines: retention.Count = 3,   // do that for this many of the newest timelines
  // clear out surplus backups, but keep the oldest, the oldest of a recent commit (one of the last
  // --keep-commits) and the N newest
  keep_backups: retention.Count?,
}

data Undoing {
  dry_run: Bool,  // change nothing, and print a script for apply
  note: Label?,   // why, for the log
}

data Note {
  note: Label?,  // why, for the log
}

Options is cli.Cli { store as "STORE", command as "COMMAND" }

// The work was done, but saying so failed.
data Unacknowledged { message: Text, cause: io.Error }

Unacknowledged is Shown {
  fn text(self) -> Text { "{@message}, but that couldn't be printed: {@cause}" }
}

fn acknowledge(message: Str, first_lines: Str = "") {
  io.write_stdout("{first_lines}{message}\n") catch cause { fail Unacknowledged { message, cause } }
}

fn print(text: Str) { io.with_stdout(add => add(text)) }

fn commit_one(dir: Path, change: Change, options: Note) {
  claim before acknowledge(_, _) { store.Writer.commit returned _ }

  var writer = store.Writer.new(dir)
  id = writer.commit([change], options.note)
  acknowledge("committed {id}")
}

fn apply_script(dir: Path, file: cli.File?) {
  var writer = store.Writer.new(dir), parser = script.Parser.new()
  io.reader_or_stdin(file?.path()).each_line(line => {
    claim before acknowledge(_, _) { store.Writer.commit returned _ }

    if parser.feed(line) is some(transaction) {
      id = writer.commit(transaction.changes, transaction.note)
      acknowledge("committed {id}")
    }
  })

  parser.finish()
}

fn calendar_at(dir: Path, at: Target?) -> Calendar {
  target = at else return store.current(dir).calendar
  held = held_files.hold(dir)
  rebuild.calendar_at(held, held.catalog.resolve(target)).image.calendar
}

fn print_log(dir: Path, tip: Target?, options: Logging) {
  held = held_files.hold(dir)
  reports.print_log(held, held.catalog.resolve(tip), options.changes)
}

fn undo_commits(dir: Path, ranges: Ranges, options: Undoing) {
  claim before acknowledge(_, _) { store.commit returned _ }
  claim if options.dry_run { store.commit never called }

  note = options.note else undo.default_note(ranges)
  outcome = undo.run(dir, ranges, note, options.dry_run)
  if options.dry_run { return print(outcome.script(note)) }

  checks = outcome.checks.map(check => "{check}\n").join("")
  match outcome.commit {
    some(id) => acknowledge("committed {id}", checks)
    none => print("{checks}nothing to undo\n")
  }
}

fn prune_files(dir: Path, options: Pruning) {
  policy = retention.Policy {
    commits: options.keep_commits,
    timelines: options.keep_timelines,
    newest_backups: options.keep_backups,
  }

  removed = prune.run(dir, policy)
  for path in removed { print("removed {path}\n") }
  acknowledge("pruned {removed.size.with_noun("file", "files")}")
}

fn verify_files(dir: Path) {
  problems = verify.problems(dir)
  for problem in problems { print("{problem}\n") }
  if not problems.is_empty() { fail verify.Problems { count: problems.size } }
  print("no problems found\n")
}

fn print_rescue(dir: Path, wanted: CommitId?) {
  claim never uses files except [files.read]
  claim never uses manifest.load_copy

  match wanted {
    some(commit) => {
      rebuilt = rescue.calendar_at(dir, commit)
      print(script.recreating(rebuilt.image.calendar, "rescued {commit}"))
    }
    none => for tip in rescue.tips(dir) { print("{tip}\n") }
  }
}

fn run(dir: Path, command: Command) {
  match command {
    :init(options) => {
      store.create(dir, options.segment_bytes)
      acknowledge("created an empty calendar at commit {history.origin}")
    }
    :add(id, slot, room, title, note) =>
      commit_one(dir, :add(id, Hearing { slot, room, title }), note)
    :move(id, slot, room, note) => commit_one(dir, :move(id, slot, room), note)
    :cancel(id, note) => commit_one(dir, :cancel(id), note)
    :apply(file) => apply_script(dir, file)
    :list(options) => print(calendar_at(dir, options.at).listing())
    :log(tip, options) => print_log(dir, tip, options)
    :status => print(reports.status(manifest.load_between_turns(dir).catalog))
    :backup => acknowledge("backed up commit {backup.make(dir)}")
    :restore(target, options) => {
      restore.Restored { fork, left, head } = restore.run(dir, target, options.note)
      acknowledge("restored {fork} as commit {head}, leaving timeline {left.timeline} at {left}")
    }
    :undo(ranges, options) => undo_commits(dir, ranges, options)
    :mark(name, target) => acknowledge("marked {points.mark(dir, name, target)} as {name}")
    :unmark(name) => {
      points.unmark(dir, name)
      acknowledge("unmarked {name}")
    }
    :prune(options) => prune_files(dir, options)
    :verify => verify_files(dir)
    :rescue(commit) => print_rescue(dir, commit)
  }
}

pub fn main() -> u8 {
  options = cli.read<Options>("docket") catch e { return cli.report(e) }
  run(options.store.path(), options.command) catch failure {
    exit_code: u8 = match failure {
      io.Error(_) => 3
      manifest.InDoubt(_) | Unacknowledged(_) => 4
      else => 1
    }

    return io.report(exit_code, "docket: {system.unquoted_line("{failure}")}")
  }

  0
}
