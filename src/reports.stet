// What the administrator reads to choose a commit.
import io
import time
import ./catalog { Catalog }
import ./held_files { HeldFiles }
import ./history { CommitId }
import ./route { Route }
import ./script
import ./segments { Record }
import ./warnings { warn }

pub fn status(catalog: Catalog) -> Text {
  var text = "latest commit {catalog.timelines.head()}\n"
  for index, timeline in catalog.timelines.all {
    origin = if timeline.fork is some(fork) { "forked from {fork}" } else { "the original" }
    text += "timeline {index + 1}: {origin}, up to {index + 1}:{timeline.last}\n"
  }

  for backup in catalog.backups { text += "backup of {backup.id}\n" }
  for name, commit in catalog.points { text += "restore point {name} at {commit}\n" }
  text
}

pub data IncompleteLog {}

pub IncompleteLog is Shown {
  fn text(self) -> Text { "the commits in those segments were left out" }
}

// Prints the logged commits in the ancestry of `tip`, oldest first. It carries on past a bad
// segment, since that's when the administrator most needs to see the rest.
pub fn print_log(held: HeldFiles, tip: CommitId, shows_changes: Bool) {
  require held.catalog.timelines.has(tip)

  route = Route { catalog: held.catalog, start: 0, target: tip }
  var is_complete = true
  io.with_stdout(
    print => for segment in route.segments() {
      entries = route.entries_in(held.dir, segment) catch e {
        warn("{e}")
        is_complete = false
        continue
      }

      for entry in entries { print(describe(entry.record, shows_changes)) }
    }
  )

  if not is_complete { fail IncompleteLog {} }
}

fn describe(record: Record, shows_changes: Bool) -> Text {
  summary = if record.parent.id.timeline != record.id.timeline {
    "restore {record.parent.id}"
  } else if record.changes is [only] and not shows_changes {
    script.line_for(only)
  } else {
    record.changes.size.with_noun("change", "changes")
  }

  var text = "{record.id}\t{time.format_ms(record.time)}\t{summary}"
  if record.note is some(note) { text += "\t{note}" }
  text += "\n"
  if shows_changes {
    for change in record.changes { text += "\t{script.line_for(change)}\n" }
  }

  text
}
