// Gets a calendar out of the backups and the log alone, when no manifest can be trusted.
import io
import ./files { Fault, FileId, Kind }
import ./history { CommitId, Stamp, TimelineId }
import ./rebuild { Rebuilt }
import ./segments { Entry }
import ./snapshot

// Where a commit's record is, and what it was committed on.
data Link { file: FileId, parent: Stamp }

// The sound backups and records in a folder. Commits are told apart by their stamps, since one that
// was killed before it was acknowledged leaves its name to the next.
data Survey { backups: Map<Stamp, FileId> = Map(), records: Map<Stamp, Link> = Map() }

fn Survey.commits(self) -> List<Stamp> { @backups.keys() + @records.keys() }

fn Survey.file_with(self, commit: Stamp) -> FileId {
  @records.get(commit)?.file else @backups[commit]
}

fn warn(problem: Str) { io.print_error("docket: warning: {problem}") }

fn survey(dir: Path) -> Survey {
  var found = Survey {}
  each_file(dir, :backup, file => {
    found.backups[snapshot.load_unlisted(dir, file).stamp] = file
  })

  each_file(dir, :segment, file => {
    (entries, ending) = segments.read_sound_part(dir, file)
    for entry in entries {
      found.records[entry.stamp()] = Link { file, parent: entry.record.parent }
    }

    if ending is some(fault) { fail fault }
  })

  found
}

// Warns of each failure, and carries on.
fn each_file(dir: Path, kind: Kind, visit: fn(FileId) fails Fault | io.Error) {
  present = files.present(dir, kind) catch e { return warn("{e}") }
  for file in present {
    visit(file) catch e { warn("{e}") }
  }
}

pub data NothingFound { dir: Text }

pub NothingFound is Shown {
  fn text(self) -> Text { "there's no sound backup or log record in {@dir}" }
}

// The highest commit of each timeline that has a sound backup or record, lowest timeline first.
pub fn tips(dir: Path) -> List<CommitId> {
  found = survey(dir)
  var highest = Map<TimelineId, CommitId>()
  for stamp in found.commits() {
    edit tip = highest.get_or_insert(stamp.id.timeline, stamp.id)
    tip.number = max(tip.number, stamp.id.number)
  }

  if highest.is_empty() { fail NothingFound { dir: dir.display() } }
  highest.values().sorted_by(tip => tip.timeline)
}

pub data Refusal { target: CommitId, fault: Fault }

pub Refusal is Shown {
  fn text(self) -> Text { "commit {@target} can't be rescued: {@fault}" }
}

pub fn calendar_at(dir: Path, target: CommitId) -> Rebuilt {
  claim if succeeds { result.image.stamp.id == target and result.is_faithful() }
  claim if succeeds {
    any snapshot.load(_, kind, _) returned base { kind is :backup and identical(base, result.base) }
  }

  claim if succeeds { were_read(result.replayed) }
  claim if succeeds {
    any Survey.only_commit_named(_, _) returned only { only == result.image.stamp }
  }

  found = survey(dir)
  replay_chain(dir, found.chain_to(found.only_commit_named(target))) catch Fault(fault) {
    fail Refusal { target, fault }
  }
}

spec fn were_read(replayed: [Entry]) -> Bool {
  every entry in replayed {
    any segments.read_sound_part(_, _) returned part { part.0.has(entry) }
  }
}

fn Survey.only_commit_named(self, name: CommitId) -> Stamp {
  claim if succeeds {
    result.id == name and every other: Stamp {
      if other.id == name and (@backups.has(other) or @records.has(other)) { other == result }
    }
  }

  named = @commits().filter(stamp => stamp.id == name)
  only = named.first() else fail Fault.gap("no sound backup or log record holds it")
  if named.first_where(stamp => stamp != only) is some(other) {
    places = "{@file_with(only)} and {@file_with(other)}"
    fail Fault.wrong_branch("different commits bear that name, in {places}")
  }

  for _, link in @records {
    if link.parent.id != name or link.parent == only { continue }

    // Either file may be the stray, but a backup alone has nothing that ties it to this log.
    doubt =
      Fault.wrong_branch("{link.file} follows another {name} than the one in {@file_with(only)}")
    if not @records.has(only) { fail doubt }
    warn("{doubt}")
  }

  only
}

// The way from a backup to `target`: the commits after the backup, and their segments in order.
data Chain { backup: Stamp, target: Stamp, commits: Set<Stamp>, segments: List<FileId> }

// Follows the target's parents back to the nearest backup.
fn Survey.chain_to(self, target: Stamp) -> Chain {
  claim if succeeds { result.target == target }

  var at = target, commits = Set<Stamp>(), needed = List<FileId>()
  while not @backups.has(at) {
    link = @records.get(at)
      else fail Fault.gap("no sound backup or log record holds its ancestor {at.id}")
    if link.parent.id.number != at.id.number - 1 {
      fail Fault.wrong_branch("commit {at.id} in {link.file} can't follow {link.parent.id}")
    }

    commits.add(at)
    if needed.last() != link.file { needed.push(link.file) }
    at = link.parent
  }

  Chain { backup: at, target, commits, segments: needed.reversed() }
}

// The files are read a second time, so that only one calendar and one segment are in memory at
// once.
fn replay_chain(dir: Path, chain: Chain) -> Rebuilt {
  claim if succeeds { result.image.stamp == chain.target and result.is_faithful() }
  claim if succeeds {
    any snapshot.load(_, kind, _) returned base { kind is :backup and identical(base, result.base) }
  }

  claim if succeeds { were_read(result.replayed) }

  base = snapshot.load(dir, :backup, chain.backup)
  var rebuilt = Rebuilt { base: proof_only(base), image: base, replayed: proof_only([]) }
  for file in chain.segments {
    (entries, _) = segments.read_sound_part(dir, file)
    for entry in entries {
      if chain.commits.has(entry.stamp()) and entry.record.parent == rebuilt.image.stamp {
        rebuilt = rebuild.replay(rebuilt, entry)
      }
    }
  }

  if rebuilt.image.stamp != chain.target { fail Fault.gap("the log changed while it was read") }
  rebuilt
}
