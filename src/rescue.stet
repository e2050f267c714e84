// Gets a calendar out of the backups and the log alone, when no manifest can be trusted.
import io
import ./files { Fault, FileId, Kind }
import ./history { CommitId, Number, Stamp }
import ./rebuild { Rebuilt }
import ./segments { Entry }
import ./snapshot
import ./warnings { warn }

// Where a commit's record is, and what it was committed on.
data Link { file: FileId, parent: Stamp }

// The sound backups and records in a folder. Commits are told apart by their stamps, since one that
// was killed before it was acknowledged leaves its name to the next.
data Survey { backups: Map<Stamp, FileId> = Map(), records: Map<Stamp, Link> = Map() }

fn Survey.commits(self) -> List<Stamp> { @backups.keys() + @records.keys() }

fn Survey.file_with(self, commit: Stamp) -> FileId {
  @records.get(commit)?.file else @backups[commit]
}

fn survey(dir: Path) -> Survey {
  var found = Survey {}
  each_file(dir, :backup, file => {
    found.backups[snapshot.load_unlisted(dir, file).stamp] = file
  })

  each_file(dir, :segment, file => {
    (entries, ending) = segments.read_sound_part(dir, file)
    for entry in entries {
      found.records[entry.stamp()] = Link { file, parent: entry.record.parent }
    }

    if ending is some(fault) { fail fault }
  })

  found
}

// Warns of each failure, and carries on.
fn each_file(dir: Path, kind: Kind, visit: fn(FileId) fails Fault | io.Error) {
  present = files.present(dir, kind) catch e { return warn("{e}") }
  for file in present {
    visit(file) catch e { warn("{e}") }
  }
}

pub data NothingFound { dir: Text }

pub NothingFound is Shown {
  fn text(self) -> Text { "there's no sound backup or log record in {@dir}" }
}

// The highest commit of each history that has a sound backup or record, in order of timeline and
// number. A killed command can leave a timeline with a second history, and no file says which of
// them was acknowledged.
pub fn tips(dir: Path) -> List<CommitId> {
  found = survey(dir)
  var listed = List<CommitId>()
  for timeline, ends in found.ends().group_by(end => end.id.timeline) {
    var highest = found.highest_of_each_history(ends)
    has_several = highest.size > 1
    highest.dedup()
    if has_several {
      names = highest.map(tip => "{tip}").join(" and ")
      warn(
        "the files show more than one history for timeline {timeline}, with the highest commits "
          + "{names}. Check each, since a killed command can leave one that was never acknowledged"
      )
    }

    listed.append(highest)
  }

  if listed.is_empty() { fail NothingFound { dir: dir.display() } }
  listed
}

// The commits that no record of their own timeline follows, in order of timeline and number.
fn Survey.ends(self) -> List<Stamp> {
  var followed = Set<Stamp>()
  for commit, link in @records {
    if link.parent.id.timeline == commit.id.timeline { followed.add(link.parent) }
  }

  unfollowed = Set.of(@commits().filter(commit => not followed.has(commit)))
  unfollowed.keys().sorted_by(end => (end.id.timeline, end.id.number))
}

// A history whose commits are known from number `known_from` up to `tip`.
data History { tip: CommitId, known_from: Number }

// Takes one timeline's ends, and returns those that head a history. Both are lowest first. A gap in
// the log makes an end too, so one that's below all that's known of a history counts as part of it.
fn Survey.highest_of_each_history(self, ends: [Stamp]) -> List<CommitId> {
  var histories = List<History>()
  for _, end in reverse ends {
    known_from = @known_from(end)
    if edit histories.first_where(later => end.id.number < later.known_from) is some(later) {
      later.known_from = known_from
    } else {
      histories.push(History { tip: end.id, known_from })
    }
  }

  histories.map(found => found.tip).reversed()
}

// The number of the earliest commit that the records trace this one back to. It's 0 if they reach
// the restore that started its timeline, since no commit of that timeline can come before that.
fn Survey.known_from(self, end: Stamp) -> Number {
  var at = end
  while @records.get(at) is some(link) {
    parent = link.parent.id
    if parent.timeline != at.id.timeline or parent.number >= at.id.number { return 0 }
    at = link.parent
  }

  at.id.number
}

pub data Refusal { target: CommitId, fault: Fault }

pub Refusal is Shown {
  fn text(self) -> Text { "commit {@target} can't be rescued: {@fault}" }
}

pub fn calendar_at(dir: Path, target: CommitId) -> Rebuilt {
  claim if succeeds { result.image.stamp.id == target and result.is_faithful() }
  claim if succeeds {
    any snapshot.load(_, kind, _) returned base { kind is :backup and identical(base, result.base) }
  }

  claim if succeeds { were_read(result.replayed) }
  claim if succeeds {
    any Survey.only_commit_named(_, _) returned only { only == result.image.stamp }
  }

  found = survey(dir)
  replay_chain(dir, found.chain_to(found.only_commit_named(target))) catch Fault(fault) {
    fail Refusal { target, fault }
  }
}

spec fn were_read(replayed: [Entry]) -> Bool {
  every entry in replayed {
    any segments.read_sound_part(_, _) returned part { part.0.has(entry) }
  }
}

fn Survey.only_commit_named(self, name: CommitId) -> Stamp {
  claim if succeeds {
    result.id == name and every other: Stamp {
      if other.id == name and (@backups.has(other) or @records.has(other)) { other == result }
    }
  }

  named = @commits().filter(stamp => stamp.id == name)
  only = named.first() else fail Fault.gap("no sound backup or log record holds it")
  if named.first_where(stamp => stamp != only) is some(other) {
    places = "{@file_with(only)} and {@file_with(other)}"
    fail Fault.wrong_branch("different commits bear that name, in {places}")
  }

  for _, link in @records {
    if link.parent.id != name or link.parent == only { continue }

    // Either file may be the stray, but a backup alone has nothing that ties it to this log.
    doubt =
      Fault.wrong_branch("{link.file} follows another {name} than the one in {@file_with(only)}")
    if not @records.has(only) { fail doubt }
    warn("{doubt}")
  }

  only
}

// The way from a backup to `target`: the commits after the backup, and their segments in order.
data Chain { backup: Stamp, target: Stamp, commits: Set<Stamp>, segments: List<FileId> }

// Follows the target's parents back to the nearest backup.
fn Survey.chain_to(self, target: Stamp) -> Chain {
  claim if succeeds { result.target == target }

  var at = target, commits = Set<Stamp>(), needed = List<FileId>()
  while not @backups.has(at) {
    link = @records.get(at)
      else fail Fault.gap("no sound backup or log record holds its ancestor {at.id}")
    if link.parent.id.number != at.id.number - 1 {
      fail Fault.wrong_branch("commit {at.id} in {link.file} can't follow {link.parent.id}")
    }

    commits.add(at)
    if needed.last() != link.file { needed.push(link.file) }
    at = link.parent
  }

  Chain { backup: at, target, commits, segments: needed.reversed() }
}

// The files are read a second time, so that only one calendar and one segment are in memory at
// once.
fn replay_chain(dir: Path, chain: Chain) -> Rebuilt {
  claim if succeeds { result.image.stamp == chain.target and result.is_faithful() }
  claim if succeeds {
    any snapshot.load(_, kind, _) returned base { kind is :backup and identical(base, result.base) }
  }

  claim if succeeds { were_read(result.replayed) }

  base = snapshot.load(dir, :backup, chain.backup)
  var rebuilt = Rebuilt { base: proof_only(base), image: base, replayed: proof_only([]) }
  for file in chain.segments {
    (entries, _) = segments.read_sound_part(dir, file)
    for entry in entries {
      if chain.commits.has(entry.stamp()) and entry.record.parent == rebuilt.image.stamp {
        rebuilt = rebuild.replay(rebuilt, entry)
      }
    }
  }

  if rebuilt.image.stamp != chain.target { fail Fault.gap("the log changed while it was read") }
  rebuilt
}
