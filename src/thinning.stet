// Decides which backups are surplus, because a restore can start earlier and replay more.
import ./catalog { Catalog }
import ./history { CommitId, Number, Stamp }
import ./retention { Count, Policy }
import ./segments { Segment }
import ./timelines { Timelines, ancestry_is_a_line }

// Whether the log has each commit after number `base` in the ancestry of `target`.
spec fn is_logged(tree: Timelines, log: [Segment], base: Int, target: CommitId) -> Bool {
  every commit: CommitId {
    if commit.number > base and tree.leads_to(target, commit) {
      any segment in log { segment.holds(commit) }
    }
  }
}

// Whether one of these backups is in the ancestry of `target`, with all of the log from there on.
spec fn is_in_reach(tree: Timelines, bases: [Stamp], log: [Segment], target: CommitId) -> Bool {
  any base in bases {
    tree.leads_to(target, base.id) and is_logged(tree, log, base.id.number, target)
  }
}

// Whether it's among the last `commits` commits that lead to the latest, counting that one.
spec fn is_recent(tree: Timelines, commits: Count, commit: CommitId) -> Bool {
  tree.leads_to(tree.head(), commit) and tree.head().number - commit.number < commits
}

// The backups between the oldest and the policy's newest, apart from the oldest of a recent commit.
// That one is next to take over from the oldest, and until one does, none of the log can go.
fn candidates(catalog: Catalog, policy: Policy) -> List<Stamp> {
  newest = policy.newest_backups else return []
  (backups, head) = (catalog.backups, catalog.timelines.head())
  if backups.size <= newest { return [] }

  oldest_recent = backups.first_where(backup => {
    backup.id.number > head.number - policy.commits
      and catalog.timelines.is_ancestor(backup.id, head)
  })

  backups[1..backups.size - newest].filter(backup => backup != oldest_recent)
}

// `irreplaceable` lists the candidates that had to stay, since nothing can stand in for them.
pub data Thinned { catalog: Catalog, irreplaceable: List<Stamp> }

// Takes the surplus among the candidates out of the catalog. `intact` and `sound` list the backups
// and the segments that a restore can rely on.
pub fn thinned(catalog: Catalog, policy: Policy, intact: [Stamp], sound: [Segment]) -> Thinned {
  claim identical(result.catalog, Catalog { ..catalog, backups: result.catalog.backups })
  claim every backup in result.catalog.backups { catalog.backups.has(backup) }
  claim if policy.newest_backups is none { identical(result.catalog, catalog) }

  // Only a backup that's listed between the oldest and the newest ones can go.
  claim every backup in catalog.backups {
    result.catalog.backups.has(backup)
      or (policy.newest_backups is some(newest)
        and any at in 1..catalog.backups.size - newest { catalog.backups[at] == backup })
  }

  // The oldest backup of a recent commit stays, whether or not it's intact.
  claim every at, backup in catalog.backups {
    if is_recent(catalog.timelines, policy.commits, backup.id)
        and every older in catalog.backups[..at] {
          not is_recent(catalog.timelines, policy.commits, older.id)
        } {
      result.catalog.backups.has(backup)
    }
  }

  // No commit goes out of reach, and even a damaged backup only goes if its commit is in reach.
  claim every target: CommitId {
    usable = catalog.segments.filter(segment => sound.has(segment))
    before = catalog.backups.filter(backup => intact.has(backup))
    after = result.catalog.backups.filter(backup => intact.has(backup))
    has_lost_backup = any backup in catalog.backups {
      backup.id == target and not result.catalog.backups.has(backup)
    }

    if has_lost_backup or is_in_reach(catalog.timelines, before, usable, target) {
      is_in_reach(catalog.timelines, after, usable, target)
    }
  }

  may_go = candidates(catalog, policy)
  if may_go.is_empty() { return Thinned { catalog, irreplaceable: [] } }

  tree = catalog.timelines
  log = catalog.segments.filter(segment => sound.has(segment))
  var backups = copy catalog.backups, bases = backups.filter(backup => intact.has(backup))
  var irreplaceable = List<Stamp>()
  spec at_first = bases
  for backup in may_go {
    invariant every base in bases { backups.has(base) and intact.has(base) }
    invariant every listed in catalog.backups {
      backups.has(listed) or is_in_reach(tree, bases, log, listed.id)
    }

    invariant every target: CommitId {
      if is_in_reach(tree, at_first, log, target) { is_in_reach(tree, bases, log, target) }
    }

    others = bases.filter(base => base != backup)
    if can_restore(tree, others, log, backup.id) {
      prove every target: CommitId {
        if is_in_reach(tree, bases, log, target) { is_in_reach(tree, others, log, target) }
      } by {
        reach_carries_on(tree, others, log, backup.id, target)
      }

      backups.retain(other => other != backup)
      bases = others
    } else {
      irreplaceable.push(backup)
    }
  }

  Thinned { catalog: Catalog { ..copy catalog, backups }, irreplaceable }
}

// Whatever the log leads to from a commit that's in reach is in reach too.
proof fn reach_carries_on(
  tree: Timelines,
  bases: [Stamp],
  log: [Segment],
  middle: CommitId,
  target: CommitId,
) {
  require is_in_reach(tree, bases, log, middle)
  claim if tree.leads_to(target, middle) and is_logged(tree, log, middle.number, target) {
    is_in_reach(tree, bases, log, target)
  }
}

fn can_restore(tree: Timelines, bases: [Stamp], log: [Segment], target: CommitId) -> Bool {
  require tree.has(target)
  claim if result { is_in_reach(tree, bases, log, target) }

  start = unbroken_since(tree, log, target)
  bases.any(base => base.id.number >= start and tree.is_ancestor(base.id, target))
}

// Returns the number of the earliest commit from which the log leads to `target` without a gap.
fn unbroken_since(tree: Timelines, log: [Segment], target: CommitId) -> Int {
  require tree.has(target)
  claim is_logged(tree, log, result, target)

  var start: Int = target.number
  for segment in reverse log {
    last = CommitId { ..segment.first, number: Number.of(start) else break }
    if segment.holds(last) and tree.is_ancestor(last, target) and tree.has(segment.first) {
      prove every commit: CommitId {
        if segment.first.number <= commit.number <= start and tree.leads_to(target, commit) {
          segment.holds(commit)
        }
      } by {
        ancestry_is_a_line(tree, target, last, commit)
        timelines.stays_on_timeline(tree, last, commit)
      }

      start = segment.first.number - 1
    }
  }

  start
}
