// Decides which backups and segments are still needed.
import ./catalog { Catalog }
import ./history { CommitId, Number, Stamp }

pub type Count = Int where it >= 1

// Besides the named restore points, it retains the last `commits` commits that lead to the end of
// each of the newest `timelines` timelines.
pub data Policy { commits: Count, timelines: Count }

pub spec fn is_retained(catalog: Catalog, policy: Policy, commit: CommitId) -> Bool {
  tree = catalog.timelines
  catalog.points.values().has(commit) or any index in 0..tree.all.size {
    index >= tree.all.size - policy.timelines
      and tree.leads_to(tree.tip(index + 1), commit)
      and commit.number > tree.all[index].last - policy.commits
  }
}

// Whether a restore of `target` would start from `base`: the newest intact backup in its ancestry.
pub spec fn starts_from(catalog: Catalog, intact: [Stamp], target: CommitId, base: Stamp) -> Bool {
  intact.has(base) and catalog.timelines.leads_to(target, base.id) and every other in intact {
    if catalog.timelines.leads_to(target, other.id) { other.id.number <= base.id.number }
  }
}

// The commits in the ancestry of `tip`, from number `from` on.
data Span { tip: CommitId, from: Number }

// Returns the catalog without the files that no retained commit needs. `intact` lists the backups
// that can be read, since a restore falls back on an older backup if a newer one is damaged.
pub fn pruned(catalog: Catalog, policy: Policy, intact: [Stamp]) -> Catalog {
  tested claim every target: CommitId, base: Stamp {
    if is_retained(catalog, policy, target) and starts_from(catalog, intact, target, base) {
      (not catalog.backups.has(base) or result.backups.has(base))
        and every segment in catalog.segments {
          every commit: CommitId {
            if segment.holds(commit) and catalog.replays(base.id.number, target, commit) {
              result.segments.has(segment)
            }
          }
        }
    }
  }

  claim identical(result, Catalog { ..catalog, backups: result.backups, segments: result.segments })

  spans = retained_spans(catalog, policy).map(span => back_to_backup(catalog, intact, span))
  Catalog {
    ..copy catalog,
    backups: catalog.backups.filter(backup => spans.any(span => {
      backup.id.number >= span.from and catalog.timelines.is_ancestor(backup.id, span.tip)
    })),
    segments: catalog.segments.filter(segment => spans.any(span => {
      catalog.needs(span.from, span.tip, segment)
    })),
  }
}

fn retained_spans(catalog: Catalog, policy: Policy) -> List<Span> {
  var spans = catalog.points.values().map(commit => Span { tip: commit, from: commit.number })
  count = catalog.timelines.all.size
  for index in max(count - policy.timelines, 0)..count {
    tip = catalog.timelines.tip(index + 1)
    spans.push(Span { tip, from: max(tip.number - policy.commits + 1, 0) })
  }

  spans
}

// Stretches the span back to the backup that its first commit is restored from. With no such backup
// it takes in the whole ancestry, in case a damaged one can be repaired.
fn back_to_backup(catalog: Catalog, intact: [Stamp], span: Span) -> Span {
  var from: Number = 0
  for backup in intact {
    if from < backup.id.number <= span.from and catalog.timelines.is_ancestor(backup.id, span.tip) {
      from = backup.id.number
    }
  }

  Span { ..span, from }
}
