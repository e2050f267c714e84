// Decides which backups and segments are still needed.
import ./catalog { Catalog }
import ./history { CommitId, Number, Stamp }
import ./timelines { ancestry_is_a_line }

pub type Count = Int where it >= 1

// Besides the named restore points, it retains the last `commits` commits that lead to the end of
// each of the newest `timelines` timelines. With `newest_backups`, the backups that this keeps are
// then thinned out, sparing that many of the newest.
pub data Policy { commits: Count, timelines: Count, newest_backups: Count? }

pub spec fn is_retained(catalog: Catalog, policy: Policy, commit: CommitId) -> Bool {
  tree = catalog.timelines
  catalog.points.values().has(commit) or any index in 0..tree.all.size {
    index >= tree.all.size - policy.timelines
      and tree.leads_to(tree.tip(index + 1), commit)
      and commit.number > tree.all[index].last - policy.commits
  }
}

// Whether a restore of `target` would start from `base`: the newest intact backup in its ancestry.
pub spec fn starts_from(catalog: Catalog, intact: [Stamp], target: CommitId, base: Stamp) -> Bool {
  intact.has(base) and catalog.timelines.leads_to(target, base.id) and every other in intact {
    if catalog.timelines.leads_to(target, other.id) { other.id.number <= base.id.number }
  }
}

// Whether `kept` lists that backup, and every segment with a commit that the restore replays.
pub spec fn spares(catalog: Catalog, kept: Catalog, target: CommitId, base: Stamp) -> Bool {
  kept.backups.has(base) and every segment in catalog.segments {
    every commit: CommitId {
      if segment.holds(commit) and catalog.replays(base.id.number, target, commit) {
        kept.segments.has(segment)
      }
    }
  }
}

// The commits in the ancestry of `tip`, from number `from` on.
data Span { tip: CommitId, from: Number }

spec fn Span.covers(self, catalog: Catalog, commit: CommitId) -> Bool {
  commit.number >= @from and catalog.timelines.leads_to(@tip, commit)
}

// Returns the catalog without the files that no retained commit needs. `intact` lists the backups
// that can be read, since a restore falls back on an older backup if a newer one is damaged.
pub fn pruned(catalog: Catalog, policy: Policy, intact: [Stamp]) -> Catalog {
  proved require every backup in intact { catalog.backups.has(backup) }
  claim every target: CommitId, base: Stamp {
    if is_retained(catalog, policy, target) and starts_from(catalog, intact, target, base) {
      spares(catalog, result, target, base)
    }
  }

  claim identical(result, Catalog { ..catalog, backups: result.backups, segments: result.segments })

  needed = retained_spans(catalog, policy).map(span => back_to_backup(catalog, intact, span))
  narrowed_to(catalog, needed)
}

fn retained_spans(catalog: Catalog, policy: Policy) -> List<Span> {
  claim every commit: CommitId {
    if is_retained(catalog, policy, commit) {
      any span in result { span.covers(catalog, commit) }
    }
  }

  var spans = catalog.points.values().map(commit => Span { tip: commit, from: commit.number })
  count = catalog.timelines.all.size
  for index in max(count - policy.timelines, 0)..count {
    tip = catalog.timelines.tip(index + 1)
    spans.push(Span { tip, from: max(tip.number - policy.commits + 1, 0) })
  }

  spans
}

// Whether `wider` takes in each commit of `span`, and the backup that it's restored from.
spec fn reaches_bases(catalog: Catalog, intact: [Stamp], span: Span, wider: Span) -> Bool {
  every target: CommitId, base: Stamp {
    if span.covers(catalog, target) and starts_from(catalog, intact, target, base) {
      wider.covers(catalog, target) and wider.from <= base.id.number
    }
  }
}

// Stretches the span back to the backup that its first commit is restored from. With no such backup
// it takes in the whole ancestry, in case a damaged one can be repaired.
fn back_to_backup(catalog: Catalog, intact: [Stamp], span: Span) -> Span {
  claim reaches_bases(catalog, intact, span, result)

  usable = intact.filter(backup => {
    backup.id.number <= span.from and catalog.timelines.is_ancestor(backup.id, span.tip)
  })

  newest = usable.max_by(backup => backup.id.number) else return Span { ..span, from: 0 }
  prove every target: CommitId {
    if span.covers(catalog, target) { catalog.timelines.leads_to(target, newest.id) }
  } by {
    ancestry_is_a_line(catalog.timelines, span.tip, target, newest.id)
  }

  Span { ..span, from: newest.id.number }
}

// Keeps the backups in these spans, and the segments that carry on from each span's start.
fn narrowed_to(catalog: Catalog, spans: [Span]) -> Catalog {
  claim every span in spans {
    every target: CommitId, base: Stamp {
      if span.covers(catalog, target)
          and catalog.backups.has(base)
          and span.from <= base.id.number
          and catalog.timelines.leads_to(target, base.id) {
        spares(catalog, result, target, base)
      }
    }
  }

  claim identical(result, Catalog { ..catalog, backups: result.backups, segments: result.segments })

  tree = catalog.timelines
  prove every tip: CommitId, middle: CommitId, earlier: CommitId {
    if tree.leads_to(tip, middle) and tree.leads_to(middle, earlier) { tree.leads_to(tip, earlier) }
  } by {
    ancestry_is_a_line(tree, tip, middle, earlier)
  }

  backups = catalog.backups.filter(backup => {
    spans.any(span => backup.id.number >= span.from and tree.is_ancestor(backup.id, span.tip))
  })

  segments = catalog.segments.filter(segment => {
    spans.any(span => catalog.needs(span.from, span.tip, segment))
  })

  Catalog { ..copy catalog, backups, segments }
}
