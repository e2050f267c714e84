// The tree of timelines. The newest one is the current one, and only it can grow.
import bytes { Bytes }
import ./history { CommitId, Number, TimelineId }

// A timeline's own commits are those after `fork`, up to `last`. Only timeline 1 has no fork.
pub data Timeline { fork: CommitId?, last: Number }

pub fn Timeline.owns(self, number: Int) -> Bool { (@fork?.number else -1) < number <= @last }

// Timeline n is at index n - 1.
pub type Timelines { pub readonly all: List<Timeline> }
  claim @all.size > 0
  claim every i in 0..@all.size { is_well_formed(@all, i) }

pub Timelines is Bytes, Equal

fn is_well_formed(all: [Timeline], index: Int) -> Bool {
  timeline = all.get(index) else return false
  fork = timeline.fork else return index == 0
  fork.timeline <= index
    and all[fork.timeline - 1].owns(fork.number)
    and fork.number < timeline.last
}

pub fn Timelines.new() -> Timelines { Timelines { all: [Timeline { fork: none, last: 0 }] } }

pub fn Timelines.has(self, commit: CommitId) -> Bool {
  commit.timeline <= @all.size and @all[commit.timeline - 1].owns(commit.number)
}

// A timeline's first commit, which is the restore that started it, or else 1:0.
pub fn Timelines.start(self, timeline: TimelineId) -> CommitId {
  require timeline <= @all.size

  CommitId { timeline, number: (@all[timeline - 1].fork?.number else -1) + 1 }
}

pub fn Timelines.tip(self, timeline: TimelineId) -> CommitId {
  require timeline <= @all.size

  CommitId { timeline, number: @all[timeline - 1].last }
}

pub fn Timelines.head(self) -> CommitId { @tip(@all.size) }

// The commit that this one was made on top of.
pub spec fn Timelines.parent(self, commit: CommitId) -> CommitId? {
  if commit.number == 0 or not @has(commit) { return none }
  if @all[commit.timeline - 1].fork is some(fork) and fork.number == commit.number - 1 {
    return fork
  }

  CommitId { ..commit, number: commit.number - 1 }
}

// What ancestry means: following parents from `later` leads to `earlier`.
pub spec fn Timelines.leads_to(self, later: CommitId, earlier: CommitId) -> Bool {
  claim if result {
    later == earlier or (earlier.number < later.number and @has(earlier))
  }

  claim if result { earlier.timeline <= later.timeline }
  decreases later.number

  later == earlier or (@parent(later) is some(parent) and @leads_to(parent, earlier))
}

// The last commit in this one's ancestry that isn't a restore. A restore changes no hearing, so the
// two have the same calendar.
pub fn Timelines.before_restores(self, commit: CommitId) -> CommitId {
  require @has(commit)

  var at = commit
  while @all[at.timeline - 1].fork is some(fork) and fork.number == at.number - 1 { at = fork }
  at
}

// Adds a commit to the current timeline, and returns it.
pub fn Timelines.advance(edit self) -> CommitId {
  claim result == @head() and not (old self).has(result) and @has(result)
  claim @parent(result) == (old self).head()
  claim every commit: CommitId {
    if (old self).has(commit) {
      @has(commit) and @parent(commit) == (old self).parent(commit)
    }
  }

  @all[@all.size - 1].last += 1
  @head()
}

// Starts a timeline from `fork`, and returns its first commit.
pub fn Timelines.branch(edit self, fork: CommitId) -> CommitId {
  require @has(fork)
  claim result == @head() and result.timeline == old @all.size + 1 and @has(result)
  claim @parent(result) == fork
  claim every commit: CommitId {
    if (old self).has(commit) {
      @has(commit) and @parent(commit) == (old self).parent(commit)
    }
  }

  @all.push(Timeline { fork, last: fork.number + 1 })
  @head()
}

// Returns the number of the last commit of `timeline` in the ancestry of `later`, if it has any.
pub fn Timelines.last_inherited(self, later: CommitId, timeline: TimelineId) -> Number? {
  require @has(later)
  claim every commit: CommitId {
    if commit.timeline == timeline {
      @leads_to(later, commit) == (@has(commit) and result is some(last) and commit.number <= last)
    }
  }

  var at = later
  loop {
    invariant every commit: CommitId {
      if commit.timeline == timeline { @leads_to(at, commit) == @leads_to(later, commit) }
    }

    prove every commit: CommitId { skips_to_fork(self, at, commit) } by {
      skip_to_fork(self, at, commit)
    }

    if at.timeline == timeline { return at.number }
    at = try @all[at.timeline - 1].fork
  }
}

// Whether `earlier` is `later` or one of its ancestors.
pub fn Timelines.is_ancestor(self, earlier: CommitId, later: CommitId) -> Bool {
  require @has(later)
  claim result == @leads_to(later, earlier)

  @has(earlier)
    and @last_inherited(later, earlier.timeline) is some(last)
    and earlier.number <= last
}

// An ancestor is either earlier on the same timeline, or an ancestor of that timeline's fork point.
spec fn skips_to_fork(tree: Timelines, later: CommitId, earlier: CommitId) -> Bool {
  tree.has(later)
    and tree.leads_to(later, earlier)
      == if earlier.timeline == later.timeline {
        tree.has(earlier) and earlier.number <= later.number
      } else {
        tree.all[later.timeline - 1].fork is some(fork) and tree.leads_to(fork, earlier)
      }
}

proof fn skip_to_fork(tree: Timelines, later: CommitId, earlier: CommitId) {
  require tree.has(later)
  claim skips_to_fork(tree, later, earlier)
  decreases later.number

  if tree.parent(later) is some(parent) { skip_to_fork(tree, parent, earlier) }
}

// Of two commits in one ancestry, the later one leads to the earlier, and to nothing else.
pub proof fn ancestry_is_a_line(
  tree: Timelines,
  tip: CommitId,
  middle: CommitId,
  earlier: CommitId,
) {
  claim if tree.leads_to(tip, middle) and earlier.number <= middle.number {
    tree.leads_to(tip, earlier) == tree.leads_to(middle, earlier)
  }

  decreases tip.number

  if tree.parent(tip) is some(parent) { ancestry_is_a_line(tree, parent, middle, earlier) }
}

// An ancestry has nothing but a timeline's own commits from that timeline's start on.
pub proof fn stays_on_timeline(tree: Timelines, later: CommitId, earlier: CommitId) {
  require tree.has(later)
  claim if tree.leads_to(later, earlier) and earlier.number >= tree.start(later.timeline).number {
    earlier.timeline == later.timeline
  }
}
