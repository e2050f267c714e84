// Compares the command with a model that keeps a whole calendar for every commit.
import random
import server/scenarios { power_loss, run_command }
import ./driver { docket, refusal, with_store }

type Case = ames | birch | cole
type Day = Int where 1 <= it <= 3
type Few = Int where 1 <= it <= 3

// A `pick` chooses among all the commits so far.
type Step =
  | toggle(Case)
  | move_pair(Case, Case, Day)
  | backup
  | restore(pick: u8)
  | mark(Case, pick: u8)
  | unmark(Case)
  | prune(commits: Few, timelines: Few)
  | cut_power

type Steps = List<Step> where it.size <= 30

// `is_promised` turns false once any prune has been allowed to drop the commit.
data Commit {
  timeline: Int,
  number: Int,
  parent: Int?,
  days: Map<Text, Day>,
  is_promised: Bool = true,
}

fn Commit.name(self) -> Text { "{@timeline}:{@number}" }

fn Commit.listing(self) -> Text {
  @days.map((id, day) => "2027-03-0{day}T09:00\t4B\t{id}\tDoe\n").sorted().join("")
}

fn Commit.script(self) -> Text {
  hearings = @days.map((id, day) => (day, id)).sorted()
  hearings.map(((day, id)) => "add {id} 2027-03-0{day}T09:00 4B Doe\n").join("")
    + "commit 'rescued {@name()}'\n"
}

data Model { commits: List<Commit>, marks: Map<Text, Int> = Map() }

fn Model.head(self) -> Commit { @commits[@commits.size - 1] }

fn Model.commit(edit self, script: Str, take days: Map<Text, Day>) {
  head = @head()
  @commits.push(Commit {
    timeline: head.timeline,
    number: head.number + 1,
    parent: @commits.size - 1,
    days,
  })

  expect docket("apply", "{script}\ncommit") == "committed {@head().name()}\n"
}

// A commit that's no longer promised may be refused, but only because it was pruned.
fn Model.attempt(self, command: Str, at: Int) -> Text? {
  outcome = run_command("db {command} {@commits[at].name()}")
  if outcome.exit_code == 0 and outcome.stderr == "" { return outcome.stdout }
  expect not @commits[at].is_promised and outcome.exit_code == 1
  expect outcome.stderr.contains("has been pruned") or outcome.stderr.contains("no intact backup")
  none
}

fn Model.forget_all_but(edit self, commits: Int, timelines: Int) {
  var retained = Set.of(@marks.values())
  newest = @head().timeline
  for timeline in newest - timelines + 1..=newest {
    var next = @commits.find_last_where(commit => commit.timeline == timeline)
    for _ in 0..commits {
      at = next else break
      retained.add(at)
      next = @commits[at].parent
    }
  }

  for at in 0..@commits.size {
    if not retained.has(at) { @commits[at].is_promised = false }
  }
}

fn Model.take_step(edit self, step: Step) {
  var days = @head().days
  match step {
    :toggle(case) => if days.swap_remove(case.name) is none {
      days[case.name] = 1
      @commit("add {case.name} 2027-03-01T09:00 4B Doe", days)
    } else {
      @commit("cancel {case.name}", days)
    }
    :move_pair(first, second, day) => {
      script = "move {first.name} 2027-03-0{day}T09:00\nmove {second.name} 2027-03-0{day}T09:00"
      if days.has(first.name) and days.has(second.name) {
        days[first.name] = day
        days[second.name] = day
        @commit(script, days)
      } else {
        expect refusal("apply", "{script}\ncommit").ends_with("isn't on the calendar")
      }
    }
    :backup => expect docket("backup") == "backed up commit {@head().name()}\n"
    :restore(pick) => {
      at = Int(pick) % @commits.size
      if @attempt("restore", at) is none { return }
      (fork, timeline) = (@commits[at], @head().timeline + 1)
      @commits.push(Commit { timeline, number: fork.number + 1, parent: at, days: fork.days })
    }
    :mark(name, pick) => {
      at = Int(pick) % @commits.size
      if @marks.has(name.name) or @attempt("mark {name.name}", at) is none { return }
      @marks[name.name] = at
      @commits[at].is_promised = true
    }
    :unmark(name) => if @marks.swap_remove(name.name) is not none {
      _ = docket("unmark {name.name}")
    }
    :prune(commits, timelines) => {
      _ = docket("prune --keep-commits {commits} --keep-timelines {timelines}")
      @forget_all_but(commits, timelines)
    }
    :cut_power => power_loss()
  }
}

fn check_against_model(segment_bytes: Int, steps: [Step]) {
  with_store(segment_bytes, () => {
    var model = Model { commits: [Commit { timeline: 1, number: 0, parent: none, days: Map() }] }
    for step in steps {
      model.take_step(step)
      expect docket("list") == model.head().listing()
    }

    for at, commit in model.commits {
      if model.attempt("list --at", at) is some(listing) {
        expect listing == commit.listing()
        expect docket("rescue {commit.name()}") == commit.script()
      }
    }

    expect docket("verify") == "no problems found\n"
  })
}

test "any history matches the model" (steps: Steps, segments: Few) with scenarios {
  set_time_limit(120s)
  check_against_model([1, 250, 100_000][segments - 1], steps)
}

// Generated lists are mostly short, and deep trees of timelines need long ones.
test "long histories match the model" with scenarios {
  set_time_limit(120s)
  var rng = random.new(each(0..6))
  steps = List.filled_by(120, _ => {
    (case, pick) = (Case.all[rng.below(3)], u8(rng.below(256)))
    match rng.below(16) {
      0..=4 => Step.toggle(case)
      5..=7 => :move_pair(case, Case.all[rng.below(3)], rng.below(3) + 1)
      8 | 9 => :backup
      10..=12 => :restore(pick)
      13 => :mark(case, pick)
      14 => :unmark(case)
      else => :prune(rng.below(3) + 1, rng.below(3) + 1)
    }
  })

  check_against_model(250, steps)
}
