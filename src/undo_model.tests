// Compares undo with its rules as they are worded, worked out from a whole calendar for every
// commit.
import random
import server/scenarios
import ./driver { docket, refusal, with_store }

type Case = ames | birch | cole
type Few = Int where 1 <= it <= 3

data Hearing { day: Few, room: Few, title: Few }

// An edit is made to fit: it adds a hearing that isn't there, and otherwise does what it says.
type Action = move_time | move_both | cancel
data Edit { case: Case, action: Action, to: Hearing }
type Edits = List<Edit> where it.size <= 4

// A `pick` chooses among the commits so far. With `extra`, it ends a range of two.
data Pick { pick: u8, extra: Bool }
type Picks = List<Pick> where 1 <= it.size <= 3
type Step = commit(Edits) | backup | restore(pick: u8) | undo(Picks, is_by_script: Bool)
type Steps = List<Step> where it.size <= 16

type Change = add(Case, Hearing) | move(Case, day: Few, room: Few?) | cancel(Case)
type Calendar = Map<Case, Hearing>

fn Change.case(self) -> Case {
  match self {
    :add(case, _) | :move(case, _, _) | :cancel(case) => case
  }
}

fn Change.line(self) -> Text {
  match self {
    :add(case, to) => "add {case.name} 2027-03-0{to.day}T09:00 R{to.room} T{to.title}\n"
    :move(case, day, some(room)) => "move {case.name} 2027-03-0{day}T09:00 R{room}\n"
    :move(case, day, none) => "move {case.name} 2027-03-0{day}T09:00\n"
    :cancel(case) => "cancel {case.name}\n"
  }
}

// Returns false if the change doesn't fit.
fn make(edit calendar: Calendar, change: Change) -> Bool {
  match (change, calendar.get(change.case()).map(was => copy was)) {
    (:add(case, to), none) => calendar[case] = to
    (:move(case, day, room), some(was)) => calendar[case] = Hearing {
      day,
      room: room else was.room,
      title: was.title,
    }
    (:cancel(case), some(_)) => _ = calendar.swap_remove(case)
    else => return false
  }

  true
}

fn listing(calendar: Calendar) -> Text {
  rows =
    calendar.map((case, it) => "2027-03-0{it.day}T09:00\tR{it.room}\t{case.name}\tT{it.title}\n")
  rows.sorted().join("")
}

// `changes` is none for 1:0 and for a restore.
data Commit { timeline: Int, number: Int, parent: Int?, changes: List<Change>?, calendar: Calendar }

fn Commit.name(self) -> Text { "{@timeline}:{@number}" }

fn Commit.changes_to(self, case: Case) -> List<Change> {
  (@changes else []).filter(change => change.case() == case)
}

data Model { commits: List<Commit> }

fn Model.head(self) -> Commit { @commits[@commits.size - 1] }

// The latest commit's ancestry, oldest first.
fn Model.ancestry(self) -> List<Commit> {
  var line: List<Commit> = [@head()]
  while line[0].parent is some(parent) { line.insert(0, @commits[parent]) }
  line
}

fn Model.record(edit self, changes: List<Change>) {
  var next = Commit { ..@head(), number: @head().number + 1, parent: @commits.size - 1, changes }
  for change in changes { expect make(edit next.calendar, change) }
  @commits.push(next)
}

// Returns the check lines and the changes, or none if the undo has to be refused.
fn Model.plan(self, undone: [Text]) -> (List<Text>, List<Change>)? {
  line = @ancestry()
  can_undo = undone.all(name => line.any(it => it.name() == name and it.changes is not none))
  if not can_undo { return none }

  earliest = line.find_where(commit => undone.has(commit.name())) else panic("none undone")
  var wanted = copy line[earliest - 1].calendar, stuck = Set<Case>()
  for commit in line[earliest..] {
    if undone.has(commit.name()) { continue }
    for change in commit.changes else [] {
      if not make(edit wanted, change) { stuck.add(change.case()) }
    }
  }

  var checks = List<Text>(), changes = List<Change>()
  for case in Case.all {
    naming = line.filter(commit => not commit.changes_to(case).is_empty())
    if naming.find_where(commit => undone.has(commit.name())) is some(first)
        and naming[first..].last_where(commit => not undone.has(commit.name())) is some(last) {
      checks.push("check {case.name}: changed again in {last.name()}\n")
    }

    if stuck.has(case) { continue }
    match (@head().calendar.get(case), wanted.get(case)) {
      (none, none) => {}
      (some(_), none) => changes.push(:cancel(case))
      (none, some(to)) => changes.push(:add(case, to))
      (some(now), some(to)) => if now.title != to.title {
        changes.append([:cancel(case), :add(case, to)])
      } else if now != to {
        changes.push(:move(case, to.day, if now.room == to.room { none } else { to.room }))
      }
    }
  }

  (checks, changes)
}

// The harm, apart from the rule: a hearing that no undone commit named has changed, or the last
// thing done to a hearing was to be kept, and no longer shows.
fn check_no_harm(line: [Commit], undone: [Text], after: Calendar) {
  for case in Case.all {
    naming = line.filter(commit => not commit.changes_to(case).is_empty())
    if not naming.any(commit => undone.has(commit.name())) {
      expect after.get(case) == line[line.size - 1].calendar.get(case)
    }

    last = naming.last() else continue
    if undone.has(last.name()) { continue }
    match last.changes_to(case).last() else panic("it names the case") {
      :add(_, to) => expect after.get(case) == to
      :move(_, day, room) =>
        expect after.get(case) is some(now) and now.day == day and now.room == (room else now.room)
      :cancel(_) => expect not after.has(case)
    }
  }
}

fn Model.undo(edit self, picks: [Pick], is_by_script: Bool) {
  var words = List<Text>(), undone = List<Text>()
  for Pick { pick, extra } in picks {
    last = @commits[@commits.size - 1 - Int(pick) % @commits.size]
    undone.push(last.name())
    if extra and last.parent is some(parent) {
      undone.push(@commits[parent].name())
      words.push("{@commits[parent].name()}..{last.name()}")
    } else {
      words.push(last.name())
    }
  }

  command = "undo {words.join(" ")}"
  (checks, changes) = @plan(undone) else {
    expect refusal(command) == refusal("{command} --dry-run")
    return
  }

  script = docket("{command} --dry-run")
  comments = checks.map(check => "# {check}").join("")
  if changes.is_empty() {
    expect script == "{comments}# nothing to undo\n"
    expect docket(command) == "{checks.join("")}nothing to undo\n"
    return
  }

  expect script == "{comments}{changes.map(change => change.line()).join("")}commit '{command}'\n"
  line = @ancestry()
  @record(changes)
  check_no_harm(line, undone, @head().calendar)
  if is_by_script {
    expect docket("apply", script) == "committed {@head().name()}\n"
  } else {
    expect docket(command) == "{checks.join("")}committed {@head().name()}\n"
  }
}

fn Model.commit(edit self, edits: [Edit]) {
  var calendar = @head().calendar, changes = List<Change>()
  for Edit { case, action, to } in edits {
    change: Change = match action {
      _ if not calendar.has(case) => :add(case, to)
      :move_time => :move(case, to.day, none)
      :move_both => :move(case, to.day, to.room)
      :cancel => :cancel(case)
    }

    expect make(edit calendar, change)
    changes.push(change)
  }

  _ = docket("apply", changes.map(change => change.line()).join("") + "commit")
  @record(changes)
}

fn check_against_model(segment_bytes: Int, steps: [Step]) {
  with_store(segment_bytes, () => {
    origin = Commit { timeline: 1, number: 0, parent: none, changes: none, calendar: Map() }
    var model = Model { commits: [origin] }
    for step in steps {
      match step {
        :commit(edits) => model.commit(edits)
        :undo(picks, is_by_script) => model.undo(picks, is_by_script)
        :backup => _ = docket("backup")
        :restore(pick) => {
          at = model.commits.size - 1 - Int(pick) % model.commits.size
          (fork, timeline) = (model.commits[at], model.head().timeline + 1)
          _ = docket("restore {fork.name()}")
          first = Commit { ..fork, timeline, number: fork.number + 1, parent: at, changes: none }
          model.commits.push(first)
        }
      }

      expect docket("list") == listing(model.head().calendar)
    }

    for commit in model.commits {
      expect docket("list --at {commit.name()}") == listing(commit.calendar)
    }
  })
}

test "undos in any history match the model" (steps: Steps, segments: Few) with scenarios {
  set_time_limit(120s)
  check_against_model([1, 250, 100_000][segments - 1], steps)
}

fn draw_few(edit rng: random.Rng) -> Few { rng.below(3) + 1 }

fn draw_edit(edit rng: random.Rng) -> Edit {
  to = Hearing { day: draw_few(edit rng), room: draw_few(edit rng), title: draw_few(edit rng) }
  Edit { case: Case.all[rng.below(3)], action: Action.all[rng.below(3)], to }
}

// Generated histories are mostly short, and most of their undos are refused.
test "undos in long histories match the model" with scenarios {
  set_time_limit(120s)
  var rng = random.new(each(0..12))
  steps = List.filled_by(100, _ => match rng.below(20) {
    0..=9 => Step.commit(List.filled_by(draw_few(edit rng), _ => draw_edit(edit rng)))
    10 => :backup
    11 => :restore(u8(rng.below(4)))
    else => {
      picks = List.filled_by(draw_few(edit rng), _ => {
        Pick { pick: u8(rng.below(8)), extra: rng.below(4) == 0 }
      })

      :undo(picks, rng.below(2) == 0)
    }
  })

  check_against_model(250, steps)
}
