import ./script

// Commits these transactions from 1:1 on, and undoes those that begin with "!". Each is written as
// its changes between semicolons, with @N for a time. Returns the checks and the changes likewise.
fn undo(transactions: [Str]) -> Text {
  var current = Calendar {}, rework = Rework.new(Calendar {}), parser = script.Parser.new()
  for at, text in transactions {
    for line in text.trim_prefix("!").replace("@", "2027-03-01T09:0").split(';') {
      _ = parser.feed(line)
    }

    changes = parser.feed("commit")?.changes else panic("no transaction")
    current = current.after(changes)
    if text.starts_with("!") {
      rework.leave_out(changes)
    } else {
      rework.redo(CommitId { timeline: 1, number: at + 1 }, changes)
    }
  }

  lines = rework.checks().map(check => "{check}") + rework.changes(current).map(script.line_for)
  lines.join("; ").replace("2027-03-01T09:0", "@")
}

test "each kind of difference has its own changes" {
  (bad, expected) = each(
    ("add b @1 4B Roe", "cancel b"),
    ("cancel a", "add a @1 4B Doe"),
    ("cancel a; add a @1 4B DOE", "cancel a; add a @1 4B Doe"),
    ("cancel a; add a @2 2A Doe", "move a @1 4B"),
    ("move a @1 2A", "move a @1 4B"),
    ("move a @2 4B", "move a @1"),
    ("move a @1", ""),
    ("add b @1 4B Roe; cancel b", ""),
  )

  expect undo(["add a @1 4B Doe", "!{bad}"]) == expected
}

test "a hearing that was since moved keeps its new time, and gets its old room back" {
  expect undo(["add a @1 4B Doe", "!move a @2 2A", "move a @3"])
    == "check a: changed again in 1:3; move a @3 4B"
}

test "a hearing with a change that no longer fits stays as it is, whatever follows" {
  history = each<List<Str>>(
    ["add a @1 4B Doe", "!cancel a", "add a @2 2A Roe"],
    ["", "!add a @1 4B Doe", "move a @2"],
    ["", "!add a @1 4B Doe", "cancel a; add a @2 2A Roe", "!move a @3"],
    ["", "!add a @1 4B Doe", "cancel a", "!add a @2 2A Roe"],
  )

  expect undo(history) == "check a: changed again in 1:3"
}

test "when one change no longer fits, the rest of its transaction still counts" {
  expect undo(["add b @1 4B Doe", "!add a @1 4B Roe; move b @2 2A", "move a @3; move b @3"])
    == "check a: changed again in 1:3; check b: changed again in 1:3; move b @3 4B"
}

test "work between undone commits is kept, and is checked only if it came after one" {
  expect undo(["!add a @1 4B Doe", "add b @1 4B Roe", "move b @2", "!move b @3"])
    == "cancel a; move b @2"
  expect undo(["add a @1 4B Doe", "!move a @2", "move a @3", "move a @4", "!move a @5"])
    == "check a: changed again in 1:4; move a @4"
}

test "ids go in the listing's order of text" {
  ids: List<Str> = ["'é'", "b", "a1", "'a 1'", "a", "CV-99", "CV-101"]
  additions = ids.map(id => "add {id} @1 4B Doe").join(";")
  expect undo(["!{additions}"]) == ids.reversed().map(id => "cancel {id}").join("; ")
}
