import server/scenarios { run_command }
import ./driver { addition, docket, listed, refusal, with_store }

test "any changes read back from their lines" (changes: List<Change>) {
  var parser = Parser.new()
  for change in changes { expect parser.feed(line_for(change)) is none }
  expect parser.feed("commit") == Transaction { changes, note: none }
  parser.finish()
}

test "any transaction reads back from its script" (changes: List<Change>, note: Label) {
  var parser = Parser.new()
  made = making(changes, note).lines().filter_map(line => parser.feed(line))
  expect made == [Transaction { changes, note }]
}

test "any calendar is recreated by its script, in the listing's order" (
  hearings: List<(Label, Hearing)>,
) {
  var calendar = Calendar {}
  for (id, hearing) in hearings { calendar.hearings[id] = hearing }

  var parser = Parser.new()
  made = recreating(calendar, "rescued 2:3").lines().filter_map(line => parser.feed(line))
  [transaction] = made else panic("not one transaction")
  expect Calendar {}.after(transaction.changes) == calendar and transaction.note == "rescued 2:3"
  expect transaction.changes.map(change => change.id()).join("\n")
    == calendar.listing().lines().filter_map(line => line.split('\t').get(2)).join("\n")
}

test "each transaction in a script is acknowledged" with scenarios {
  with_store(() => {
    script = "# Monday\n{addition("a")}\n{addition("b")}\ncommit\n\ncancel a\ncommit 'settled out'"
    expect docket("apply", script) == "committed 1:1\ncommitted 1:2\n"
    expect listed() == "b"
  })
}

test "a transaction with a mistake, or with no commit line, makes no change" with scenarios {
  with_store(() => {
    first = addition("a")
    expect refusal("apply", "{first}\ncancel b\ncommit") == "hearing b isn't on the calendar"
    expect refusal("apply", "{first}\nmove a noon\ncommit") == "line 2: {Problem.bad_slot.message}"
    expect refusal("apply", "{first}\ncancel ''\ncommit") == "line 2: {Problem.bad_label.message}"
    expect refusal("apply", "cancel 'a") == "line 1: {Problem.open_quote.message}"
    expect refusal("apply", "cancel a b") == "line 1: {Problem.unknown_form.message}"
    expect refusal("apply", "{first}\n") == "line 1: {Problem.uncommitted.message}"
  })
}

test "a script stops at its first mistake, and keeps what it acknowledged" with scenarios {
  with_store(() => {
    script = "{addition("a")}\ncommit\n{addition("a")}\ncommit\n{addition("b")}\ncommit\n"
    outcome = run_command("db apply", input: script)
    expect outcome.exit_code == 1 and outcome.stdout == "committed 1:1\n"
    expect listed() == "a"
  })
}
