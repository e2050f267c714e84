import server/scenarios { run_command }
import ./driver { add_each, damage, deny, docket, with_store }

// The lines of a log, without their times.
fn untimed(log: Str) -> List<Text> {
  log.lines().map(line => line.split('\t').filter(cell => time.parse(cell) is none).join("|"))
}

test "the log and the status follow the timelines" with scenarios {
  with_store(each(1, 100_000), () => {
    add_each("a b")
    _ = docket("apply", "cancel a\nmove b 2027-04-01T10:00 'Room 9'\ncommit 'bulk import'")
    _ = docket("backup")
    _ = docket("restore 1:1 --note undo")
    _ = docket("cancel a")

    expect untimed(docket("log"))
      == ["1:1|add a 2027-03-01T09:30 4B Doe", "2:2|restore 1:1|undo", "2:3|cancel a"]
    expect untimed(docket("log 1:3 --changes"))[4..]
      == ["1:3|2 changes|bulk import", "|cancel a", "|move b 2027-04-01T10:00 'Room 9'"]
    expect docket("status").lines() == [
      "latest commit 2:3",
      "timeline 1: the original, up to 1:3",
      "timeline 2: forked from 1:1, up to 2:3",
      "backup of 1:0",
      "backup of 1:3",
    ]
  })
}

test "the log carries on past a damaged segment, and says so" with scenarios {
  with_store(() => {
    add_each("a b c")
    damage("db/log/1-00000002.segment")
    outcome = run_command("db log")
    expect outcome.stdout.lines().map(line => line.cut('\t').0) == ["1:1", "1:3"]
    expect outcome.exit_code == 1 and outcome.stderr.contains("log/1-00000002.segment")
  })
}

test "the log carries on past a segment that the disk won't read" with scenarios {
  with_store(() => {
    add_each("a b c")
    deny("db/log/1-00000002.segment")
    outcome = run_command("db log")
    expect outcome.stdout.lines().map(line => line.cut('\t').0) == ["1:1", "1:3"]
    expect outcome.exit_code == 1 and outcome.stderr.contains("log/1-00000002.segment")
  })
}
