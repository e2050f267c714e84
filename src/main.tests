// Everyday use of the command. The other scenario tests are in the .tests files of their features.
import server/scenarios { remove_file, run_command, start_command, wait_for, write_file }
import ./driver { add_each, all_files, damage, deny, docket, listed, refusal, with_store }

test "hearings are added, moved and cancelled" with scenarios {
  with_store(() => {
    expect docket("add CV-1 2027-03-01T09:30 4B 'Ames v. Birch'") == "committed 1:1\n"
    expect docket("add CR-2 2027-03-01T11:00 2A 'State v. Doe'") == "committed 1:2\n"
    expect docket("add CR-3 2027-03-01T12:00 2A 'State v. Roe'") == "committed 1:3\n"
    expect docket("move CV-1 2027-03-02T10:00 1C --note 'judge is ill'") == "committed 1:4\n"
    expect docket("cancel CR-3") == "committed 1:5\n"
    expect docket("list")
      == "2027-03-01T11:00\t2A\tCR-2\tState v. Doe\n2027-03-02T10:00\t1C\tCV-1\tAmes v. Birch\n"
  })
}

test "mistakes are refused" with scenarios {
  with_store(() => {
    add_each("a")
    expect refusal("add a 2027-03-01T09:30 4B Doe") == "hearing a is already on the calendar"
    expect refusal("cancel b") == "hearing b isn't on the calendar"
    expect refusal("init") == "db isn't empty, so no store was made there"
    expect run_command("db move a 2027-02-30T09:30").exit_code == 2
    expect run_command("elsewhere list").stderr == "docket: there's no store in elsewhere\n"
  })
}

test "the calendar outlives its log, and commits go on in a new segment" with scenarios {
  with_store(1000, () => {
    add_each("a b")
    path = "db/log/1-00000001.segment"
    if each(true, false) { damage(path) } else { remove_file(path) }
    outcome = run_command("db cancel a")
    expect outcome.stdout == "committed 1:3\n" and outcome.stderr.contains("Take a backup")
    add_each("c")
    expect listed() == "b c"
  })
}

test "commits go on when the disk won't read the latest segment" with scenarios {
  with_store(1000, () => {
    add_each("a b")
    deny("db/log/1-00000001.segment")
    outcome = run_command("db cancel a")
    expect outcome.stdout == "committed 1:3\n" and outcome.stderr.contains("Take a backup")
    expect listed() == "b"
  })
}

test "a commit warns of a lost latest segment even if that was full" with scenarios {
  with_store(() => {
    add_each("a")
    remove_file("db/log/1-00000001.segment")
    outcome = run_command("db cancel a")
    expect outcome.stdout == "committed 1:2\n" and outcome.stderr.contains("Take a backup")
  })
}

test "a commit whose acknowledgement is lost isn't reported as refused" with scenarios {
  with_store(() => {
    process = start_command("db add a 2027-03-01T09:30 4B Doe")
    process.close_output()
    expect process.wait_for_exit(1m) == 4
    expect listed() == "a"
  })
}

test "a script that's still running sees a restore, even to the same commit number" with scenarios {
  with_store(() => {
    add_each("a")
    script = start_command("db apply")
    script.type_text("cancel a\ncommit\n")
    wait_for(1m, () => script.stdout() == "committed 1:2\n")
    expect docket("restore 1:1").starts_with("restored 1:1 as commit 2:2")

    script.type_text("move a 2027-04-01T10:00\ncommit\n")
    script.close_input()
    expect script.wait_for_exit(1m) == 0 and script.stdout() == "committed 1:2\ncommitted 2:3\n"
  })
}

test "a folder that isn't a store is left alone" with scenarios {
  with_store(() => {
    write_file("papers/brief.txt", "x")
    before = all_files()
    command =
      each("backup", "restore 1:0", "mark monday", "prune", "verify", "cancel a", "undo 1:1")
    expect run_command("papers {command}").stderr == "docket: there's no store in papers\n"
    expect all_files() == before
  })
}
