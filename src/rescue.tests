import server/scenarios { CommandResult, remove_file, run_command, write_file }
import ./driver { add_each, addition, all_files, contents_of, damage, deny, docket, latest_commit }
import ./driver { refusal, with_store }

// Runs `rescue`, which mustn't change a file.
fn rescue(commit: Str = "") -> CommandResult {
  before = all_files()
  outcome = run_command("db rescue {commit}")
  expect all_files() == before
  outcome
}

test "rescue lists the highest commit of each timeline, lowest timeline first" with scenarios {
  with_store(each(1, 100_000), () => {
    add_each("a b")
    for _ in 2..=10 { _ = docket("restore 1:0") }
    for name in ["manifest", "manifest.spare"] { remove_file("db/{name}") }
    expect rescue()
      == CommandResult { stdout: "1:2\n2:1\n3:1\n4:1\n5:1\n6:1\n7:1\n8:1\n9:1\n10:1\n" }
  })
}

test "a segment counts up to its first bad record" with scenarios {
  with_store(100_000, () => {
    add_each("a b c")
    path = "db/log/1-00000001.segment"
    contents = contents_of(path)
    if each(true, false) { damage(path) } else { write_file(path, contents[..contents.size / 2]) }
    warning = "docket: warning: damaged: log/1-00000001.segment fails its checksum at commit 1:2\n"
    expect rescue() == CommandResult { stdout: "1:1\n", stderr: warning }
  })
}

test "each bad file is passed over with a warning" with scenarios {
  with_store(() => {
    add_each("a b")
    _ = docket("backup")
    (backup, segment) = ("backups/1-00000002.backup", "log/1-00000002.segment")
    harm = each(0..4)
    for (name, other) in [
      (backup, "backups/1-00000000.backup"),
      (segment, "log/1-00000001.segment"),
    ] {
      expect rescue().stdout == "1:2\n"
      match harm {
        0 => damage("db/{name}")
        1 => deny("db/{name}")
        2 => write_file("db/{name}", "")
        else => write_file("db/{name}", contents_of("db/{other}"))
      }
    }

    CommandResult { exit_code, stdout, stderr } = rescue()
    expect exit_code == 0 and stdout == "1:1\n"
    expect stderr.lines() is [first, second] and first.contains(backup) and second.contains(segment)
  })
}

test "rescue refuses a folder with no sound backup or record" with scenarios {
  with_store(() => {
    expect docket("rescue") == "1:0\n"
    remove_file("db/backups/1-00000000.backup")
    expect refusal("rescue") == "there's no sound backup or log record in db"
    expect run_command("elsewhere rescue").exit_code == 1
  })
}

test "rescue prints any commit as a script, once both manifests are lost" with scenarios {
  with_store(262_144, () => {
    ames = "add CV-101 2027-03-01T09:30 4B 'Ames v. Birch'\n"
    neil = "add CR-207 2027-03-01T11:00 2A \"State v. O'Neil\"\n"
    expect docket("apply", "{ames}{neil}commit\ncancel CR-207\ncommit 'bulk import'\n")
      == "committed 1:1\ncommitted 1:2\n"
    expect docket("restore 1:1") == "restored 1:1 as commit 2:2, leaving timeline 1 at 1:2\n"
    expect docket("move CV-101 2027-03-02T10:00") == "committed 2:3\n"
    for name in ["manifest", "manifest.spare"] { write_file("db/{name}", "scribble\n") }

    expect docket("rescue") == "1:2\n2:3\n"
    expect docket("rescue 2:3").lines() == [
      `add CR-207 2027-03-01T11:00 2A 'State v. O'\''Neil'`,
      "add CV-101 2027-03-02T10:00 4B 'Ames v. Birch'",
      "commit 'rescued 2:3'",
    ]
    expect docket("rescue 1:2") == "{ames}commit 'rescued 1:2'\n"
    expect docket("rescue 1:0") == "commit 'rescued 1:0'\n"
    expect refusal("rescue 2:1")
      == "commit 2:1 can't be rescued: gap: no sound backup or log record holds it"
    expect rescue("monday").exit_code == 2

    write_file("db/log/1-00000001.segment", "scribble scribble scribble scribble\n")
    expect refusal("rescue 2:3").lines() == [
      "warning: damaged: log/1-00000001.segment fails its checksum at commit 1:1",
      "docket: commit 2:3 can't be rescued: gap: no sound backup or log record holds its ancestor 1:1",
    ]
  })
}

fn script_for(commit: Str, ids: Str) -> Text {
  ids.words().map(id => "{addition(id)}\n").join("") + "commit 'rescued {commit}'\n"
}

test "a backup spans a hole in the log, and the log stands in for a bad backup" with scenarios {
  with_store(() => {
    add_each("a b")
    _ = docket("backup")
    add_each("c")
    name = each("log/1-00000002.segment", "backups/1-00000002.backup")
    damage("db/{name}")
    outcome = rescue("1:3")
    expect outcome.exit_code == 0 and outcome.stdout == script_for("1:3", "a b c")
    expect outcome.stderr.contains("damaged: {name}")
  })
}

test "a name that a killed commit had too is refused, but not the commits after it" with scenarios {
  with_store(100_000, () => {
    add_each("a")
    driver.without_saving_manifest(() => add_each("killed"))
    expect docket("rescue 1:2") == script_for("1:2", "a killed")

    _ = docket("backup")
    add_each("b c")
    expect refusal("rescue 1:2").ends_with(
      "different commits bear that name, in log/1-00000001.segment and log/1-00000002.segment"
    )
    remove_file("db/backups/1-00000001.backup")
    expect docket("rescue 1:3") == script_for("1:3", "a b c")
  })
}

// The store has a, b, a backup and c, apart from this one file, which is from another store.
fn with_stray(name: Str, scene: fn()) {
  with_store(() => {
    add_each("a b")
    _ = docket("backup")
    add_each("c")
    for command in ["init", addition("x"), addition("y"), "backup", addition("z")] {
      expect run_command("twin {command}").exit_code == 0
    }

    write_file("db/{name}", contents_of("twin/{name}"))
    scene()
  })
}

test "another store's backup isn't built on, or offered in place of this one's" with scenarios {
  with_stray("backups/1-00000002.backup", () => {
    expect docket("rescue 1:3") == script_for("1:3", "a b c")
    expect refusal("rescue 1:2").contains("different commits bear that name")

    remove_file("db/log/1-00000002.segment")
    expect refusal("rescue 1:3").ends_with("holds its ancestor 1:2")
    expect refusal("rescue 1:2").contains("log/1-00000003.segment follows another 1:2")
  })
}

test "another store's record isn't replayed, and hides no earlier commit" with scenarios {
  with_stray("log/1-00000003.segment", () => {
    expect refusal("rescue 1:3").ends_with("holds its ancestor 1:2")
    outcome = rescue("1:2")
    expect outcome.exit_code == 0 and outcome.stdout == script_for("1:2", "a b")
    expect outcome.stderr.contains("log/1-00000003.segment follows another 1:2")
  })
}

fn two_histories(timeline: Int, tips: Str) -> Text {
  "docket: warning: the files show more than one history for timeline {timeline}, with the highest "
    + "commits {tips}. Check each, since a killed command can leave one that was never acknowledged\n"
}

test "a killed restore doesn't hide the timeline that took its number" with scenarios {
  with_store(262_144, () => {
    add_each("a bad x y")
    driver.without_saving_manifest(() => { _ = docket("restore 1:3") })
    expect docket("restore 1:1").starts_with("restored 1:1 as commit 2:2")
    add_each("b")
    _ = docket("backup")
    for name in ["manifest", "manifest.spare"] { remove_file("db/{name}") }

    expect rescue()
      == CommandResult { stdout: "1:4\n2:3\n2:4\n", stderr: two_histories(2, "2:3 and 2:4") }
    expect docket("rescue 2:3") == script_for("2:3", "a b")
  })
}

test "both histories are listed, whichever is higher and whatever gaps they have" with scenarios {
  with_store(() => {
    add_each("a b c")
    (killed, real, tips) = each(("1:3", "1:0", "2:2 and 2:4"), ("1:0", "1:2", "2:1 and 2:4"))
    driver.without_saving_manifest(() => { _ = docket("restore {killed}") })
    _ = docket("restore {real}")
    add_each("d")
    _ = docket("backup")
    if each(false, true) {
      remove_file(
        if real == "1:0" { "db/log/2-00000001.segment" } else { "db/log/2-00000004.segment" }
      )
    }

    listed = "1:3\n{tips.replace(" and ", "\n")}\n"
    expect rescue() == CommandResult { stdout: listed, stderr: two_histories(2, tips) }
  })
}

test "two histories that end at one name are listed once, with the warning" with scenarios {
  with_store(100_000, () => {
    add_each("a")
    driver.without_saving_manifest(() => add_each("killed"))
    _ = docket("backup")
    add_each("b")
    expect rescue() == CommandResult { stdout: "1:2\n", stderr: two_histories(1, "1:2") }
  })
}

test "a gap in the log isn't taken for a second history" with scenarios {
  with_store(() => {
    _ = docket("restore 1:0")
    add_each("a")
    _ = docket("mark monday")
    add_each("b c")
    _ = docket("backup")
    add_each(each("", "d"))
    _ = docket("prune --keep-commits 1")
    expect docket("rescue") == "1:0\n{latest_commit()}\n"
  })
}
