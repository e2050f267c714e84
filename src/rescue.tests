import server/scenarios { CommandResult, remove_file, run_command, write_file }
import ./driver { add_each, all_files, contents_of, damage, deny, docket, refusal, with_store }

// Runs `rescue`, which mustn't change a file.
fn rescue(commit: Str = "") -> CommandResult {
  before = all_files()
  outcome = run_command("db rescue {commit}")
  expect all_files() == before
  outcome
}

test "it lists the highest commit of each timeline, lowest timeline first" with scenarios {
  with_store(each(1, 100_000), () => {
    add_each("a b")
    for _ in 2..=10 { _ = docket("restore 1:0") }
    for name in ["manifest", "manifest.spare"] { remove_file("db/{name}") }
    expect rescue()
      == CommandResult { stdout: "1:2\n2:1\n3:1\n4:1\n5:1\n6:1\n7:1\n8:1\n9:1\n10:1\n" }
  })
}

test "a segment counts up to its first bad record" with scenarios {
  with_store(100_000, () => {
    add_each("a b c")
    path = "db/log/1-00000001.segment"
    contents = contents_of(path)
    if each(true, false) { damage(path) } else { write_file(path, contents[..contents.size / 2]) }
    warning = "docket: warning: damaged: log/1-00000001.segment fails its checksum at commit 1:2\n"
    expect rescue() == CommandResult { stdout: "1:1\n", stderr: warning }
  })
}

test "each bad file is passed over with a warning" with scenarios {
  with_store(() => {
    add_each("a b")
    _ = docket("backup")
    (backup, segment) = ("backups/1-00000002.backup", "log/1-00000002.segment")
    harm = each(0..4)
    for (name, other) in [
      (backup, "backups/1-00000000.backup"),
      (segment, "log/1-00000001.segment"),
    ] {
      expect rescue().stdout == "1:2\n"
      match harm {
        0 => damage("db/{name}")
        1 => deny("db/{name}")
        2 => write_file("db/{name}", "")
        else => write_file("db/{name}", contents_of("db/{other}"))
      }
    }

    CommandResult { exit_code, stdout, stderr } = rescue()
    expect exit_code == 0 and stdout == "1:1\n"
    expect stderr.lines() is [first, second] and first.contains(backup) and second.contains(segment)
  })
}

test "it refuses a folder with nothing to rescue" with scenarios {
  with_store(() => {
    expect docket("rescue") == "1:0\n"
    remove_file("db/backups/1-00000000.backup")
    expect refusal("rescue") == "there's no sound backup or log record in db"
    expect run_command("elsewhere rescue").exit_code == 1
  })
}
