// One copy of the manifest is replaced by that of another store, or of a clone of this one.
import server/scenarios { remove_file, run_command, write_file }
import ./driver { add_each, addition, all_files, contents_of, docket, refusal, with_store }
import ./manifest

test "another store's manifest doesn't get this one's files pruned" with scenarios {
  with_store(() => {
    add_each("a b")
    for command in ["init", addition("x"), "cancel x", "restore 1:1"] {
      expect run_command("twin {command}").exit_code == 0
    }

    write_file("db/manifest.spare", contents_of("twin/manifest.spare"))
    expect refusal("prune").starts_with("wrong branch: manifest is at commit 1:2")
  })
}

type Step = add | backup | restore | prune
type Steps = List<Step> where it.size <= 4

fn take_steps(store: Str, prefix: Str, steps: [Step]) {
  for at, step in steps {
    command = match step {
      :add => addition("{prefix}{at}")
      :backup => "backup"
      :restore => "restore start --note {prefix}"
      :prune => "prune --keep-commits 1"
    }

    expect run_command("{store} {command}").exit_code == 0
  }
}

test "a clone's manifest never replaces this store's history" (
  common: Steps,
  ours: Steps,
  theirs: Steps,
  is_spare: Bool,
) with scenarios {
  set_time_limit(120s)
  with_store(250, () => {
    _ = docket("mark start")
    take_steps("db", "common", common)
    for path, contents in all_files() {
      if path.strip_prefix("db/") is some(name) { write_file("twin/{name}", contents) }
    }

    add_each("ours")
    take_steps("db", "ours", ours)
    take_steps("twin", "theirs", theirs)
    _ = docket("prune")
    (listing, status) = (docket("list"), docket("status"))

    // It's either passed over, or stops everything until it's removed.
    name = manifest.copies[if is_spare { 1 } else { 0 }]
    write_file("db/{name}", contents_of("twin/{name}"))
    if run_command("db status").exit_code != 0 {
      expect refusal("prune").starts_with("wrong branch: manifest is at commit")
      remove_file("db/{name}")
    }

    expect docket("prune") == "pruned 0 files\n"
    expect docket("list") == listing and docket("status") == status
    expect docket("verify") == "no problems found\n"
  })
}

test "a copy that's only out of date is passed over" (earlier: Steps, later: Steps, is_spare: Bool)
    with scenarios {
  set_time_limit(120s)
  with_store(250, () => {
    _ = docket("mark start")
    take_steps("db", "earlier", earlier)
    path = "db/{manifest.copies[if is_spare { 1 } else { 0 }]}"
    stale = contents_of(path)
    take_steps("db", "later", later)
    status = docket("status")
    write_file(path, stale)
    expect docket("status") == status
  })
}
