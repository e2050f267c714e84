// One copy of the manifest is replaced by that of another store, or of a clone of this one.
import server/scenarios { run_command, write_file }
import ./driver { add_each, addition, contents_of, refusal, with_store }

test "another store's manifest doesn't get this one's files pruned" with scenarios {
  with_store(() => {
    add_each("a b")
    for command in ["init", addition("x"), "cancel x", "restore 1:1"] {
      expect run_command("twin {command}").exit_code == 0
    }

    write_file("db/manifest.spare", contents_of("twin/manifest.spare"))
    expect refusal("prune").starts_with("wrong branch: manifest is at commit 1:2")
  })
}
