import server/scenarios { run_command }
import ./driver { add_each, damage, docket, listed, refusal, with_store }

test "a name stands for its commit until it's unmarked" with scenarios {
  with_store(() => {
    add_each("a b")
    expect docket("mark monday 1:1") == "marked 1:1 as monday\n"
    expect docket("mark tuesday") == "marked 1:2 as tuesday\n"
    expect refusal("mark monday") == "monday already names commit 1:1"
    expect docket("status").ends_with("restore point monday at 1:1\nrestore point tuesday at 1:2\n")

    _ = docket("restore monday")
    expect listed() == "a" and listed("list --at tuesday") == "a b"
    expect docket("unmark tuesday") == "unmarked tuesday\n"
    expect refusal(each("restore tuesday", "unmark tuesday")) == "there's no restore point tuesday"
  })
}

test "a name can't look like a commit, or promise one that can't be restored" with scenarios {
  with_store(() => {
    add_each("a b")
    expect run_command("db mark 1:1").exit_code == 2
    damage("db/log/1-00000001.segment")
    expect refusal("mark monday").starts_with("commit 1:2 can't be restored: damaged")
  })
}
