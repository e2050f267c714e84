// An old copy of the manifest is put back.
import server/scenarios { remove_file }
import ./driver { add_each, addition, contents_of, listed, put_back_manifests, refusal }
import ./driver { with_store }

test "an old manifest is refused until a current one is put back" with scenarios {
  with_store(262_144, () => {
    add_each("a")
    stale = contents_of("db/manifest")
    add_each("b c")
    current = contents_of("db/manifest")
    put_back_manifests(stale)
    if each(false, true) { remove_file(each("db/manifest", "db/manifest.spare")) }

    for command in ["list", addition("e"), "verify"] {
      expect refusal(command)
        == "the manifest is out of date: log/1-00000001.segment shows a commit 1:2 that it doesn't "
          + "know. Put a current copy back, or get the calendar out with `rescue`"
    }

    put_back_manifests(current)
    expect listed() == "a b c"
  })
}
