// first_store/ was written by the first version of the program. Never make it again: if this test
// fails, a change to the frames, checksums or file names has cut people off from their stores.
import server/scenarios { write_file }
import ./driver { docket, listed }
import ./main

const first_store = embed "first_store/"

test "a store from the first version can be read, restored and added to" with scenarios {
  scenarios.run(main.main, autostart: false, () => {
    for (name, contents) in first_store { write_file("db/{name}", contents) }
    expect docket("verify") == "no problems found\n"
    expect docket("list")
      == "2027-03-01T11:00\t2A\tCR-2\tState v. Peña\n2027-03-02T10:00\t1C\tCV-1\tAmes v. Birch\n"
    expect listed("list --at monday") == "CV-1" and listed("list --at 1:2") == "CV-1 CR-2"

    expect docket("cancel CV-1") == "committed 2:5\n"
    _ = docket("restore 1:3")
    expect listed() == "CV-1" and listed("list --at 2:5") == "CR-2"
  })
}
