fn slot_at(text: Str) -> Slot { Slot.read(text) else panic("not a slot") }

fn addition(id: Label, when: Str) -> Change {
  :add(id, Hearing { slot: slot_at(when), room: "4B", title: "State v. Doe" })
}

test "a transaction's changes apply in order, and the listing is in order of time" {
  calendar = Calendar {}.after([
    addition("a", "2027-03-01T09:30"),
    addition("b", "2027-03-02T09:30"),
    addition("c", "2027-03-03T09:30"),
    :move("a", slot_at("2027-03-04T14:00"), "2A"),
    :move("b", slot_at("2027-03-02T10:00"), none),
    :cancel("c"),
  ])
  expect calendar.listing()
    == "2027-03-02T10:00\t4B\tb\tState v. Doe\n2027-03-04T14:00\t2A\ta\tState v. Doe\n"
}

test "a change that doesn't fit fails the transaction" {
  first = addition("a", "2027-03-01T09:30")
  expect Calendar {}.after([first, first]) fails :already_listed("a")
  expect Calendar {}.after([first, :cancel("a"), :cancel("a")]) fails :not_listed("a")
  expect Calendar {}.after([:move("a", slot_at("2027-03-01T09:30"), none)]) fails :not_listed("a")
}

test "a slot reads back from its text" (slot: Slot) { expect Slot.read("{slot}") == slot }

test "a slot is a real date and a time to the minute" {
  text = each("", "2027-03-01", "2027-02-29T09:30", "2027-03-01T24:00", "2027-03-01T09:30:15")
  expect Slot.read(text) is none
}

test "a label can't break a listing's lines or columns" {
  expect not is_label(each("", " ", "a\tb", "a\nb", "\u{1b}[2J"))
  expect is_label("Peña v. O'Neil")
}

test "a calendar catches up from any point in a run of changes" {
  start = Calendar {}.after([addition("a", "2027-03-01T09:30"), addition("b", "2027-03-01T09:30")])
  changes: List<Change> = [
    :move("a", slot_at("2027-03-02T10:00"), none),
    :move("a", slot_at("2027-03-03T10:00"), "2A"),
    :move("b", slot_at("2027-03-04T10:00"), "2A"),
    :cancel("b"),
    addition("c", "2027-03-05T10:00"),
    addition("b", "2027-03-06T10:00"),
  ]
  partway = start.after(changes[..each(0..=changes.size)])
  expect partway.caught_up(changes) == start.after(changes)
}
