// The hearing calendar, and the changes that a transaction can make to it.
import bytes { Bytes }
import time

// A hearing's id, room or title. Listings put these between tabs, one hearing to a line.
pub type Label = Text where is_label(it), "can't be blank or have control characters"

pub fn is_label(text: Str) -> Bool {
  not text.is_blank() and not text.chars.any(char => char.is_unsafe_to_print() or char < ' ')
}

// When a hearing starts, by the courthouse clock.
pub data Slot { date: time.Date, hour: time.Hour, minute: time.MinuteOrSecond }

pub Slot is Bytes

pub Slot is Shown, FromText {
  misfit = "has to be a date and a time, such as 2027-03-01T09:30"

  fn text(self) -> Text { "{@date}T{@hour.zero_pad(2)}:{@minute.zero_pad(2)}" }

  fn read(text: Str) -> Slot? {
    (day, some(clock)) = text.cut('T') else return none
    if clock.size != "09:30".size { return none }
    start = try time.TimeOfDay.parse(clock)
    Slot { date: try time.Date.parse(day), hour: start.hour, minute: start.minute }
  }
}

pub data Hearing { slot: Slot, room: Label, title: Label }

pub type Change =
  | add(id: Label, hearing: Hearing)
  | move(id: Label, slot: Slot, room: Label?)
  | cancel(id: Label)

pub Change is Bytes

pub fn Change.id(self) -> Str {
  match self {
    :add(id, _) | :move(id, _, _) | :cancel(id) => id
  }
}

// Why a change doesn't fit the calendar.
pub type Conflict = already_listed(id: Text) | not_listed(id: Text)

pub Conflict is Shown {
  fn text(self) -> Text {
    match self {
      :already_listed(id) => "hearing {id} is already on the calendar"
      :not_listed(id) => "hearing {id} isn't on the calendar"
    }
  }
}

pub data Calendar { hearings: Map<Text, Hearing> = Map() }

pub Calendar is Bytes

pub fn Calendar.apply(edit self, change: Change) {
  claim fails == ((change is :add(_, _)) == (old @hearings).has(change.id()))
  claim if fails { identical(self, old self) }
  claim if succeeds {
    match change {
      :add(id, hearing) => @hearings.get(id) == hearing
      :move(id, slot, room) => (old @hearings).get(id) is some(was)
        and @hearings.get(id) == Hearing { slot, room: room else was.room, title: was.title }
      :cancel(id) => not @hearings.has(id)
    }
  }

  // No change disturbs anybody else's hearing.
  claim every other: Text {
    other == change.id() or @hearings.get(other) == (old @hearings).get(other)
  }

  match change {
    :add(id, hearing) => {
      if @hearings.has(id) { fail Conflict.already_listed(id) }
      @hearings[id] = hearing
    }
    :move(id, slot, room) => {
      edit hearing = @hearings.get(id) else fail Conflict.not_listed(id)
      hearing.slot = slot
      if room is some(new_room) { hearing.room = new_room }
    }
    :cancel(id) => if @hearings.swap_remove(id) is none { fail Conflict.not_listed(id) }
  }
}

// What these changes, made one after another, leave listed under this id.
pub spec fn Calendar.hearing_after(self, changes: [Change], id: Text) -> Hearing? {
  last = changes.last() else return @hearings.get(id)
  before = @hearing_after(changes[..changes.size - 1], id)
  if last.id() != id { return before }
  match last {
    :add(_, hearing) => hearing
    :move(_, slot, room) => before.map(was => Hearing { ..was, slot, room: room else was.room })
    :cancel(_) => none
  }
}

// Whether `later` is this calendar with all of these changes made, in order, and no others.
pub spec fn Calendar.becomes(self, changes: [Change], later: Calendar) -> Bool {
  every id: Text { later.hearings.get(id) == @hearing_after(changes, id) }
}

// Whether, in its turn, each add finds its id free, and each move or cancel finds its hearing.
pub spec fn Calendar.accepts(self, changes: [Change]) -> Bool {
  every at, change in changes {
    (change is :add(_, _)) == (@hearing_after(changes[..at], change.id()) is none)
  }
}

// Applies a transaction. It consumes the calendar, so that a failure can't leave a half-changed
// one.
pub fn Calendar.after(take self, changes: [Change]) -> Calendar {
  claim succeeds == (old self).accepts(changes)
  claim if succeeds { (old self).becomes(changes, result) }

  for at, change in changes {
    invariant (old self).becomes(changes[..at], self)
    invariant (old self).accepts(changes[..at])

    @apply(change)
  }

  self
}

// Making some changes and then more is the same as making them all.
pub proof fn changes_add_up(start: Calendar, first: [Change], middle: Calendar, more: [Change]) {
  require start.becomes(first, middle)
  claim every id: Text {
    middle.hearing_after(more, id) == start.hearing_after(first + more, id)
  }

  decreases more.size

  if more.size > 0 { changes_add_up(start, first, middle, more[..more.size - 1]) }
}

// Finishes a run of changes, of which this calendar may have had any number already.
pub fn Calendar.caught_up(take self, changes: [Change]) -> Calendar {
  claim every start: Calendar, made: Size {
    if made <= changes.size and start.becomes(changes[..made], old self) {
      start.becomes(changes, result)
    }
  }

  for at, change in changes {
    invariant (old self).becomes(changes[..at], self)

    match change {
      :add(id, hearing) => @hearings[id] = hearing
      else => @apply(change) catch _ {}  // The hearing has been cancelled already.
    }
  }

  prove every start: Calendar, made: Size, id: Text {
    if made <= changes.size and start.becomes(changes[..made], old self) {
      (old self).hearing_after(changes, id) == start.hearing_after(changes, id)
    }
  } by {
    repeats_do_nothing(start, old self, changes, made, id)
  }

  self
}

proof fn repeats_do_nothing(
  start: Calendar,
  middle: Calendar,
  changes: [Change],
  made: Int,
  id: Text,
) {
  require 0 <= made <= changes.size
  claim if middle.hearings.get(id) == start.hearing_after(changes[..made], id) {
    middle.hearing_after(changes, id) == start.hearing_after(changes, id)
  }

  decreases changes.size

  if made < changes.size {
    repeats_do_nothing(start, middle, changes[..changes.size - 1], made, id)
  } else {
    changes_set_or_spare(start, middle, changes, id)
  }
}

// Changes either set a part of a hearing, whatever it was before, or leave it alone.
proof fn changes_set_or_spare(one: Calendar, other: Calendar, changes: [Change], id: Text) {
  claim one.hearing_after(changes, id) == other.hearing_after(changes, id)
    or (one.hearings.has(id) == (one.hearing_after(changes, id) is not none)
      and other.hearings.has(id) == (other.hearing_after(changes, id) is not none)
      and if one.hearing_after(changes, id) is some(set)
          and other.hearings.get(id) is some(was)
          and other.hearing_after(changes, id) is some(now) {
            now.title == was.title
              and (now.slot == was.slot or now.slot == set.slot)
              and (now.room == was.room or now.room == set.room)
          })

  decreases changes.size

  if changes.size > 0 {
    changes_set_or_spare(one, other, changes[..changes.size - 1], id)
  }
}

// One line for each hearing, in order of time, room and id.
pub fn Calendar.listing(self) -> Text {
  var rows = @hearings.map((id, hearing) => row(id, hearing))
  rows.sort()
  rows.join("")
}

fn row(id: Str, hearing: Hearing) -> Text {
  "{hearing.slot}\t{hearing.room}\t{id}\t{hearing.title}\n"
}

// A line of the caller's for each hearing, in the listing's order.
pub fn Calendar.listing_as(self, line: fn(Str, Hearing) -> Text) -> Text {
  var lines = @hearings.map((id, hearing) => (row(id, hearing), line(id, hearing)))
  lines.sort()

  var text = ""
  for (_, next) in lines { text += "{next}\n" }
  text
}
