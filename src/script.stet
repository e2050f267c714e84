// The text form of transactions: a line for each change, and then a `commit` line.
import shlex
import ./calendar { Calendar, Change, Hearing, Label, Slot }

pub data Transaction { changes: List<Change>, note: Label? }

pub data BadScript { line_number: Int, problem: Problem }

pub table Problem | message: Str {
  not_utf8        | "the line isn't UTF-8"
  open_quote      | "a quote isn't closed"
  unknown_form    | "expected add ID WHEN ROOM TITLE, move ID WHEN [ROOM], cancel ID or commit [NOTE]"
  bad_slot        | "expected a date and a time, such as 2027-03-01T09:30"
  bad_label       | "a word is blank or has control characters"
  uncommitted     | "the input ended without a commit line, so its last transaction wasn't made"
}

pub BadScript is Shown {
  fn text(self) -> Text { "line {@line_number}: {@problem.message}" }
}

pub type Parser { line_number: Int, pending: List<Change> }

pub fn Parser.new() -> Parser { Parser { line_number: 0, pending: [] } }

// Takes the next line, and returns the transaction that it completes, if any.
pub fn Parser.feed(edit self, line: [u8]) -> Transaction? {
  @line_number += 1
  @read_line(line) catch problem { fail BadScript { line_number: @line_number, problem } }
}

// A pipe whose writer died looks finished, so only a `commit` line can end a transaction.
pub fn Parser.finish(self) {
  if not @pending.is_empty() {
    fail BadScript { line_number: @line_number, problem: :uncommitted }
  }
}

fn Parser.read_line(edit self, line: [u8]) -> Transaction? {
  text = line.utf8() else fail Problem.not_utf8
  if text.is_blank() or text.trim_start().starts_with("#") { return none }
  words = shlex.split(text) else fail Problem.open_quote
  match words {
    ["commit"] => return Transaction { changes: replace(edit @pending, []), note: none }
    ["commit", note] => return Transaction {
      note: label(note),
      changes: replace(edit @pending, []),
    }
    ["add", id, when, room, title] => @pending.push(:add(label(id), Hearing {
      slot: slot(when),
      room: label(room),
      title: label(title),
    }))
    ["move", id, when] => @pending.push(:move(label(id), slot(when), none))
    ["move", id, when, room] => @pending.push(:move(label(id), slot(when), label(room)))
    ["cancel", id] => @pending.push(:cancel(label(id)))
    else => fail Problem.unknown_form
  }

  none
}

fn label(word: Str) -> Label { Label.of(word) else fail Problem.bad_label }

fn slot(word: Str) -> Slot { Slot.read(word) else fail Problem.bad_slot }

// The line that makes this change.
pub fn line_for(change: Change) -> Text {
  match change {
    :add(id, hearing) => add_line(id, hearing)
    :move(id, when, some(room)) => shlex.join(["move", id, "{when}", room])
    :move(id, when, none) => shlex.join(["move", id, "{when}"])
    :cancel(id) => shlex.join(["cancel", id])
  }
}

fn add_line(id: Str, hearing: Hearing) -> Text {
  shlex.join(["add", id, "{hearing.slot}", hearing.room, hearing.title])
}

fn commit_line(note: Str) -> Text { shlex.join(["commit", note]) }

// The transaction that makes these changes.
pub fn making(changes: [Change], note: Str) -> Text {
  var text = ""
  for change in changes { text += "{line_for(change)}\n" }
  text + commit_line(note) + "\n"
}

// The transaction that makes this calendar in a new store.
pub fn recreating(calendar: Calendar, note: Str) -> Text {
  calendar.listing_as(add_line) + commit_line(note) + "\n"
}
