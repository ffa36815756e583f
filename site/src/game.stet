// The crossing that's open, and what the player has written on it.
import storage
import extra/undo
import widgets/toasts
import ./address
import ./rules/sheet { Sheet }
import ./story/crossing { Crossing, Ticket }
import ./story/logbook { Logbook }
import ./story/recovery

live store =
  storage.slot("logbook", Logbook {}, from_text: read_saved, on.outside_change: take_in_change())

pub live book = @store.value
pub var ticket: Ticket = address.current_ticket() else @book.last
pub var history = undo.History<Sheet>.new()

// The sheet that the history leads up to.
var last_saved: Sheet? = none

pub live current = Crossing(@ticket)
pub live written = @book.entry(@ticket).sheet()
pub live is_solved = @written.board.solves(@current.puzzle)

fn read_saved(text: Str) -> Logbook? { recovery.read_logbook(text) }

task check_logbook { report_any_loss() }

action report_any_loss() {
  skip if running

  if not @book.has_lost_progress { return }
  sentence = "Some of your saved progress couldn’t be read."
  _ = await toasts.show_with_button(sentence, "OK", kind: :warning, duration: 0s)
}

fn take_in_change() {
  report_any_loss()
  drop_stale_history()
}

// Undo mustn't wipe out what another tab has written on this sheet.
fn drop_stale_history() {
  if @last_saved != @written { @history.clear() }
}

pub fn open(chosen: Ticket) {
  if chosen != @ticket { @history.clear() }
  @ticket = chosen
  @store.change(saved => saved.last = chosen)
}

fn save(paper: Sheet) {
  played = @current
  @last_saved = paper
  @store.change(saved => saved.record(played, paper))
}

pub fn write(paper: Sheet) {
  if paper == @written { return }
  @history.record(@written)
  save(paper)
}

// Makes a change to the sheet, as one Undo.
pub fn amend(change: fn(edit Sheet)) { write(amended(change)) }

pub fn would_change(change: fn(edit Sheet)) -> Bool { amended(change) != @written }

fn amended(change: fn(edit Sheet)) -> Sheet {
  var paper = copy @written
  change(edit paper)
  paper
}

pub fn record_help() {
  helped = @ticket
  @store.change(saved => saved.record_help(helped))
}

pub fn step_back() {
  var paper = copy @written
  if @history.undo(edit paper) { save(paper) }
}

pub fn step_forward() {
  var paper = copy @written
  if @history.redo(edit paper) { save(paper) }
}
