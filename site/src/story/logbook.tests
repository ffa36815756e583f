import ../rules/samples { board_with, lower, small_journey, upper }
import ./sample_crossing { small_crossing }

const first = Ticket { service: :local, number: 1 }

fn Logbook.play(edit self, stays: [Stay]) {
  @record(small_crossing(), Sheet { board: board_with(stays), marks: [] })
}

test "saved bars that break the rules are dropped" {
  bars: List<Stay?> = [lower(0, 0, 2), lower(0, 1, 3), lower(2, 0, 1), none, upper(0, 0, 1)]
  expect Entry { ticket: first, bars }.sheet().board == board_with([lower(0, 0, 2)])
}

test "a star is kept through later hints and a cleared grid" {
  var book = Logbook {}
  book.play(small_journey()[..3])
  expect book.entry(first).progress() == :started
  book.play(small_journey())
  book.play([])
  book.record_help(first)
  expect book.entry(first).progress() == :unaided
  expect book.next_unsolved(:local, 0)?.number == 2
  expect book.next_unsolved(:mail, 0)?.number == 1
  expect book.next_unsolved(:local, 9999) is none
}

test "departures are the rows reached so far, and then any others that were played, in order" {
  solved = [77, 1, 2, 3, 4, 5, 6, 7, 8, 10, 20].map(number => Entry {
    ticket: Ticket { service: :local, number },
    was_solved: true,
  })

  book = Logbook { entries: solved + [Entry { ticket: Ticket { service: :local, number: 30 } }] }
  expect book.departures(:local).map(ticket => ticket.number)
    == [1, 2, 3, 4, 5, 6, 7, 8, 9, 10, 11, 12, 13, 14, 15, 16, 20, 77]
  expect book.departures(:mail).map(ticket => ticket.number) == [1, 2, 3, 4, 5, 6, 7, 8]
}

test "help before the solve costs the star" {
  var book = Logbook {}
  book.record_help(first)
  book.play(small_journey())
  expect book.entry(first).progress() == :solved
}

test "notes alone start a crossing, and come back from the logbook" {
  var book = Logbook {}, paper = Sheet(first.service.train)
  paper.strike_out(2, [:leaving(3)])
  book.record(small_crossing(), paper)
  expect book.entry(first).progress() == :started and book.entry(first).sheet() == paper
}
