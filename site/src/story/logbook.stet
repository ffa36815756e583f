// What's remembered between visits.
import json { Json }
import ../rules/sheet { Mark, Sheet }
import ../rules/stay { Stay }
import ./crossing { Crossing, Number, Service, Ticket }

pub table Progress | label: Str {
  fresh            | "not started"
  started          | "started"
  solved           | "solved with help"
  unaided          | "solved unaided"
}

pub data Entry {
  ticket: Ticket,
  bars: List<Stay?> = [],
  marks: List<Mark> = [],
  had_help: Bool = false,
  was_solved: Bool = false,
}

pub data Logbook { last: Ticket = Ticket { service: :local, number: 1 }, entries: List<Entry> = [] }
pub Logbook is Json

// Saved bars are drawn again one at a time, so any that break the rules are left out.
pub fn Entry.sheet(self) -> Sheet {
  train = @ticket.service.train
  var paper = Sheet(train)
  for passenger, bar in @bars {
    if passenger < train.passengers and bar is some(stay) { paper.board.draw(passenger, stay) }
  }

  paper.marks = @marks
  paper
}

pub fn Entry.progress(self) -> Progress {
  if @was_solved {
    return if @had_help { :solved } else { :unaided }
  }

  if @marks.is_empty() and @bars.all(bar => bar is none) { :fresh } else { :started }
}

pub fn Logbook.entry(self, ticket: Ticket) -> Entry {
  @entries.first_where(entry => entry.ticket == ticket) else Entry { ticket }
}

fn Logbook.put(edit self, take entry: Entry) {
  @entries.retain(other => other.ticket != entry.ticket)
  @entries.push(entry)
}

pub fn Logbook.record(edit self, played: Crossing, paper: Sheet) {
  entry = @entry(played.ticket)
  was_solved = entry.was_solved or paper.board.solves(played.puzzle)
  @put(Entry { ..entry, bars: paper.board.bars, marks: paper.marks, was_solved })
}

// Help that comes after a crossing has been solved doesn't take its star away.
pub fn Logbook.note_help(edit self, ticket: Ticket) {
  entry = @entry(ticket)
  if not entry.was_solved { @put(Entry { ..entry, had_help: true }) }
}

// The service's first crossing after this number that hasn't been solved.
pub fn Logbook.next_unsolved(self, service: Service, after: Int) -> Ticket? {
  ticket = Ticket { service, number: try Number.of(after + 1) }
  if @entry(ticket).was_solved { @next_unsolved(service, after + 1) } else { ticket }
}
