// What's remembered between visits.
import json { Json }
import ../rules/board { Board }
import ../rules/sheet { Mark, Sheet, Strike }
import ../rules/stay { Stay }
import ./crossing { Crossing, Number, Service, Ticket }

// These are in order, from the least progress to the most.
pub table Progress | label: Str {
  fresh            | "not started"
  started          | "started"
  solved           | "solved with help"
  unaided          | "solved unaided"
}

pub data Entry is Json {
  ticket: Ticket,
  bars: List<Stay?> = [],
  marks: List<Mark> = [],
  strikes: List<Strike> = [],
  had_help: Bool = false,
  was_solved: Bool = false,
}

// `has_lost_progress` is true if it was read from damaged text, and some of that was left out.
// `version` tells its text from the first format's, which had no version and no strikes.
pub data Logbook {
  version: Int = 2,
  last: Ticket = Ticket { service: :local, number: 1 },
  entries: List<Entry> = [],
  has_lost_progress: Bool = false,
}

pub Logbook is Json { skip has_lost_progress }

// Saved bars are drawn again one at a time, so any that break the rules are left out.
pub fn Entry.sheet(self) -> Sheet {
  // Bars that came from a board on this train all come back.
  claim every drawn: Board {
    if drawn.train == @ticket.service.train and drawn.bars == @bars { result.board == drawn }
  }

  claim result.marks == @marks and result.strikes == @strikes

  train = @ticket.service.train
  var paper = Sheet(train)
  for passenger, bar in @bars {
    invariant every drawn: Board {
      if drawn.train == train and drawn.bars == @bars {
        every other, redrawn in paper.board.bars {
          if other < passenger { redrawn == drawn.bars[other] } else { redrawn is none }
        }
      }
    }

    if passenger < train.passengers and bar is some(stay) { paper.board.draw(passenger, stay) }
  }

  paper.marks = @marks
  paper.strikes = @strikes
  paper
}

pub fn Entry.progress(self) -> Progress {
  if @was_solved {
    return if @had_help { :solved } else { :unaided }
  }

  is_blank = @marks.is_empty() and @strikes.is_empty() and @bars.all(bar => bar is none)
  if is_blank { :fresh } else { :started }
}

pub fn Logbook.entry(self, ticket: Ticket) -> Entry {
  @entries.first_where(entry => entry.ticket == ticket) else Entry { ticket }
}

spec fn Logbook.differs_only_at(self, changed: Ticket, before: Logbook) -> Bool {
  @last == before.last
    and every ticket: Ticket { ticket == changed or @entry(ticket) == before.entry(ticket) }
}

fn Logbook.put(edit self, take entry: Entry) {
  claim @entry((old entry).ticket) == old entry
  claim @differs_only_at((old entry).ticket, old self)

  @entries.retain(other => other.ticket != entry.ticket)
  @entries.push(entry)
}

pub fn Logbook.record(edit self, played: Crossing, paper: Sheet) {
  spec before = (old self).entry(played.ticket)
  claim @entry(played.ticket) == Entry {
    ticket: played.ticket,
    bars: paper.board.bars,
    marks: paper.marks,
    strikes: paper.strikes,
    had_help: before.had_help,
    was_solved: before.was_solved or paper.board.solves(played.puzzle),
  }

  claim @differs_only_at(played.ticket, old self)

  entry = @entry(played.ticket)
  was_solved = entry.was_solved or paper.board.solves(played.puzzle)
  @put(Entry {
    ..entry,
    bars: paper.board.bars,
    marks: paper.marks,
    strikes: paper.strikes,
    was_solved,
  })
}

// Help is a hint, a nudge or an early film. Once a crossing is solved, it can't take the star away.
pub fn Logbook.record_help(edit self, ticket: Ticket) {
  spec before = (old self).entry(ticket)
  claim @entry(ticket) == Entry { ..before, had_help: before.had_help or not before.was_solved }
  claim @differs_only_at(ticket, old self)

  entry = @entry(ticket)
  if not entry.was_solved { @put(Entry { ..entry, had_help: true }) }
}

// The service's first crossing after this number that hasn't been solved.
pub fn Logbook.next_unsolved(self, service: Service, after: Int) -> Ticket? {
  ticket = Ticket { service, number: try Number.of(after + 1) }
  if @entry(ticket).was_solved { @next_unsolved(service, after + 1) } else { ticket }
}

const tickets_in_a_row = 8

// The crossings to choose from. Another row appears once those before it have all been solved.
pub fn Logbook.departures(self, service: Service) -> List<Ticket> {
  // There's a way back to every grid and every star.
  claim every ticket: Ticket {
    saved = @entry(ticket)
    has_grid = saved.marks.size > 0
      or saved.strikes.size > 0
      or any bar in saved.bars { bar is not none }
    if ticket.service == service and (has_grid or saved.was_solved) { result.has(ticket) }
  }

  first_unsolved = @next_unsolved(service, 0)?.number else 1
  var tickets = List<Ticket>()
  for place in 1..=first_unsolved.ceil_div(tickets_in_a_row) * tickets_in_a_row {
    if Number.of(place) is some(number) { tickets.push(Ticket { service, number }) }
  }

  for at, entry in @entries {
    invariant every seen in @entries[..at] {
      if seen.ticket.service == service and seen.progress() != :fresh { tickets.has(seen.ticket) }
    }

    is_played = entry.ticket.service == service and entry.progress() != :fresh
    if is_played and not tickets.has(entry.ticket) { tickets.push(entry.ticket) }
  }

  tickets.sorted_by(ticket => ticket.number)
}
