// Reads a saved logbook an entry at a time, so that damage to one entry can't spoil another.
import json { Json }
import ../rules/sheet { Mark, Strike }
import ../rules/stay { Stay }
import ./crossing { Ticket }
import ./logbook { Entry, Logbook }

pub fn read_logbook(text: Str) -> Logbook {
  found = as_written(text) else salvaged(text)
  entries = one_for_each_crossing(found.entries.map(without_strays))
  Logbook {
    ..found,
    entries,
    has_lost_progress: found.has_lost_progress or entries != found.entries,
  }
}

// Returns none unless the text is just what the page would write.
fn as_written(text: Str) -> Logbook? {
  book = try json.try_decode<Logbook>(text)
  if json.encode(book) == text { book } else { none }
}

fn salvaged(text: Str) -> Logbook {
  var book = Logbook { entries: objects(text).filter_map(object => json.try_decode<Entry>(object)) }
  if last_opened(text) is some(ticket) { book.last = ticket }
  book.has_lost_progress = listed_count(text) != book.entries.size
  book
}

// Every stretch of the text from a brace to its match. A sound entry is one of them, even if what's
// round it isn't JSON.
fn objects(text: Str) -> List<Str> {
  var starts = List<Size>(), found = List<Str>()
  for at, byte in text.bytes {
    if byte == '{' { starts.push(at) }
    if byte == '}' and starts.pop() is some(start) { found.push(text[start..at + 1]) }
  }

  found
}

fn last_opened(text: Str) -> Ticket? {
  rest = try text.cut_text(`"last"`).1
  value = try rest.cut(':').1
  json.try_decode<Ticket>(value.cut('}').0 + "}")
}

// The page writes every field. These have no defaults, so that one that has gone missing is
// noticed. Only a logbook with no version may lack `strikes`.
data WholeEntry is Json {
  ticket: Ticket,
  bars: List<Stay?>,
  marks: List<Mark>,
  strikes: List<Strike>?,
  had_help: Bool,
  was_solved: Bool,
}

data WholeList is Json { entries: List<WholeEntry> }

// How many entries the text lists, or none if any part of that list is damaged.
fn listed_count(text: Str) -> Size? {
  rest = try text.cut_text(`"entries"`).1
  list = try json.try_decode<WholeList>(`{"entries"` + rest)
  lacks_strikes = list.entries.any(entry => entry.strikes is none)
  if lacks_strikes and text.contains(`"version"`) { none } else { list.entries.size }
}

// Drops the bars, marks and strikes that the page can't show, so their loss is reported only once.
fn without_strays(entry: Entry) -> Entry {
  board = entry.sheet().board
  marks = entry.marks.filter(mark => {
    mark.passenger < board.train.passengers and board.train.fits(mark.cell.stay())
  })

  strikes = entry.strikes.filter(strike => {
    offered = strike.choice.topic().choices(board.train)
    strike.passenger < board.train.passengers and offered.has(strike.choice)
  })

  // The page writes a place for every passenger, or none if it has only recorded help.
  Entry {
    ..entry,
    bars: if entry.bars.is_empty() { entry.bars } else { board.bars },
    marks,
    strikes,
  }
}

// A damaged ticket may name a crossing that has an entry already. Nothing says which of the two is
// its own, so the one that got further stays.
fn one_for_each_crossing(entries: [Entry]) -> List<Entry> {
  // An entry gives way only to one for the same crossing, and a star only to a star.
  claim every entry in entries {
    any kept in result {
      kept.ticket == entry.ticket and Int(kept.progress()) >= Int(entry.progress())
    }
  }

  claim every kept in result { entries.has(kept) }

  var best = Map<Ticket, Entry>()
  for at, entry in entries {
    invariant every ticket, kept in best { kept.ticket == ticket }

    // Each entry so far has been kept, or has given way to one that got as far.
    invariant every seen in entries[..at] {
      best.get(seen.ticket) is some(kept) and Int(kept.progress()) >= Int(seen.progress())
    }

    is_outdone =
      best.get(entry.ticket) is some(rival) and Int(rival.progress()) >= Int(entry.progress())
    if not is_outdone { best[entry.ticket] = entry }
  }

  best.values()
}
