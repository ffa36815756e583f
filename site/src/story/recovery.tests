import random
import ../rules/choice { parts_of }
import ../rules/gesture { Cell }
import ../rules/samples { random_journey }
import ./crossing { Service }

// It has a crossing on each train, with some bars, a mark and a strike in each list.
fn sample_book(seed: Int) -> Logbook {
  var rng = random.new(seed), entries = List<Entry>()
  for service in Service.all {
    stays = random_journey(service.train, edit rng)
    entries.push(Entry {
      ticket: Ticket { service, number: rng.between(1, 9999) },
      bars: stays.map(stay => if stay.from == 1 { none } else { some(stay) }),
      marks: [
        Mark {
          passenger: stays.size - 1,
          cell: Cell { bunk: stays[0].bunk, leg: stays[0].to - 1 },
        },
      ],
      strikes: parts_of(stays[0]).map(choice => Strike { passenger: stays.size - 1, choice }),
      had_help: rng.below(2) == 0,
      was_solved: rng.below(2) == 0,
    })
  }

  Logbook { last: entries[2].ticket, entries }
}

test "a sound logbook reads back whole, however it's laid out" (seed: u16) {
  helped = Entry { ticket: Ticket { service: :mail, number: 1 }, had_help: true }
  for book in [sample_book(seed), Logbook {}, Logbook { entries: [helped] }] {
    expect read_logbook(json.encode(book)) == book
    expect read_logbook(json.pretty(json.encode(book))) == book
  }
}

test "a logbook from before there were notes reads back whole" (seed: u16) {
  var book = sample_book(seed)
  for edit entry in book.entries { entry.strikes = [] }
  text = json.encode(book).replace(`"version":2,`, "").replace(`"strikes":[],`, "")
  expect text.starts_with(`{"last"`) and not text.contains("strikes")
  expect read_logbook(text) == book
}

test "strikes that have gone missing count as a loss, even in the only entry" {
  entry = sample_book(5).entries[0]
  text = json.encode(Logbook { entries: [entry] })
  field = text[text.cut_text(`"strikes"`).0.size..text.cut_text(`"had_help"`).0.size]
  damaged = each("", `"strikes":null,`, field.replace("strikes", "strokes"))
  expect read_logbook(text.replace(field, damaged))
    == Logbook { entries: [Entry { ..entry, strikes: [] }], has_lost_progress: true }
}

test "an entry loses just the strikes that its notes can't hold" {
  entry = sample_book(5).entries[0]
  stray = each(
    Strike { passenger: 4, choice: :boarding(0) },
    Strike { passenger: 0, choice: :boarding(4) },
    Strike { passenger: 0, choice: :leaving(0) },
    Strike { passenger: 0, choice: :bunk(Service.grand.train.bunks()[0]) },
  )
  damaged = Entry { ..entry, strikes: entry.strikes + [stray] }
  expect read_logbook(json.encode(Logbook { entries: [damaged] }))
    == Logbook { entries: [entry], has_lost_progress: true }
}

// Puts `junk` in place of part of one entry's text.
fn check_damage(book: Logbook, victim: Entry, at: Int, length: Int, junk: Str) {
  sound = json.encode(victim)
  damaged = sound[..at] + junk + sound[min(at + length, sound.size)..]
  recovered = read_logbook(json.encode(book).replace(sound, damaged))
  expect recovered.last == book.last
  for entry in book.entries {
    expect entry == victim or recovered.entry(entry.ticket) == entry
  }

  // A loss is reported, unless the damage happens to leave another sound entry.
  if not recovered.has_lost_progress and recovered.entries != book.entries {
    expect recovered.entries.any(entry => json.encode(entry) == damaged.words().list().join(""))
  }

  expect read_logbook(json.encode(recovered)) == Logbook { ..recovered, has_lost_progress: false }
}

test "a slip at any place in an entry costs no other crossing anything" {
  book = sample_book(1)
  victim = book.entries[each(0..4)]
  for at in 0..json.encode(victim).size {
    for junk in ["", "7", `"`, `{`, `}`, "]"] { check_damage(book, victim, at, 1, junk) }
  }
}

test "nor does any junk in place of any part of it" (seed: u16, at: u16, length: u16, junk: Text) {
  book = sample_book(seed)
  for victim in book.entries {
    check_damage(book, victim, Int(at) % json.encode(victim).size, length, junk)
  }
}

test "bars that are cut from the middle of a list count as a loss" {
  // The test of any junk once found this loss unreported. The seed is the one that it drew, and
  // gives the largest train's entry the bars that are cut here.
  book = sample_book(122)
  victim = book.entries[3]
  text = json.encode(victim)

  // This runs from inside the seventh bar to inside the tenth. Without it the two make one bar that
  // can still be read, so only the length of the list shows the loss.
  lost = `m":5,"to":7},{"bunk":{"compartment":0,"tier":1},"from":3,"to":5},`
    + `{"bunk":{"compartment":1,"tier":1},"from":5,"to":7},{"`
  expect json.decode<Entry>(text.replace(lost, "")).bars.size == 7
  check_damage(book, victim, text.cut_text(lost).0.size, lost.size, "")

  // Nor may a cut from anywhere to the entry's end go unreported.
  for at in 0..text.size { check_damage(book, victim, at, text.size - at, "") }

  shorter = Entry { ..victim, bars: victim.bars[..6] + victim.bars[9..] }
  expect read_logbook(json.encode(Logbook { entries: [shorter] })).has_lost_progress
}

test "a logbook that's cut short keeps the entries that are whole" {
  book = sample_book(2)
  text = json.encode(book)
  for size in 0..text.size {
    recovered = read_logbook(text[..size])
    expect recovered.entries
      == book.entries.filter(entry => text[..size].contains(json.encode(entry)))
    expect recovered.has_lost_progress
  }
}

test "an entry whose number has become another's doesn't take away its star" {
  star = Entry { ..sample_book(3).entries[0], had_help: false, was_solved: true }
  intruder = Entry { ..sample_book(4).entries[0], ticket: star.ticket, had_help: true }
  for entries in [[star, intruder], [intruder, star]] {
    expect read_logbook(json.encode(Logbook { entries }))
      == Logbook { entries: [star], has_lost_progress: true }
  }
}

test "text that's no logbook gives an empty one, and counts as a loss" {
  text = each("junk", "", "null", "[]", `{}`, `{"entries":7}`, `é}{é}`)
  expect read_logbook(text) == Logbook { has_lost_progress: true }
}
