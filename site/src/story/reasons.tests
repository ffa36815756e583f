import random
import ../rules/board { Board }
import ../rules/choice { parts_of }
import ../rules/deduction { Step }
import ../rules/hint { Hint }
import ../rules/nudge { Premise }
import ../rules/options { Options }
import ../rules/remark { Remark }
import ../rules/samples { all_stays, scribbled_board, scribbled_notes, small_train }
import ../rules/sheet { Sheet }
import ../rules/stay { Stay, clash }
import ./crossing { Service, Ticket }
import ./reader { Berth, clause_allows, conclusion_allows }
import ./sample_crossing { small_crossing }

fn rows(numbers: [Int]) -> Text {
  which_bunks(small_crossing(), numbers.map(row => small_train.bunks()[row]))
}

test "bunks are described in the shortest exact way" {
  expect rows([3, 1]) == "had one of the lower bunks"
  expect rows([2, 3]) == "was in compartment 2"
  expect rows([0, 1, 3]) == "wasn’t in upper 2"
  expect rows([3, 0]) == "was in upper 1 or lower 2"
  expect rows([1]) == "was in lower 1"
}

test "only an unbroken run of stations is given as a range" {
  expect which_stations(small_crossing(), [4, 1, 2, 3]) == "somewhere from Brume to Elsk"
  expect which_stations(small_crossing(), [0, 1, 2, 4]) == "at Arden, Brume, Corvo or Elsk"
}

test "a conclusion leaves out what didn't change" {
  before = Options.anywhere_on(small_train)
  after = Options { ..before, boardings: [2], leavings: [3, 4] }
  finding = Finding {
    step: Step { passenger: 1, remark: none },
    before,
    after,
    needs_free_bunk: true,
  }

  expect conclusion(small_crossing(), finding)
    == "So, given who’s in the way, the judge boarded at Corvo and left at Dorn or Elsk."
}

test "a summary has just the lists with strikes, unless no stay is left" {
  (crossing, blank) = (small_crossing(), Options.anywhere_on(small_train))
  expect summary(crossing, blank) is none
  expect summary(crossing, Options { ..blank, boardings: [2] }) == "boarded at Corvo"
  expect summary(crossing, Options { bunks: blank.bunks[1..], boardings: [0, 2], leavings: [1] })
    == "wasn’t in upper 1, boarded at Arden or Corvo and left at Brume"
  for hopeless in [
    Options { ..blank, bunks: [] },
    Options { ..blank, boardings: [] },
    Options { ..blank, leavings: [] },
    Options { ..blank, boardings: [2], leavings: [1, 2] },
  ] {
    expect summary(crossing, hopeless) == "no stay is left"
  }
}

// Every way to choose at least one of the items.
fn selections<T: Copy>(items: [T]) -> List<List<T>> {
  var found = List<List<T>>()
  for item in items {
    longer = found.map(chosen => [item] + chosen)
    found.append(longer)
    found.push([item])
  }

  found
}

test "the words for any bunks or stations read back as just those" {
  crossing = Crossing(Ticket { service: Service.all[each(0..4)], number: 1 })
  bars = all_stays(crossing.train()).map(stay => (stay, Berth(crossing, stay)))
  open = Options.anywhere_on(crossing.train())
  for bunks in selections(open.bunks) {
    words = which_bunks(crossing, bunks)
    for (stay, berth) in bars { expect clause_allows(words, berth) == bunks.has(stay.bunk) }
  }

  for stations in selections(open.boardings) + selections(open.leavings) {
    words = which_stations(crossing, stations)
    for (stay, berth) in bars {
      expect clause_allows("boarded {words}", berth) == stations.has(stay.from)
      expect clause_allows("left {words}", berth) == stations.has(stay.to)
    }
  }
}

// Whether nobody else is sure to be in the way of this stay, given what's open to each of them.
fn may_be_free(who: Int, stay: Stay, open: [List<Stay>]) -> Bool {
  every other, theirs in open { other == who or theirs.any(bar => not clash(stay, bar)) }
}

// Starts from the player's true bars, and crosses out whatever each conclusion's words rule out.
fn read_along(crossing: Crossing, board: Board, offered: Hint) {
  journey = crossing.puzzle.journey
  anywhere = all_stays(crossing.train())
  var open = List.filled(journey.size, anywhere)
  for passenger, stay in journey {
    if board.bars[passenger] == stay { open[passenger] = [stay] }
  }

  for finding in offered.findings {
    (who, words) = (finding.step.passenger, conclusion(crossing, finding))
    free = open[who].filter(stay => may_be_free(who, stay, open))
    open[who].retain(stay => conclusion_allows(words, crossing.cast[who], Berth(crossing, stay)))
    expect open[who].has(journey[who])
    expect open[who] == anywhere.filter(stay => finding.after.allows(stay))
    expect words.contains("given who’s in the way") == finding.needs_free_bunk

    // A step quotes a remark just when it rules out more than the rule of the bunks would.
    expect (finding.step.remark is not none) == free.any(stay => not open[who].has(stay))
  }

  if offered.goal.advice is :draw(stay) { expect open[offered.goal.passenger] == [stay] }
}

// Takes the hint's steps afresh from these bars. Returns what they'd conclude, in words, or none if
// they fall short of the advice.
fn retold(crossing: Crossing, bars: Board, offered: Hint) -> List<Text>? {
  remarks = crossing.puzzle.remarks
  var working = bars.working(), lines = List<Text>()
  for step in offered.findings.map(finding => finding.step) {
    before = copy working[step.passenger]
    by_remark = step.survivors(remarks, before.stays(), working)
    _ = step.apply(remarks, edit working)
    after = working[step.passenger]
    needs_free_bunk = after.count() < by_remark.count()
    lines.push(conclusion(crossing, Finding { step, before, after, needs_free_bunk }))
  }

  who = offered.goal.passenger
  is_reached = match offered.goal.advice {
    :draw(stay) => working[who].stays() == [stay]
    :erase(stay) => if offered.objection is some(last) and last.remark is not none {
      not last.survivors(remarks, [stay], working).allows(stay)
    } else {
      not may_be_free(who, stay, working.map(open => open.stays()))
    }
  }

  if is_reached { lines } else { none }
}

// The named bars lead to all that the whole grid does, and no fewer of them do.
fn check_named_bars(crossing: Crossing, offered: Hint) {
  said = offered.findings.map(finding => conclusion(crossing, finding))
  expect retold(crossing, offered.given, offered) == said
  for passenger, bar in offered.given.bars {
    var fewer = copy offered.given
    fewer.erase(passenger)
    expect bar is none or retold(crossing, fewer, offered) != said
  }
}

test "a hint's conclusions are true as worded, and leave only the bar that it advises" {
  set_time_limit(120s)
  crossing = Crossing(Ticket { service: Service.all[each(0..4)], number: each(1..9) })
  var rng = random.new(crossing.ticket.number)
  for start in [Board(crossing.train()), scribbled_board(crossing.puzzle, edit rng)] {
    var board = copy start
    for _ in 0..2 * board.bars.size {
      offered = hint.next_hint(crossing.puzzle, board) else break
      read_along(crossing, board, offered)
      check_named_bars(crossing, offered)
      offered.follow(edit board)
    }

    expect board.solves(crossing.puzzle)
  }
}

// Whether each passenger can be given one of their open stays so that the remark is true. This is a
// slow model, which shares none of the game's reasoning.
fn can_hold(remark: Remark, open: [List<Stay>]) -> Bool {
  open[remark.speaker].any(mine => match remark.memory {
    :own(detail) => detail.holds(mine)
    :named(link, other) => open[other].any(theirs => link.holds(mine, theirs))
    :counted(link, people) => {
      var fewest = 0, most = 0
      for other, stays in open {
        if other == remark.speaker { continue }
        fewest += Int(stays.all(theirs => link.holds(mine, theirs)))
        most += Int(stays.any(theirs => link.holds(mine, theirs)))
      }

      fewest <= people <= most
    }
  })
}

fn read_premise(crossing: Crossing, premise: Premise) -> List<Stay> {
  match premise {
    :unnamed => all_stays(crossing.train())
    :bar(stay) => [stay]
    :notes(remaining) => {
      words = summary(crossing, remaining) else panic("blank notes were named")
      allowed = all_stays(crossing.train())
        .filter(stay => conclusion_allows("So the chef {words}.", :chef, Berth(crossing, stay)))
      expect allowed == all_stays(crossing.train()).filter(stay => remaining.allows(stay))
      allowed
    }
  }
}

// Whether what the finding quotes turns down every one of these stays for its passenger.
fn turns_down(
  crossing: Crossing,
  finding: Finding,
  stays: [Stay],
  take open: List<List<Stay>>,
) -> Bool {
  who = finding.step.passenger
  for stay in stays.filter(stay => open[who].has(stay)) {
    open[who] = [stay]
    if finding.needs_free_bunk and not may_be_free(who, stay, open) { continue }
    index = finding.step.remark else return false
    if can_hold(crossing.puzzle.remarks[index], open) { return false }
  }

  true
}

fn check_nudge(
  crossing: Crossing,
  finding: Finding,
  given: [Premise],
  before: Sheet,
  after: Sheet,
) {
  (who, words) = (finding.step.passenger, conclusion(crossing, finding))
  anywhere = all_stays(crossing.train())
  kept =
    anywhere.filter(stay => conclusion_allows(words, crossing.cast[who], Berth(crossing, stay)))
  denied = anywhere.filter(stay => not kept.has(stay))

  // What's named is enough for the conclusion, and nothing less is.
  open = given.map(premise => read_premise(crossing, premise))
  expect turns_down(crossing, finding, denied, open)
  quoted = finding.step.remark.map(index => crossing.puzzle.remarks[index])
  for passenger, premise in given {
    // A step that applies a count to someone else has to be told where the speaker was, even if a
    // search through the speaker's stays could find that out.
    is_counter =
      quoted is some(said) and said.speaker == passenger and said.memory is :counted(_, _)
    if is_counter and passenger != who { continue }
    var fewer = copy open
    fewer[passenger] = anywhere
    expect premise == :unnamed or not turns_down(crossing, finding, denied, fewer)
  }

  // The player's strikes stay. The new ones are in lists that the words mention, and mean the same.
  expect after.strikes[..before.strikes.size] == before.strikes
  expect after.notes_on(who).stays() == before.notes_on(who).stays().filter(stay => kept.has(stay))
  for strike in after.strikes[before.strikes.size..] {
    expect strike.passenger == who and not parts_of(crossing.puzzle.journey[who]).has(strike.choice)
    expect match strike.choice {
      :bunk(_) => words.contains(" was") or words.contains(" had one of ")
      :boarding(_) => words.contains(" boarded ")
      :leaving(_) => words.contains(" left ")
    }
  }
}

test "a nudge takes the first step that's news, names just enough, and strikes out what it says" {
  set_time_limit(120s)
  crossing = Crossing(Ticket { service: Service.all[each(0..4)], number: each(1..9) })
  puzzle = crossing.puzzle
  var rng = random.new(crossing.ticket.number)
  noted = scribbled_notes(puzzle, edit rng)
  for start in [Sheet(puzzle.train), Sheet { ..noted, board: scribbled_board(puzzle, edit rng) }] {
    var paper = copy start
    for _ in 0..25 * puzzle.journey.size {
      offered = nudge.next_nudge(puzzle, paper) else break
      before = copy paper
      offered.follow(edit paper)
      if offered is :nudge(step) and step.advice is :note(finding) {
        whole = hint.next_hint(puzzle, before.board) else panic("there's no hint")
        expect finding == whole.findings.first_where(found => {
          before.notes_on(found.step.passenger).stays().any(stay => not found.after.allows(stay))
        })

        check_nudge(crossing, finding, step.given, before, paper)
      }
    }

    expect paper.board.solves(puzzle)
  }
}
