// A nudge is one step of help. Unlike a hint, it reads the player's notes, and writes in them.
import ./choice { Choice, Topic, parts_of, shortened_lists }
import ./finding { Finding }
import ./hint { Hint }
import ./options { Options }
import ./puzzle { Puzzle }
import ./remark { Remark }
import ./sheet { Sheet, Strike }
import ./stay { Passenger, Stay, Train }

// What a card shows of one passenger, and so takes for granted.
pub type Premise = unnamed | bar(Stay) | notes(Options)

pub type Advice = restore(Topic) | draw(Stay) | note(Finding)

// `given` is by passenger.
pub data Nudge { passenger: Passenger, advice: Advice, given: List<Premise> }

// What's shown to a player who asks for a hint or a nudge. For a wrong bar, either gives a hint.
pub type Guidance = hint(Hint) | nudge(Nudge)

// Whether this journey has the bar that's to be drawn, and none of the choices to be struck out.
spec fn Guidance.is_true_of(self, train: Train, stays: [Stay]) -> Bool {
  match self {
    :hint(whole) => whole.goal.is_true_of(stays)
    :nudge(step) => match step.advice {
      :restore(_) => true
      :draw(stay) => stays.get(step.passenger) == stay
      :note(finding) => stays.get(step.passenger) is some(theirs) and spares(finding, train, theirs)
    }
  }
}

spec fn spares(finding: Finding, train: Train, stay: Stay) -> Bool {
  every part in parts_of(stay) { not ruled_out(finding, train).has(part) }
}

// Whether the advice is something that hasn't been done on this sheet yet.
spec fn Guidance.is_needed(self, paper: Sheet, journey: [Stay]) -> Bool {
  who = @passenger()
  who < journey.size and match self {
    :hint(whole) => whole.goal.advice is :erase(stay) and paper.board.bars[who] == stay
    :nudge(step) => not paper.board.has_bar(who) and match step.advice {
      :restore(topic) => any part in parts_of(journey[who]) {
        part.topic() == topic and paper.is_struck(who, part)
      }
      :draw(_) => true
      :note(finding) => any choice in ruled_out(finding, paper.board.train) {
        not paper.is_struck(who, choice)
      }
    }
  }
}

spec fn are_on_sheet(given: [Premise], paper: Sheet) -> Bool {
  every passenger, premise in given {
    match premise {
      :unnamed => true
      :bar(stay) => paper.board.bars.get(passenger) == some(some(stay))
      :notes(remaining) =>
        not paper.board.has_bar(passenger) and remaining == paper.notes_on(passenger)
    }
  }
}

// All that a nudge takes for granted: everyone is somewhere on the train, and where any named bar
// or notes put them. People may clash, and any remark may be false.
spec fn is_conceivable(stays: [Stay], given: [Premise], train: Train) -> Bool {
  stays.size == given.size and every passenger, stay in stays {
    train.fits(stay) and match given[passenger] {
      :unnamed => true
      :bar(drawn) => stay == drawn
      :notes(remaining) => remaining.allows(stay)
    }
  }
}

pub fn next_nudge(puzzle: Puzzle, paper: Sheet) -> Guidance? {
  require paper.board.train == puzzle.train

  // Until the puzzle is solved there's a nudge, whose advice is right and hasn't been taken yet.
  claim (result is none) == paper.board.shows(puzzle.journey)
  claim if result is some(guidance) { guidance.is_true_of(puzzle.train, puzzle.journey) }
  claim if result is some(guidance) { guidance.is_needed(paper, puzzle.journey) }

  // It names only the player's own bars, and notes that aren't put away.
  claim if result is some(:nudge(step)) { are_on_sheet(step.given, paper) }

  // What it names and quotes is enough for the bar that it draws, or for all that it strikes out.
  claim every stays: List<Stay> {
    if result is some(:nudge(step))
        and is_conceivable(stays, step.given, puzzle.train)
        and (if step.advice is :note(finding) { finding.grounds_hold(puzzle.remarks, stays) }) {
      Guidance.nudge(step).is_true_of(puzzle.train, stays)
    }
  }

  // It names nothing that its step could do without.
  claim if result is some(:nudge(step)) and step.advice is :note(finding) {
    fewer_premises(step.given, finding, puzzle.remarks, puzzle.train) is none
  }

  whole = try hint.next_hint(puzzle, paper.board)
  if whole.goal.advice is :erase(_) { return :hint(whole) }
  if wrong_strike(puzzle, paper) is some(found) { return :nudge(found) }
  if bar_from_notes(paper) is some(found) { return :nudge(found) }

  // If no step ruled anything out, the notes would allow only the bar that the steps lead to.
  finding = whole.findings.first_where(step => is_news(step, paper))
    else panic("a hint's steps add nothing to notes that settle nobody")
  :nudge(Nudge {
    passenger: finding.step.passenger,
    advice: :note(finding),
    given: premises(finding, puzzle.remarks, paper),
  })
}

fn wrong_strike(puzzle: Puzzle, paper: Sheet) -> Nudge? {
  require paper.board.train == puzzle.train
  claim if result is none {
    every passenger, stay in puzzle.journey { paper.notes_on(passenger).allows(stay) }
  }

  for passenger, stay in puzzle.journey {
    if parts_of(stay).first_where(part => paper.is_struck(passenger, part)) is some(wrong) {
      return Nudge { passenger, advice: :restore(wrong.topic()), given: [] }
    }
  }

  none
}

fn bar_from_notes(paper: Sheet) -> Nudge? {
  claim every stay: Stay {
    if result is some(found) and paper.notes_on(found.passenger).allows(stay) {
      found.advice == :draw(stay)
    }
  }

  for passenger, bar in paper.board.bars {
    if bar is not none { continue }
    remaining = paper.notes_on(passenger)
    stay = remaining.stay_if_one_allowed() else continue
    var given = List.filled(paper.board.bars.size, Premise.unnamed)
    given[passenger] = :notes(remaining)
    return Nudge { passenger, advice: :draw(stay), given }
  }

  none
}

// What a conclusion rules out. It speaks only of the lists that its step has made shorter.
fn ruled_out(finding: Finding, train: Train) -> List<Choice> {
  spoken_of = shortened_lists(finding.before, finding.after)
  spoken_of
    .flat_map(topic => topic.choices(train))
    .filter(choice => not choice.is_among(finding.after))
}

// Whether the finding rules out a stay that the notes still allow.
fn is_news(finding: Finding, paper: Sheet) -> Bool {
  claim if result {
    any choice in ruled_out(finding, paper.board.train) {
      not paper.is_struck(finding.step.passenger, choice)
    }
  }

  if paper.board.has_bar(finding.step.passenger) { return false }
  usable = paper.notes_on(finding.step.passenger).usable()
  ruled_out(finding, paper.board.train).any(choice => choice.is_among(usable))
}

fn Premise.options(self, train: Train) -> Options {
  match self {
    :unnamed => Options.anywhere_on(train)
    :bar(stay) => Options.only(stay)
    :notes(remaining) => remaining.usable()
  }
}

// Whether the step, taken afresh from just these premises, still reaches its conclusion.
fn are_enough(given: [Premise], finding: Finding, remarks: [Remark], train: Train) -> Bool {
  claim every stays: List<Stay> {
    if result and is_conceivable(stays, given, train) and finding.grounds_hold(remarks, stays) {
      stays.get(finding.step.passenger) is some(theirs) and spares(finding, train, theirs)
    }
  }

  left = finding.retaken(remarks, given.map(premise => premise.options(train)))
  ruled_out(finding, train).all(choice => not choice.is_among(left))
}

// The bars and notes that a step leans on.
fn premises(finding: Finding, remarks: [Remark], paper: Sheet) -> List<Premise> {
  claim are_on_sheet(result, paper)
  claim are_enough(result, finding, remarks, paper.board.train)
  claim fewer_premises(result, finding, remarks, paper.board.train) is none

  train = paper.board.train
  var given = List<Premise>()
  for passenger, bar in paper.board.bars {
    given.push(if bar is some(stay) { :bar(stay) } else { :notes(paper.notes_on(passenger)) })
  }

  // No earlier step was news, so the notes say all that the hint knew by this one.
  if not are_enough(given, finding, remarks, train) {
    panic("a nudge doesn't follow from the sheet")
  }

  while fewer_premises(given, finding, remarks, train) is some(fewer) { given = fewer }
  given
}

// The premises, less one that the step can do without. It's none if they're all needed. The
// passenger's own notes go first, so that a card still names whoever is in the way.
fn fewer_premises(
  given: [Premise],
  finding: Finding,
  remarks: [Remark],
  train: Train,
) -> List<Premise>? {
  var found: List<Premise>? = none
  for passenger, premise in given {
    if premise == :unnamed or (found is not none and passenger != finding.step.passenger) {
      continue
    }

    var fewer: List<Premise> = copy given
    fewer[passenger] = :unnamed
    if are_enough(fewer, finding, remarks, train) { found = fewer }
  }

  found
}

// Whether no true bar has gone, and no false bar or wrong strike has come.
spec fn is_no_worse(after: Sheet, before: Sheet, journey: [Stay]) -> Bool {
  every who, stay in journey {
    (was, now) = (before.board.bars[who], after.board.bars[who])
    (now == was or now == stay or (now is none and was != stay))
      and every choice in parts_of(stay) {
        wrong = Strike { passenger: who, choice }
        before.strikes.has(wrong) or not after.strikes.has(wrong)
      }
  }
}

// Whether a bar has been put right, or else a true choice restored, or else a choice struck out and
// none restored. A sheet that never gets worse can do that only so many times.
spec fn has_gained(after: Sheet, before: Sheet, who: Passenger, truth: Stay) -> Bool {
  (was, now) = (before.board.bars[who], after.board.bars[who])
  if now != was { return now == truth or (now is none and was != truth) }
  any part in parts_of(truth) {
    before.is_struck(who, part) and not after.is_struck(who, part)
  }
    or (any choice: Choice {
      after.is_struck(who, choice) and not before.is_struck(who, choice)
    } and every strike in before.strikes { after.strikes.has(strike) })
}

pub fn Guidance.follow(self, edit paper: Sheet) {
  // Good advice does no harm, however the sheet has changed since it was given.
  claim every stays: List<Stay> {
    if paper.board.train.is_journey(stays) and @is_true_of(paper.board.train, stays) {
      is_no_worse(paper, old paper, stays)
    }
  }

  // If it's still needed, as all of next_nudge's is, it gains ground.
  claim every stays: List<Stay> {
    if paper.board.train.is_journey(stays)
        and @is_true_of(paper.board.train, stays)
        and @is_needed(old paper, stays) {
      has_gained(paper, old paper, @passenger(), stays[@passenger()])
    }
  }

  match self {
    :hint(whole) => whole.follow(edit paper.board)
    :nudge(step) => step.follow(edit paper)
  }
}

fn Nudge.follow(self, edit paper: Sheet) {
  train = paper.board.train
  match @advice {
    :restore(topic) => paper.restore(@passenger, topic.choices(train))
    :draw(stay) => paper.board.draw_over(@passenger, stay)
    :note(finding) => paper.strike_out(@passenger, ruled_out(finding, train))
  }
}

// Whether the card can stay on show through this change to the sheet.
pub fn Guidance.outlasts(self, before: Sheet, after: Sheet) -> Bool {
  match self {
    :hint(whole) => whole.applies_to(after.board)
    :nudge(step) => not step.is_spent(before, after) and step.keeps_premises(before, after)
  }
}

fn Nudge.is_spent(self, before: Sheet, after: Sheet) -> Bool {
  (who, train) = (@passenger, after.board.train)
  after.board.has_bar(who) or match @advice {
    :restore(topic) => topic.choices(train)
      .any(choice => after.is_struck(who, choice) != before.is_struck(who, choice))
    :draw(_) => false

    // Nothing is news to notes that allow no stay, so those have to follow it to the letter.
    :note(finding) => if after.notes_on(who).stays().is_empty() {
      ruled_out(finding, train).all(choice => after.is_struck(who, choice))
    } else {
      not is_news(finding, after)
    }
  }
}

fn Nudge.keeps_premises(self, before: Sheet, after: Sheet) -> Bool {
  every passenger, premise in @given {
    match premise {
      :unnamed => true
      :bar(stay) => after.board.bars[passenger] == stay
      :notes(_) => not after.board.has_bar(passenger)
        and before.notes_on(passenger).includes(after.notes_on(passenger))
    }
  }
}

pub fn Guidance.passenger(self) -> Passenger {
  match self {
    :hint(whole) => whole.goal.passenger
    :nudge(step) => step.passenger
  }
}

pub fn Guidance.quotes(self, remark: Size) -> Bool {
  match self {
    :hint(whole) => whole.remarks().has(remark)
    :nudge(step) => step.advice is :note(finding) and finding.step.remark == remark
  }
}
