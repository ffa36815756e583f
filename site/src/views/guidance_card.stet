// The card for a hint or a nudge. It cites what's involved, then reasons, and last offers to act.
import icons { Icon }
import ../art/people { Portrait }
import ../game
import ../guiding
import ../rules/finding { Finding }
import ../rules/hint { Hint }
import ../rules/nudge { Guidance, Nudge }
import ../rules/stay { Passenger, Stay }
import ../story/names
import ../story/reasons
import ./remarks { SpeakerAndQuote }

fn heading(offered: Guidance) -> Text {
  who = names.person(game.current, offered.passenger())
  match offered {
    :hint(whole) => match whole.goal.advice {
      :erase(_) => "Your bar for {who} can’t be right."
      :draw(_) => "You can work out {who}."
    }
    :nudge(step) => match step.advice {
      :restore(:bunk) => "Too much is ruled out about {who}’s bunk."
      :restore(:boarding) => "Too much is ruled out about where {who} boarded."
      :restore(:leaving) => "Too much is ruled out about where {who} left."
      :draw(_) => "Your notes leave one stay for {who}."
      :note(_) => "You can note more about {who}."
    }
  }
}

fn deed(offered: Guidance) -> Str {
  match offered {
    :hint(whole) => if whole.goal.advice is :erase(_) { "Erase that bar" } else { "Draw that bar" }
    :nudge(step) => match step.advice {
      :restore(_) => "Restore that list"
      :draw(_) => "Draw that bar"
      :note(_) => "Note that"
    }
  }
}

pub view GuidanceCard(offered: Guidance) {
  has_reasoning = if offered is :nudge(step) { step.advice is :note(_) } else { true }
  has_more_to_say = has_reasoning and not guiding.is_explained

  <section
    id="guidance"
    class="guidance paper light"
    aria-label={if offered is :hint(_) { "The attendant’s hint" } else { "The attendant’s nudge" }}
    tabindex="-1"
  >
    <header>
      <h2>{heading(offered)}</h2>
      <button
        class="icon ghost small"
        aria-label={if offered is :hint(_) { "Close the hint" } else { "Close the nudge" }}
        on.click={guiding.dismiss()}
      >
        <Icon name={icons.x}/>
      </button>
    </header>
    match offered {
      :hint(whole) => <WholeHint offered={whole}/>
      :nudge(step) => <OneStep offered={step}/>
    }
    <button
      class="primary"
      on.click={if has_more_to_say { guiding.explain() } else { guiding.follow() }}
    >
      if has_more_to_say { "Talk me through it" } else { {deed(offered)} }
    </button>
  </section>
}

view WholeHint(offered: Hint) {
  if offered.given.drawn_count() > 0 {
    <ul class="given" aria-label="Your bars that it builds on">
      for passenger, bar in offered.given.bars key passenger {
        if bar is some(stay) { <GivenBar passenger={passenger} stay={stay}/> }
      }
    </ul>
  }
  if guiding.is_explained { <Reasoning offered={offered}/> } else { <Quotes offered={offered}/> }
}

view OneStep(offered: Nudge) {
  if offered.given.any(premise => premise != :unnamed) {
    <ul class="given" aria-label="Your bars and notes that it builds on">
      for passenger, premise in offered.given key passenger {
        if premise is :bar(stay) {
          <GivenBar passenger={passenger} stay={stay}/>
        } else if premise is :notes(left) and reasons.summary(game.current, left) is some(words) {
          <Given passenger={passenger} opening="Your notes on" words={words}/>
        }
      }
    </ul>
  }
  match offered.advice {
    :restore(_) => <p class="upshot">"One of the choices that you’ve struck out there is true."</p>
    :draw(stay) => <p class="upshot conclusion">"That leaves {names.stay(game.current, stay)}."</p>
    :note(finding) => <Grounds finding={finding}/>
  }
}

view Grounds(finding: Finding) {
  <ol>
    if finding.step.remark is not none { <li><Citation index={finding.step.remark}/></li> }
    if finding.needs_free_bunk { <li><Citation index={none}/></li> }
    if guiding.is_explained {
      <li><p class="conclusion">{reasons.conclusion(game.current, finding)}</p></li>
    }
  </ol>
}

view GivenBar(passenger: Passenger, stay: Stay) {
  <Given passenger={passenger} opening="Your bar for" words={names.stay(game.current, stay)}/>
}

view Given(passenger: Passenger, opening: Str, words: Str) {
  <li>
    <Portrait character={game.current.cast[passenger]}/>
    <p>"{opening} {names.person(game.current, passenger)}: {words}."</p>
  </li>
}

view Quotes(offered: Hint) {
  <ol>
    for index in offered.remarks() { <li><Citation index={index}/></li> }
    if offered.needs_free_bunk() {
      <li><Citation index={none}/></li>
    }
  </ol>
}

view Reasoning(offered: Hint) {
  <ol>
    for position, finding in offered.findings key position {
      <li>
        <Citation index={finding.step.remark}/>
        <p class="conclusion">{reasons.conclusion(game.current, finding)}</p>
      </li>
    }
    if offered.objection is some(last) {
      <li>
        <Citation index={last.remark}/>
        <p class="conclusion">"Your bar doesn’t fit that."</p>
      </li>
    }
  </ol>
}

// One of the puzzle's remarks, or for none, the rule of the bunks.
view Citation(index: Size?) {
  if index is some(at) {
    remark = game.current.puzzle.remarks[at]
    <Portrait character={game.current.cast[remark.speaker]}/>
    <p class="cited"><SpeakerAndQuote remark={remark}/></p>
  } else {
    <Icon name={icons.bed}/>
    <p class="cited">"No bunk holds two people at once."</p>
  }
}
