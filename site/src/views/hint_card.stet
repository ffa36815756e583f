// A hint first cites the bars and remarks involved, then reasons from them, and last offers to act.
import icons { Icon }
import ../art/people { Portrait }
import ../game
import ../hinting
import ../rules/hint { Hint }
import ../story/names
import ../story/reasons
import ../story/wording

pub view HintCard(offered: Hint) {
  who = names.person(game.current, offered.goal.passenger)
  is_mistake = offered.goal.advice is :erase(_)

  <section id="hint" class="hint paper light" aria-label="The attendant’s hint" tabindex="-1">
    <header>
      <h2>
        if is_mistake { "Your bar for {who} can’t be right." } else { "You can work out {who}." }
      </h2>
      <button class="icon ghost small" aria-label="Close the hint" on.click={hinting.dismiss()}>
        <Icon name={icons.x}/>
      </button>
    </header>
    if offered.given.drawn_count() > 0 { <GivenBars offered={offered}/> }
    if hinting.is_explained { <Reasoning offered={offered}/> } else { <Quotes offered={offered}/> }
    <button
      class="primary"
      on.click={if hinting.is_explained { hinting.follow() } else { hinting.explain() }}
    >
      if not hinting.is_explained {
        "Talk me through it"
      } else if is_mistake {
        "Erase that bar"
      } else {
        "Draw that bar"
      }
    </button>
  </section>
}

view GivenBars(offered: Hint) {
  <ul class="given" aria-label="Your bars that it builds on">
    for passenger, bar in offered.given.bars key passenger {
      stay = bar else continue
      <li>
        <Portrait character={game.current.cast[passenger]}/>
        <p>
          "Your bar for {names.person(game.current, passenger)}: {names.stay(game.current, stay)}."
        </p>
      </li>
    }
  </ul>
}

view Quotes(offered: Hint) {
  <ol>
    for index in offered.remarks() { <li><Evidence index={index}/></li> }
    if offered.needs_free_bunk() {
      <li><Evidence index={none}/></li>
    }
  </ol>
}

view Reasoning(offered: Hint) {
  <ol>
    for position, finding in offered.findings key position {
      <li>
        <Evidence index={finding.step.remark}/>
        <p class="conclusion">{reasons.conclusion(game.current, finding)}</p>
      </li>
    }
    if offered.objection is some(last) {
      <li>
        <Evidence index={last.remark}/>
        <p class="conclusion">"Your bar doesn’t fit that."</p>
      </li>
    }
  </ol>
}

// One of the puzzle's remarks, or for none, the rule of the bunks.
view Evidence(index: Size?) {
  if index is some(at) {
    remark = game.current.puzzle.remarks[at]
    speaker = game.current.cast[remark.speaker]
    <Portrait character={speaker}/>
    <p class="cited"><b>"{speaker.title}: "</b>{wording.quote(game.current, remark)}</p>
  } else {
    <Icon name={icons.bed}/>
    <p class="cited">"No bunk holds two people at once."</p>
  }
}
