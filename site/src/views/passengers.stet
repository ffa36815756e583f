// A card for each passenger, with what they remember.
import ../art/people { Portrait }
import ../focus
import ../game
import ../guiding
import ../pen
import ../rules/remark { Remark }
import ../rules/stay { Passenger }
import ../story/cast { Character }
import ../story/names
import ../story/reasons
import ../story/wording
import ./verdict { VerdictMark }

pub var shows_meanings = false

pub view Passengers() {
  <section aria-labelledby="remarks-title">
    <header>
      <h2 id="remarks-title">"What they remember"</h2>
      <label>
        <input type="checkbox" role="switch" checked={edit @shows_meanings}/>"Exact meanings"
      </label>
    </header>
    <div class="cards">
      for passenger, character in game.current.cast key passenger {
        <Card passenger={passenger} character={character}/>
      }
    </div>
  </section>
}

view Card(passenger: Passenger, character: Character) {
  live summary = reasons.summary(game.current, game.written.notes_on(passenger))

  <article
    class="passenger paper light"
    class.selected={pen.selected == passenger}
    style.--color={character.color}
  >
    <div class="top">
      <button
        class="pick plain"
        aria-label={character.title}
        aria-pressed={pen.selected == passenger}
        on.click={pen.select(passenger)}
      >
        <Portrait character={character}/>
        <strong>{character.title}</strong>
        <small class="whereabouts">
          if pen.shown.board.bars.get(passenger) is some(some(bar)) {
            {names.stay(game.current, bar)}
          } else {
            "not drawn yet"
          }
        </small>
      </button>
      if pen.selected == passenger {
        <button class="show plain" on.click={focus.go_to_notes()}>"Show notes"</button>
      }
    </div>
    if @summary is some(words) { <p class="noted">"Notes: {words}."</p> }
    <ul>
      for index, remark in game.current.puzzle.remarks if remark.speaker == passenger key index {
        <Line remark={remark} is_hinted={guiding.offered is some(card) and card.quotes(index)}/>
      }
    </ul>
  </article>
}

view Line(remark: Remark, is_hinted: Bool) {
  live verdict = game.written.board.verdict(remark)

  <li class="remark {@verdict.name}" class.hinted={is_hinted}>
    <VerdictMark verdict={@verdict}/>
    <span class="quote">{wording.quote(game.current, remark)}</span>
    if @shows_meanings { <small>{wording.meaning(game.current, remark)}</small> }
  </li>
}
