// A card for each passenger, with what they remember.
import ../art/people { Portrait }
import ../focus
import ../game
import ../pen
import ../rules/stay { Passenger }
import ../story/cast { Character }
import ../story/names
import ../story/reasons
import ./remarks { MeaningsSwitch, RemarkItem }

pub view Passengers() {
  <section aria-labelledby="remarks-title">
    <header>
      <h2 id="remarks-title">"What they remember"</h2>
      <MeaningsSwitch/>
    </header>
    <div class="cards">
      for passenger, character in game.current.cast key passenger {
        <Card passenger={passenger} character={character}/>
      }
    </div>
  </section>
}

view Card(passenger: Passenger, character: Character) {
  live summary = reasons.summary(game.current, game.written.notes_on(passenger))

  <article
    class="passenger paper light"
    class.selected={pen.selected == passenger}
    style.--color={character.color}
  >
    <div class="top">
      <button
        class="pick plain"
        aria-label={character.title}
        aria-pressed={pen.selected == passenger}
        on.click={pen.select(passenger)}
      >
        <Portrait character={character}/>
        <strong>{character.title}</strong>
        <small class="whereabouts">
          if pen.shown.board.bars.get(passenger) is some(some(bar)) {
            {names.stay(game.current, bar)}
          } else {
            "not drawn yet"
          }
        </small>
      </button>
      if pen.selected == passenger {
        <button class="show plain" on.click={focus.go_to_notes()}>"Show notes"</button>
      }
    </div>
    if @summary is some(words) { <p class="noted">"Notes: {words}."</p> }
    <ul>
      for index, remark in game.current.puzzle.remarks if remark.speaker == passenger key index {
        <RemarkItem remark={remark} index={index}/>
      }
    </ul>
  </article>
}
