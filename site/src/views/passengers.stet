// A card for each passenger, with what they remember.
import ../art/people { Portrait }
import ../game
import ../rules/remark { Remark }
import ../rules/stay { Passenger }
import ../story/cast { Character }
import ../story/wording

var shows_meanings = false

pub view Passengers() {
  <section aria-labelledby="remarks-title">
    <header>
      <h2 id="remarks-title">"What they remember"</h2>
      <label>
        <input type="checkbox" role="switch" checked={edit @shows_meanings}/>"Exact meanings"
      </label>
    </header>
    <div class="cards">
      for passenger, character in game.current.cast key passenger {
        <Card passenger={passenger} character={character}/>
      }
    </div>
  </section>
}

view Card(passenger: Passenger, character: Character) {
  <article
    class="passenger paper light"
    class.selected={game.selected == passenger}
    style.--color={character.color}
  >
    <button
      class="plain"
      aria-label={character.title}
      aria-pressed={game.selected == passenger}
      on.click={game.select(passenger)}
    >
      <Portrait character={character}/>
      <strong>{character.title}</strong>
      <small>"Not drawn yet"</small>
    </button>
    <ul>
      for index, remark in game.current.puzzle.remarks if remark.speaker == passenger key index {
        <Line remark={remark}/>
      }
    </ul>
  </article>
}

view Line(remark: Remark) {
  <li class="remark">
    <span class="quote">{wording.quote(game.current, remark)}</span>
    if @shows_meanings { <small>{wording.meaning(game.current, remark)}</small> }
  </li>
}
