// A card for each passenger, with what they remember.
import icons { Icon }
import ../art/people { Portrait }
import ../game
import ../hinting
import ../pen
import ../rules/board { Verdict }
import ../rules/remark { Remark }
import ../rules/stay { Passenger }
import ../story/cast { Character }
import ../story/names
import ../story/wording

var shows_meanings = false

pub view Passengers() {
  <section aria-labelledby="remarks-title">
    <header>
      <h2 id="remarks-title">"What they remember"</h2>
      <label>
        <input type="checkbox" role="switch" checked={edit @shows_meanings}/>"Exact meanings"
      </label>
    </header>
    <div class="cards">
      for passenger, character in game.current.cast key passenger {
        <Card passenger={passenger} character={character}/>
      }
    </div>
  </section>
}

view Card(passenger: Passenger, character: Character) {
  <article
    class="passenger paper light"
    class.selected={pen.selected == passenger}
    style.--color={character.color}
  >
    <button
      class="plain"
      aria-label={character.title}
      aria-pressed={pen.selected == passenger}
      on.click={pen.select(passenger)}
    >
      <Portrait character={character}/>
      <strong>{character.title}</strong>
      <small class="whereabouts">
        if pen.shown.board.bars.get(passenger) is some(some(bar)) {
          {names.stay(game.current, bar)}
        } else {
          "not drawn yet"
        }
      </small>
    </button>
    <ul>
      for index, remark in game.current.puzzle.remarks if remark.speaker == passenger key index {
        <Line
          remark={remark}
          is_hinted={hinting.offered is some(hint) and hint.remarks().has(Size(index))}
        />
      }
    </ul>
  </article>
}

table verdict_label(verdict: Verdict) -> Str {
  :open   => "Still open"
  :kept   => "Fits your bars"
  :broken => "Contradicts your bars"
}

view Line(remark: Remark, is_hinted: Bool) {
  live verdict = game.written.board.verdict(remark)

  <li class="remark {@verdict.name}" class.hinted={is_hinted}>
    <span class="verdict" role="img" aria-label={verdict_label(@verdict)}>
      match @verdict {
        :open => <Icon name={icons.dot}/>
        :kept => <Icon name={icons.check}/>
        :broken => <Icon name={icons.x}/>
      }
    </span>
    <span class="quote">{wording.quote(game.current, remark)}</span>
    if @shows_meanings { <small>{wording.meaning(game.current, remark)}</small> }
  </li>
}
