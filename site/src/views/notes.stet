// The picked passenger's notes: three lists to strike things out of, and the remarks to go by.
import ../art/people { Portrait }
import ../drawing_from_notes
import ../game
import ../pen
import ../rules/choice { Choice, Topic }
import ../rules/stay { Bunk }
import ../story/names
import ./remarks { RemarkItem }

live train = game.current.train()
live is_put_away = game.written.board.has_bar(pen.selected)

pub view Notes() {
  character = game.current.cast[pen.selected]

  <section
    id="notes"
    class="notes paper light"
    aria-labelledby="notes-title"
    tabindex="-1"
    style.--color={character.color}
  >
    <header>
      <Portrait character={character}/>
      <div>
        <h2 id="notes-title">"Notes on the {character.name}"</h2>
        <small>
          if @is_put_away {
            "Put away while drawn."
          } else if game.written.is_crowded_out(pen.selected) {
            <b>"Another bar is in the way."</b>
          } else {
            "Strike out what can’t be."
          }
        </small>
      </div>
      <button
        class="draw primary"
        disabled={not drawing_from_notes.is_possible}
        on.click={drawing_from_notes.press()}
      >
        "Draw from notes"
      </button>
    </header>
    <div class="lists">
      <Bunks/>
      <Stations topic={:boarding} title="Boarded at"/>
      <Stations topic={:leaving} title="Left at"/>
    </div>
    <ul aria-label="Remarks by or about the {character.name}">
      for index, remark in game.current.puzzle.remarks if remark.mentions(pen.selected) key index {
        <RemarkItem remark={remark} index={index} names_speaker={true}/>
      }
    </ul>
  </section>
}

// They're laid out as in the carriage, with a column for each compartment.
view Bunks() {
  <fieldset aria-label="Bunks" disabled={@is_put_away}>
    <div class="bunks" style.--compartments={@train.compartments}>
      <h3>"Bunk"</h3>
      for compartment in 0..@train.compartments {
        <Heading
          bunks={@train.bunks().filter(bunk => bunk.compartment == compartment)}
          name="compartment {compartment + 1}"
        >
          <b>"{compartment + 1}"</b>
        </Heading>
      }
      for tier in reverse 0..@train.tiers {
        height = names.tier(game.current, tier)
        bunks = @train.bunks().filter(bunk => bunk.tier == tier)
        <Heading bunks={bunks} name="the {height} bunks">{height}</Heading>
        for bunk in bunks key bunk.compartment { <Tile offered={:bunk(bunk)}/> }
      }
    </div>
  </fieldset>
}

view Heading(bunks: List<Bunk>, name: Str, children: view()) {
  <button
    class="heading plain"
    aria-label="Strike out {name}"
    data-tip="Strike out {name}"
    on.click={game.amend(
      paper => paper.strike_out(pen.selected, bunks.map(bunk => Choice.bunk(bunk)))
    )}
  >
    children()
  </button>
}

view Stations(topic: Topic, title: Str) {
  <fieldset aria-label={title} disabled={@is_put_away}>
    <h3>{title}</h3>
    <div class="stops">
      for place, offered in topic.choices(@train) key place { <Tile offered={offered}/> }
    </div>
  </fieldset>
}

table lead_in(topic: Topic) -> Str {
  :bunk     => ""
  :boarding => "boarding at "
  :leaving  => "leaving at "
}

view Tile(offered: Choice) {
  live is_struck = game.written.is_struck(pen.selected, offered)

  fn toggle() {
    if @is_struck {
      game.amend(paper => paper.restore(pen.selected, [offered]))
    } else {
      game.amend(paper => paper.strike_out(pen.selected, [offered]))
    }
  }

  name = match offered {
    :bunk(bunk) => names.bunk(game.current, bunk)
    :boarding(station) | :leaving(station) => game.current.stations[station]
  }

  label = lead_in(offered.topic()) + name

  <div class="tile" class.struck={@is_struck}>
    <button
      class="choice plain"
      aria-label="Strike out {label}"
      aria-pressed={@is_struck}
      on.click={toggle()}
    >
      {name}
    </button>
    <button
      class="only plain"
      aria-label="Keep only {label}"
      on.click={game.amend(paper => paper.keep_only(pen.selected, offered))}
    >
      "only"
    </button>
  </div>
}
