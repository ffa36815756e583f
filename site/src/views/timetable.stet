// The grid, with a row for each bunk and a column for each leg.
import ../art/sights { Landmark }
import ../game
import ../pen
import ../story/names
import ./grid { Grid }

pub view Timetable() {
  live train = game.current.train()

  <div
    class="timetable"
    style.--selected-color={game.current.cast[pen.selected].color}
    style.--legs={@train.legs}
    style.--tiers={@train.tiers}
    style.--rows={@train.bunks().size}
  >
    <Route/>
    <BunkLabels/>
    <Grid/>
  </div>
}

view Route() {
  <div class="route">
    <ol class="sights" aria-label="Sights">
      for sight in game.current.sights {
        <li>
          <svg viewBox="-60 -100 120 100" aria-hidden="true"><Landmark sight={sight}/></svg>
          {sight.name}
        </li>
      }
    </ol>
    <ol class="stations" aria-label="Stations">
      for station in game.current.stations { <li>{station}</li> }
    </ol>
  </div>
}

view BunkLabels() {
  <div class="bunk-labels" aria-hidden="true">
    for compartment in 0..game.current.train().compartments {
      <div class="compartment">
        <b>"{compartment + 1}"</b>
        for tier in reverse 0..game.current.train().tiers {
          <span>{names.tier(game.current, tier)}</span>
        }
      </div>
    }
  </div>
}
