// The headings round a grid: the route along the top, and the bunks down the side.
import ../art/sights { Landmark }
import ../game
import ../story/names

pub view Timetable(is_compact: Bool = false, children: view()) {
  live train = game.current.train()

  <div
    class="timetable"
    class.compact={is_compact}
    style.--legs={@train.legs}
    style.--tiers={@train.tiers}
    style.--rows={@train.bunks().size}
  >
    <Route/>
    <BunkLabels/>
    children()
  </div>
}

view Route() {
  <div class="route">
    <ol class="sights" aria-label="Sights">
      for sight in game.current.sights {
        <li>
          <svg viewBox="-60 -100 120 100" aria-hidden="true"><Landmark sight={sight}/></svg>
          <span>{sight.name}</span>
        </li>
      }
    </ol>
    <ol class="stations" aria-label="Stations">
      for station in game.current.stations { <li>{station}</li> }
    </ol>
  </div>
}

view BunkLabels() {
  <div class="bunk-labels" aria-hidden="true">
    for compartment in 0..game.current.train().compartments {
      <div class="compartment">
        <b>"{compartment + 1}"</b>
        for tier in reverse 0..game.current.train().tiers {
          <span>{names.tier(game.current, tier)}</span>
        }
      </div>
    }
  </div>
}
