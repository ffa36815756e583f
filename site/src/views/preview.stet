// The carriage as the player has filled it, on the leg that they last pointed at.
import ../art/carriage { Carriage, Sleeper }
import ../art/scenery { Hills, Sky, Track }
import ../game
import ../pen

pub view Preview() {
  train = game.current.train()
  distance = F64(pen.leg) + 0.5
  caption =
    "Your list, from {game.current.stations[pen.leg]} to {game.current.stations[pen.leg + 1]}"

  <figure class="preview">
    <svg viewBox="0 0 900 350" role="img" aria-label="A cutaway of the carriage">
      <Sky night={distance / F64(train.legs)}/>
      <Hills distance={distance} route={game.current.sights}/>
      <Track distance={distance}/>
      <Carriage train={train} distance={distance}>
        for passenger, bar in pen.shown.board.bars key passenger {
          if bar is some(stay) and stay.covers(pen.leg) {
            <Sleeper
              train={train}
              bunk={stay.bunk}
              character={game.current.cast[passenger]}
              is_asleep={passenger != pen.selected}
            />
          }
        }
      </Carriage>
    </svg>
    <figcaption>{caption}</figcaption>
  </figure>
}
