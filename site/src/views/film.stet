// The solution, played from dusk to dawn.
import icons { Icon }
import ../art/carriage { Carriage, Sleeper }
import ../art/people { Portrait }
import ../art/scenery { Hills, Sky, Track }
import ../art/station { Platform, Traveler }
import ../game
import ../rules/remark { Remark }
import ../story/script { Frame }
import ./grid { SolutionGrid }
import ./remarks { SpeakerAndQuote }
import ./timetable { Timetable }

live train = game.current.train()
live journey = game.current.puzzle.journey
live length = script.length_ms(@train)
live narration = script.narration(game.current.puzzle)

pub view Film() {
  var ms = 0
  var is_paused = Window.matches_media("(prefers-reduced-motion: reduce)")

  live is_over = @ms >= @length
  live is_playing = not @is_paused and not @is_over
  live frame = Frame.at(@ms)
  live line: Remark? = if @frame.is_moving() { @narration[@frame.station] } else { none }

  task roll {
    run while @is_playing

    var last = await Window.next_frame()
    loop {
      now = await Window.next_frame()

      // A hidden tab gets no frames, and shouldn't miss part of the film.
      @ms = min(@ms + (now - last).round().to_int_clamped(0, 250), @length)
      last = now
    }
  }

  fn toggle() {
    @is_paused = @is_playing
    if @is_over { @ms = 0 }
    if @ms == 0 { Window.scroll("cinema", 0, 0) }
  }

  // The carriage rocks harder as it gathers speed, and settles level at each station.
  <div
    class="film"
    class.rolling={@is_playing}
    style.--sway={min(1.3, 8.0 * @frame.run * (1.0 - @frame.run))}
  >
    <Picture frame={@frame} speaker={@line?.speaker}/>
    <Caption station={@frame.station} line={@line}/>
    <Timetable is_compact={true}><SolutionGrid distance={@frame.distance()}/></Timetable>
    <div class="controls">
      <button autofocus on.click={toggle()}>
        if @is_playing {
          <Icon name={icons.pause}/>"Pause"
        } else if @is_over {
          <Icon name={icons.rotate_ccw}/>"Replay"
        } else {
          <Icon name={icons.play}/>"Play"
        }
      </button>
      <input
        type="range"
        aria-label="Time"
        min="0"
        max={@length}
        step="100"
        value={@ms}
        on.input={(@ms, @is_paused) = (value, true)}
      />
    </div>
  </div>
}

// Whoever is speaking is the only one awake.
view Picture(frame: Frame, speaker: Size?) {
  live distance = frame.distance()

  <svg class="picture" viewBox="0 0 900 350" role="img" aria-label="The carriage on its way">
    <Sky night={@distance / F64(@train.legs)}/>
    <Hills distance={@distance} route={game.current.sights}/>
    <Track distance={@distance}/>
    <Carriage train={@train} distance={@distance}>
      for passenger, stay in @journey if frame.how_far_aboard(stay) == 1.0 key passenger {
        <Sleeper
          train={@train}
          bunk={stay.bunk}
          character={game.current.cast[passenger]}
          is_asleep={speaker != passenger}
        />
      }
    </Carriage>
    <NearestStop frame={frame}/>
  </svg>
}

view NearestStop(frame: Frame) {
  nearest = if frame.run < 0.5 { frame.station } else { frame.station + 1 }

  <g transform="translate({(F64(nearest) - frame.distance()) * scenery.leg_width})">
    <Platform name={game.current.stations[nearest]}/>
    for passenger, stay in @journey if stay.from == nearest or stay.to == nearest key passenger {
      aboard = frame.how_far_aboard(stay)
      if aboard < 1.0 {
        <Traveler
          train={@train}
          bunk={stay.bunk}
          character={game.current.cast[passenger]}
          is_boarding={stay.from == nearest}
          aboard={aboard}
        />
      }
    }
  </g>
}

view Caption(station: Int, line: Remark?) {
  <p class="caption" aria-live="polite">
    if line is some(remark) {
      <Portrait character={game.current.cast[remark.speaker]}/>
      <span><SpeakerAndQuote remark={remark}/></span>
    } else {
      <em>{script.announcement(game.current, station)}</em>
    }
  </p>
}
