// The passengers' faces. A head is drawn round the origin, with a radius of 10.
import ../story/cast { Character }

const ink = "#2b2233"

table skin(character: Character) -> Literal {
  :astronomer or :nurse or :judge          => "#a8704a"
  :chef or :florist or :pilot or :magician => "#dba57a"
  else                                     => "#f4cfae"
}

pub view Portrait(character: Character) {
  <svg
    class="portrait"
    viewBox="-19 -23 38 38"
    aria-hidden="true"
    style.background-color={character.color}
  >
    <path d="M-14 18q1-9 14-9t14 9z" fill={ink} opacity=".75"/>
    <Head character={character}/>
  </svg>
}

pub view Head(character: Character, is_asleep: Bool = false) {
  <circle r="10" fill={skin(character)}/>
  <Costume character={character}/>
  <g fill="none" stroke={ink} stroke-linecap="round">
    if is_asleep {
      <path d="M-5.5 1q1.8 2 3.6 0m3.8 0q1.8 2 3.6 0"/>
    } else {
      <path d="M-3.7 .6v.6m7.4-.6v.6" stroke-width="2"/>
    }
    <path d="M-2 5.6q2 1.5 4 0" stroke-width=".9"/>
  </g>
}

view Costume(character: Character) {
  match character {
    :astronomer => {
      <path d="M-11-4Q-8-21 5-19Q13-17 15-7L10-10L11-4z" fill="#343c8f"/>
      <path d="M-1-15l1 2.5 2.7.2-2 1.8.6 2.6L-1-9.3l-2.3 1.4.6-2.6-2-1.8 2.7-.2z" fill="#ffe08a"/>
      <circle cx="15" cy="-6" r="2.2" fill="#ffe08a"/>
    }
    :beekeeper => {
      <path d="M-14-5h28l-3 17h-22z" fill="#fff" opacity=".45"/>
      <path d="M-17-4q2-4 8-4q0-9 9-9t9 9q6 0 8 4z" fill="#fff6dc"/>
      <path d="M-9-10h18v2.5h-18z" fill="#8a5a1e"/>
    }
    :chef => {
      <path d="M-9-5v-7a5 5 0 0 1 3-8a7 6 0 0 1 12 0a5 5 0 0 1 3 8v7z" fill="#fff"/>
      <path d="M0 3q-4-1-8 1q4 3 8 .5q4 2.5 8-.5q-4-2-8-1z" fill="#4a2c1c"/>
    }
    :detective => {
      <path d="M-16-3q2-4 7-5l2-9q7 3 14 0l2 9q5 1 7 3q-16 3-32 2z" fill="#6b4f35"/>
      <path d="M-8.5-10.5h17l.7 3h-18.4z" fill={ink}/>
    }
    :florist => {
      <path d="M-13 10Q-15-13 0-13T13 10L9 8Q10-3 0-6Q-10-3-9 8z" fill="#7a3b22"/>
      for flower in [(-8, -9), (0, -13), (8, -9)] key flower.0 {
        <circle
          cx={flower.0}
          cy={flower.1}
          r="2.7"
          fill="#f7b731"
          stroke="#fff"
          stroke-width="2.4"
        />
      }
    }
    :judge => {
      <path d="M-11-3a11 11 0 0 1 22 0q-11-5-22 0z" fill="#fff"/>
      <path
        d="M-11-2h-1m1 5h-1.5m1.5 5h-2M11-2h1m-1 5h1.5M11 8h2"
        stroke="#fff"
        stroke-width="5"
        stroke-linecap="round"
      />
    }
    :librarian => {
      <path
        d="M-10.5 1Q-12-11-4-12a5 5 0 1 1 8 0Q12-11 10.5 1Q8-5 0-7Q-8-5-10.5 1z"
        fill="#77707c"
      />
      <circle cx="-4" cy="1" r="3.5" fill="none" stroke="#8c2f39"/>
      <circle cx="4" cy="1" r="3.5" fill="none" stroke="#8c2f39"/>
    }
    :magician => {
      <path d="M-14-4v-3h6l-1-14h18l-1 14h6v3z" fill={ink}/>
      <path d="M-8.2-11h16.4l-.2 3.5h-16z" fill="#d6455d"/>
    }
    :nurse => {
      <path d="M-11 5Q-14-12 0-12T11 5Q9-4 3-6Q-9-4-11 5z" fill={ink}/>
      <path d="M-7-8l-3-8q10-4 20 0l-3 8z" fill="#fff"/>
      <path d="M0-16v6m-3-3h6" stroke="#2a9d74" stroke-width="2"/>
    }
    :pilot => {
      <path d="M-12 8Q-14-14 0-14T12 8H8.5V-4h-17V8z" fill="#74452a"/>
      <circle cx="-4.5" cy="-8" r="3.6" fill="#bfe6f5" stroke="#f3dca6" stroke-width="1.4"/>
      <circle cx="4.5" cy="-8" r="3.6" fill="#bfe6f5" stroke="#f3dca6" stroke-width="1.4"/>
    }
    :sailor => {
      <path d="M-10 0Q-11 14 0 14T10 0Q8 9 0 8.5Q-8 9-10 0z" fill="#c4622d"/>
      <path d="M-10-7l-3-6q13-6 26 0l-3 6z" fill="#fff"/>
      <path d="M-10-8h20v3.5h-20z" fill="#23407a"/>
      <circle cy="-17" r="2.3" fill="#d6455d"/>
    }
    :violinist => {
      <path d="M-13 8Q-14-11 0-11T13 8H8.5V-3Q0-2-8.5-4V8z" fill={ink}/>
      <path d="M-14-6Q-13-16 0-16v-3h2v3Q12-15 11-9z" fill="#a31f3a"/>
    }
  }
}
