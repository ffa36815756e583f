// The country that the train runs through, in a picture that's 900 wide and 350 high. Everything is
// placed by `distance`, which is how many legs the train has come.
import math { pi }
import ../story/cast { Sight }
import ./sights { Landmark }

// The ground beside the track moves this far in one leg, and things further off move less.
pub const leg_width = 2400.0

// The night runs from dusk at 0 to dawn at 1.
pub view Sky(night: F64) {
  <rect width="900" height="350" fill="#1c2654"/>
  <Glow top="#3d3577" bottom="#f08a5d" opacity={max(0.0, 1.0 - night * 3.5)}/>
  for star in 0..46 {
    <circle
      cx={(star * 397 + 40) % 900}
      cy={star * star * 31 % 130 + 6}
      r={if star % 5 == 0 { 1.5 } else { 0.8 }}
      fill="#fff8e0"
    />
  }
  <Glow top="#6d8fcf" bottom="#ffd39b" opacity={max(0.0, night * 3.5 - 2.5)}/>
  <g
    class="glides"
    transform="translate({110.0 + 680.0 * night} {70.0 - 42.0 * (night * pi).sin()})"
  >
    <circle r="27" fill="#fff3c9" opacity=".08"/>
    <path d="M4-16a16.5 16.5 0 1 0 12 22A14 14 0 0 1 4-16z" fill="#fff3c9"/>
  </g>
}

// The light deepens toward the horizon in bands, as on an old railway poster.
view Glow(top: Literal, bottom: Literal, opacity: F64) {
  <g class="glides" opacity={opacity}>
    <rect width="900" height="350" fill={top}/>
    for band in 1..10 {
      <rect y={band * 14} width="900" height="200" fill={bottom} opacity=".17"/>
    }
  </g>
}

// Each sight stands on a hill of its own, and is behind the carriage halfway along its leg.
pub view Hills(distance: F64, route: [Sight]) {
  <g class="glides" transform="translate({-distance * 220.0})" fill="#303a70">
    for tile in 0..3 {
      <path d="M{tile * 900} 350V150l90-52 70 44 110-66 120 78 80-36 90 40 120-74 110 58 50-22 61 30V350z"/>
    }
  </g>
  <g class="glides" transform="translate({450.0 - distance * 1200.0})" color="#111736">
    for leg, sight in route key leg {
      <g transform="translate({leg * 1200 + 600} 112)">
        <Landmark sight={sight}/>
        <path
          d="M-601 240V100C-300 100-220-2-60-2H60C220-2 300 100 601 100V240z"
          fill="currentColor"
        />
      </g>
    }
  </g>
}

pub view Track(distance: F64) {
  <path d="M0 322h900v28H0z" fill="#0b0f26"/>
  <path
    d="M0 330h900"
    stroke="#453a4d"
    stroke-width="6"
    stroke-dasharray="18 42"
    stroke-dashoffset={distance * leg_width}
  />
  <path d="M0 325.5h900" stroke="#8f96b3" stroke-width="3"/>
}
