// A station's platform, which is in front of the train, and the people who get on or off there.
import math { pi }
import ../rules/stay { Bunk, Train }
import ../story/cast { Character }
import ./carriage
import ./people { Head }

pub view Platform(name: Str) {
  <path d="M-80 334H980v16H-80z" fill="#5d5870"/>
  <path d="M-80 334H980" stroke="#e9dcb8" stroke-width="3"/>
  <path d="M748 96v246M868 96v246" stroke="#14172b" stroke-width="5"/>
  <rect
    x="732"
    y="58"
    width="152"
    height="44"
    rx="22"
    fill="#f8f0dd"
    stroke="#8c2f39"
    stroke-width="5"
  />
  <text x="808" y="89" font-size="26" font-weight="700" text-anchor="middle" fill="#2b2233">
    {name}
  </text>
}

// Someone on their feet, who hops from the platform to their bunk as `aboard` goes from 0 to 1.
// Each bunk has one place on the platform for boarding and one for leaving, so nobody is hidden.
pub view Traveler(train: Train, bunk: Bunk, character: Character, is_boarding: Bool, aboard: F64) {
  (bunk_x, bunk_y) = carriage.bunk_corner(train, bunk)
  platform_x = bunk_x + 10 + bunk.tier * 31 + if is_boarding { 95 } else { 0 }
  x = between(platform_x, bunk_x + 50, aboard)
  y = between(346, bunk_y + 6, aboard) - 36.0 * (aboard * pi).sin()

  <g class="traveler" transform="translate({x} {y}) rotate({-50.0 * aboard * aboard})">
    <path d="M-4 0v-12M4 0v-12" stroke="#1b1624" stroke-width="5" stroke-linecap="round"/>
    <path d="M-11-9Q-11-33 0-33T11-9z" fill={character.color} stroke="#0005"/>
    <path d="M6-16h14v11H6zM10-16v-3h6v3" fill="#8a5a2e" stroke="#3d2614"/>
    <g transform="translate(0 -41) scale(1.1)"><Head character={character}/></g>
  </g>
}

fn between(from: Int, to: Int, share: F64) -> F64 { F64(from) + F64(to - from) * share }
