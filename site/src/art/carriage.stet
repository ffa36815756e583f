// The cutaway carriage, and the rest of its train.
import ../rules/stay { Bunk, Train }
import ../story/cast { Character }
import ./people { Head }

const compartment_width = 190
const end_width = 48
const ceiling = 146
const floor = 290

// The carriage's front is always here, behind the engine, and a longer one reaches further back.
const front = 690

const claret = "#7c2733"
const brass = "#e6bf6c"
const wood = "#5b3722"
const iron = "#262838"

fn rear(train: Train) -> Int {
  front - 2 * end_width - train.compartments * compartment_width
}

fn compartment_left(train: Train, compartment: Int) -> Int {
  rear(train) + end_width + compartment * compartment_width
}

// The pillow's end of the top of a bunk's mattress.
pub fn bunk_corner(train: Train, bunk: Bunk) -> (Int, Int) {
  (compartment_left(train, bunk.compartment) + 6, floor - 13 - bunk.tier * (138 / train.tiers))
}

// Its children are the people in it, who rock along with it.
pub view Carriage(train: Train, distance: F64, children: view()) {
  left = rear(train)

  <path d="M0 287h720" stroke={iron} stroke-width="6"/>
  <g transform="translate({left - 8})"><NextCarriage distance={distance}/></g>
  <Engine distance={distance}/>
  for x in [left + 50, left + 88, front - 88, front - 50] {
    <Wheel x={x} radius={15} distance={distance}/>
  }
  <g class="rocks">
    <path d="M{left - 3} 140q6-20 40-20H{front - 37}q34 0 40 20z" fill="#d9d2c3"/>
    <rect x={left} y="138" width={front - left} height="164" rx="4" fill={claret}/>
    <path d="M{left + 4} 296H{front - 4}" stroke={brass} stroke-width="1.5"/>
    for x in [left + 8, front - end_width + 8] {
      <rect x={x} y="166" width="32" height="122" rx="4" fill="none" stroke={brass}/>
      <rect x={x + 6} y="176" width="20" height="44" rx="10" fill="#ffd98a"/>
    }
    for compartment in 0..train.compartments {
      <g class="room" transform="translate({compartment_left(train, compartment)} {ceiling})">
        <Room number={compartment + 1}/>
      </g>
    }
    for row, bunk in train.bunks() key row {
      (x, y) = bunk_corner(train, bunk)
      <g class="bed" transform="translate({x} {y})"><Bed/></g>
    }
    children()
  </g>
}

view Room(number: Int) {
  <rect
    width={compartment_width}
    height={floor - ceiling}
    fill="#c8925a"
    stroke={wood}
    stroke-width="5"
  />
  <path d="M8 72h176" stroke="#bd854e" stroke-width="139" stroke-dasharray="9 9"/>
  <g transform="translate(166 2)">
    <g class="swings">
      <path d="M-8 20L-19 130h38L8 20z" fill="#fff0b8" opacity=".22"/>
      <circle cy="21" r="5" fill="#fff6d0"/>
      <path d="M-1 0h2v10h4l6 11h-22l6-11h4z" fill="#27614b"/>
    </g>
  </g>
  <path
    d="M156 142V46m20 0v96M156 56h20m-20 18h20m-20 18h20m-20 18h20m-20 18h20"
    stroke={wood}
    stroke-width="2.5"
  />
  <circle cx="95" cy="-12" r="11" fill={brass} stroke={wood} stroke-width="1.5"/>
  <text x="95" y="-7" font-size="15">"{number}"</text>
}

view Bed() {
  <rect x="-4" y="6" width="150" height="5" fill={wood}/>
  <rect width="142" height="7" rx="3" fill="#fbf4e4"/>
  <rect x="3" y="-8" width="38" height="10" rx="5" fill="#fff"/>
}

pub view Sleeper(train: Train, bunk: Bunk, character: Character, is_asleep: Bool) {
  (x, y) = bunk_corner(train, bunk)

  <g class="sleeper" data-passenger={character.name} transform="translate({x} {y})">
    <g transform="translate(29 -15) rotate({if is_asleep { -40 } else { -8 }}) scale({if train.tiers == 2 { 1.4 } else { 1.15 }})">
      <Head character={character} is_asleep={is_asleep}/>
    </g>
    <path d="M38 7Q36-19 58-19q30 0 56 6q16-12 24-2l4 22z" fill={character.color} stroke="#0004"/>
    <path d="M42 5Q40-12 50-17" fill="none" stroke="#fff" stroke-width="6" stroke-linecap="round"/>
    <text x="93" y="1" font-size="14">{character.title}</text>
    if is_asleep {
      <path class="snores" d="M52-28h6l-6 6h6" fill="none" stroke="#fff" stroke-width="1.5"/>
    }
  </g>
}

view Wheel(x: Int, radius: Int, distance: F64) {
  <g
    class="glides"
    transform="translate({x} {324 - radius}) rotate({distance * 36000.0 / F64(radius)})"
    stroke="#7d84a3"
    stroke-width="2"
  >
    <circle r={radius - 1} fill={iron}/>
    for angle in [0, 60, 120] {
      <path d="M{-radius} 0H{radius}" transform="rotate({angle})"/>
    }
  </g>
}

view NextCarriage(distance: F64) {
  for x in [-88, -50] { <Wheel x={x} radius={15} distance={distance}/> }
  <g class="bobs">
    <path d="M-220 120H-40q34 0 40 20h-220z" fill="#8d8a95"/>
    <rect x="-220" y="138" width="218" height="164" rx="4" fill="#4f1f30"/>
    <path d="M-220 296H-6M-220 240H-6" stroke={brass} opacity=".5"/>
    for x in [-190, -128, -66] {
      <rect x={x} y="172" width="42" height="50" rx="6" fill="#d9a95c"/>
    }
  </g>
}

view Engine(distance: F64) {
  <g class="bobs">
    for puff in 0..4 {
      <circle
        class="puffs"
        cx="848"
        cy="168"
        r="11"
        fill="#e8ebf7"
        style.animation-delay="{puff * -700}ms"
      />
    }
    <path
      d="M840 222l-5-46h26l-5 46zM698 278h178l18 36h-30l-6-22H698zM696 172q36-14 74 0v6h-74z"
      fill="#3a3d55"
    />
    <path d="M788 220v-10a11 11 0 0 1 22 0v10z" fill={brass}/>
    <path d="M702 178h62v40h98q16 0 16 30t-16 30H702z" fill="#27614b"/>
    <path
      d="M778 218v60m42-60v60m38-60v60M710 238h46v32h-46z"
      fill="none"
      stroke={brass}
      stroke-width="1.5"
    />
    <rect x="715" y="188" width="36" height="36" rx="7" fill="#ffd98a"/>
    <path d="M878 242l22-10v32l-22-10z" fill="#fff0b8" opacity=".7"/>
  </g>
  for x in [732, 790] { <Wheel x={x} radius={26} distance={distance}/> }
  <Wheel x={840} radius={15} distance={distance}/>
}
