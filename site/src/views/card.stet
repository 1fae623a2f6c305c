// The two sides of a weather card.
import ../rules/weather { Card, Day }
import ../words { card_name, signed, storm_units }

const most_drops = 15
const drops_in_row = 5

pub view CardFace(card: Card) {
  water = signed(Day { card, choice: :accept }.sky().water())

  <svg
    class="face {tone(card)}"
    viewBox="0 0 120 168"
    role="img"
    aria-label="{card_name(card)}, {water} water"
  >
    <rect class="paper" width="120" height="168" rx="10"/>
    <rect class="backdrop" x="7" y="7" width="106" height="126" rx="5"/>
    match card {
      :sun => <Sun rays={10}/>
      :scorcher => <Sun rays={20}/>
      :rain(units) => <RainCloud units={units}/>
    }
    <text class="water" x="13" y="28">{water}</text>
    <text class="name" x="60" y="155">{card_name(card)}</text>
  </svg>
}

pub fn tone(card: Card) -> Literal {
  match card {
    :sun => "sunny"
    :scorcher => "scorching"
    :rain(units) => if units >= storm_units { "stormy" } else { "rainy" }
  }
}

view Sun(rays: Int) {
  <g class="sun" transform="translate(60 76)">
    for ray in 0..rays {
      <path d="M-5-28 0-44 5-28Z" transform="rotate({ray * 360 / rays})"/>
    }
    <circle r="25"/>
    <path class="features" d="M-14-4q4-5 8 0M6-4q4-5 8 0M-8 8q8 8 16 0"/>
  </g>
}

view RainCloud(units: Int) {
  drops = min(units, most_drops)

  <path
    class="cloud"
    d="M32 80a15 15 0 0 1 0-30 19 19 0 0 1 31-12 17 17 0 0 1 27 13 14.5 14.5 0 0 1 0 29Z"
  />
  if units >= storm_units {
    <path class="features" d="M47 54l8 4M75 54l-8 4M52 62v1M70 62v1M55 73q6-6 12 0"/>
  } else {
    <path class="features" d="M47 60q4 4 8 0M67 60q4 4 8 0M57 70h8"/>
  }
  for drop in 0..drops {
    row = drop / drops_in_row
    in_row = min(drops_in_row, drops - row * drops_in_row)
    x = 60 + (drop % drops_in_row) * 16 - (in_row - 1) * 8
    <path class="drop" d="M{x} {86 + row * 15}l4 7a4.5 4.5 0 1 1-8 0Z"/>
  }
}

pub view CardBack() {
  <svg class="back" viewBox="0 0 120 168" aria-hidden="true">
    <rect class="paper" width="120" height="168" rx="10"/>
    <rect class="backdrop" x="7" y="7" width="106" height="154" rx="5"/>
    <rect class="stitching" x="13" y="13" width="94" height="142" rx="3"/>
    <path class="paper" d="M24 84a36 34 0 0 1 72 0q-9-9-18 0-9-9-18 0-9-9-18 0-9-9-18 0Z"/>
    <path class="handle" d="M60 44v68a7 7 0 0 1-14 0"/>
  </svg>
}
