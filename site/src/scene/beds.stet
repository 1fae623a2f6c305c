// The four beds at the front of the picture, each above its gauge.
import ../rules/almanac { bed_count }
import ../rules/garden { Crop, Garden }

const plants_in_bed = 5
const bed_spacing = 900 / bed_count

pub view Bed(garden: Garden, today: Int) {
  planting = garden.planting
  ripeness = F64(today - planting.first_day + 1) / F64(planting.last_day - planting.first_day + 1)
  size = if garden.is_wilted() { 0.95 } else { 0.8 + 0.45 * ripeness }

  <g
    class="bed is-{garden.health.name}"
    transform="translate({planting.bed * bed_spacing + bed_spacing / 2} 408)"
  >
    <path class="soil" d="M-88-10H88l10 20H-98Z"/>
    <rect class="board" x="-99" y="8" width="198" height="9" rx="2"/>
    for i in 0..plants_in_bed {
      <g transform="translate({(i - plants_in_bed / 2) * 36} 3)">
        <g class="plant" style.scale="{size}"><Plant crop={planting.crop}/></g>
      </g>
    }
    if garden.health == :picked { <Basket crop={planting.crop}/> }
  </g>
}

view Basket(crop: Crop) {
  for x in [-16, 16, 0] { <g transform="translate({x} -12)"><Plant crop={crop}/></g> }
  <path class="basket" d="M-34-16h68l-7 22h-54ZM-31-8h62M-29-1h58M-16-16l2 22M0-16V6M16-16 14 6"/>
}

view Plant(crop: Crop) {
  match crop {
    :lettuces => {
      <path class="leaf" d="M-9 0a8 8 0 0 1-4-14 8 8 0 0 1 13-6 8 8 0 0 1 13 6A8 8 0 0 1 9 0Z"/>
      <circle fill="#c9e88f" cy="-9" r="8"/>
      <path class="stem" d="M0-1q-5-7 1-14"/>
    }
    :strawberries => {
      <path class="leaf" d="M0 0a10 10 0 1 1-7-17 8 8 0 1 1 14 0A10 10 0 1 1 0 0Z"/>
      <path fill="#ef3e4a" d="M-13-9q5-4 9 0-1 8-4 9-4-1-5-9M4-11q5-4 9 0-1 8-4 9-4-1-5-9"/>
      <circle fill="#ffd84f" stroke="white" stroke-width="2.5" cy="-20" r="2.5"/>
    }
    :peas => {
      <path stroke="#b98d52" stroke-width="2" d="M-8 0 2-40M8 0-2-40"/>
      <path class="stem" d="M0 0q-14-8 0-15t-2-18"/>
      <path class="leaf" d="M3-28q12 4 9 19-9-5-9-19M-3-22q-12 2-11 17 9-4 11-17"/>
      <circle fill="white" cx="-3" cy="-32" r="3"/>
    }
    :lupins => {
      <path class="stem" d="M0 0-6-16M0 0 7-13M0 0-13-7M0 0 13-6"/>
      <path fill="#8458c4" d="M-7-42q9 24 1 28-11-2-1-28"/>
      <path fill="#e07ab8" d="M9-35q7 21-2 24-9-3 2-24"/>
    }
    :tomatoes => {
      <path class="stem" d="M0 0v-38"/>
      <path class="leaf" d="M0-26q-6-12-15-6 6 8 15 6 7-13 15-7-5 9-15 7M0-8q8-10 15-4Q9-5 0-8"/>
      for (x, y) in [(-7, -10), (6, -19), (-5, -22)] key x {
        <circle fill="#e8432e" cx={x} cy={y} r="5"/>
      }
    }
    :pumpkins => {
      <path class="leaf" d="M0-15q2-15 15-10-3 11-15 10"/>
      <ellipse fill="#e87d1e" cy="-9" rx="14" ry="10"/>
      <ellipse fill="#f79d3b" cy="-9" rx="6" ry="10"/>
      <path class="stem" d="M0-17q0-6-5-7"/>
    }
    :sunflowers => {
      <path class="stem" d="M0 0v-30"/>
      <path class="leaf" d="M0-8q-4-11-13-8 3 9 13 8M0-13q5-10 13-7-3 9-13 7"/>
      for turn in 0..4 {
        <ellipse fill="#ffcf2e" rx="12" ry="3.6" transform="translate(0 -33) rotate({turn * 45})"/>
      }
      <circle fill="#6b4423" cy="-33" r="5"/>
    }
    :carrots => {
      <path
        class="leaf"
        d="M0-10q-13-6-13-18Q-4-25 0-10q-7-14 0-24 7 10 0 24 4-15 13-18Q13-16 0-10"
      />
      <path fill="#f58220" d="M-4 1-6-9q6-6 12 0L4 1Z"/>
    }
  }
}
