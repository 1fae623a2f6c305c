// The umbrella, which stands in the middle of the green.

const pole_x = 450

// Where each rib ends, measured sideways from the pole.
const ribs = [-420, -335, -215, -75, 75, 215, 335, 420]

pub fn is_under_canopy(x: Int) -> Bool { (x - pole_x).abs() < ribs[0].abs() }

pub view Umbrella(is_open: Bool) {
  <g transform="translate({pole_x} 30)">
    <path class="pole" d="M0-16V290"/>
    <path class="handle" d="M0 280v34a13 13 0 0 0 26 0v-4"/>
    <g class="canopy" class.open={is_open}>
      for i in 1..ribs.size {
        (left, right) = (ribs[i - 1], ribs[i])
        <path
          class.pale={i % 2 == 0}
          d="M0 0Q{left * 4 / 5} 0 {left} 138Q{(left + right) / 2} 106 {right} 138Q{right * 4 / 5} 0 0 0Z"
        />
      }
    </g>
  </g>
}
