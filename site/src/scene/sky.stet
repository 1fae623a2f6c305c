// The weather in the picture.
import ../words { storm_units }
import ./umbrella { is_under_canopy }

// Spreads the items of a row over 0..span so that they look random, but stay put between draws.
fn scatter(index: Int, span: Int) -> Int { (index * index * 37 + index * 101) % span }

pub view ClearSky(is_night: Bool, is_hot: Bool, is_hidden: Bool) {
  <g class="heavens" class.hidden-by-cloud={is_hidden}>
    if is_night {
      for star in 0..40 {
        <circle class="moon" cx={star * 23} cy={8 + scatter(star, 157)} r={1 + star % 2}/>
      }
      <path class="moon" d="M790 28a36 36 0 1 0 34 50 30 30 0 0 1-34-50Z"/>
    } else {
      <g class="sun" class.hot={is_hot}>
        <g class="rays">
          for ray in 0..12 { <path d="M-5-39 0-56 5-39Z" transform="rotate({ray * 30})"/> }
        </g>
        <circle r="33"/>
      </g>
      <g class="wisps">
        <Wisp x={130} y={78} size={0.8}/>
        <Wisp x={310} y={128} size={0.5}/>
        <Wisp x={620} y={66} size={0.6}/>
      </g>
    }
  </g>
}

pub view Clouds(units: Int) {
  <g class="cloud-bank" class.lowered={units > 0} class.thundery={units >= storm_units}>
    <g class="far">
      for i in 0..13 {
        <ellipse cx={i * 75} cy={6 + scatter(i, 23)} rx="56" ry="42"/>
      }
    </g>
    <g class="near">
      for i in 0..11 {
        <ellipse cx={20 + i * 88} cy={scatter(i + 3, 19) - 16} rx="60" ry="40"/>
      }
    </g>
  </g>
}

view Wisp(x: Int, y: Int, size: F64) {
  <path
    transform="translate({x} {y}) scale({size})"
    d="M-48 0a17 17 0 0 1 0-34 25 25 0 0 1 42-16 23 23 0 0 1 39 12 19 19 0 0 1 14 38Z"
  />
}

// Each streak is a dashed line, whose dashes slide down it.
pub view Rain(units: Int, is_stopped: Bool) {
  streaks = min(24 + units * 12, 150)

  <g class="rain" class.stopped={is_stopped} class.heavy={units >= storm_units}>
    for i in 0..streaks {
      x = 5 + i * 890 / (streaks - 1)
      bottom = if is_stopped and is_under_canopy(x) { 148 } else { 430 }
      <path d="M{x} {-scatter(i, 83)}V{bottom}"/>
    }
  </g>
}

pub view Lightning() {
  <path
    class="lightning"
    d="M292 50l-30 68h20l-26 74 62-92h-24l26-50ZM668 50l-22 54h16l-18 62 46-76h-18l18-40Z"
  />
}

pub view Flood(units: Int) {
  top = max(428 - units * 5, 292)

  <g class="flood">
    for layer in 0..2 {
      <path
        class="wave"
        d="M{-90 + layer * 30} {top + layer * 14}q15-8 30 0{"t30 0".repeat(36)}V440H-90Z"
      />
    }
  </g>
}
