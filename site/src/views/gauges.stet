// A label for each bed, with its crop's water and its printed limits.
import ../rules/almanac { last_night }
import ../rules/garden { Garden }
import ../rules/summer { Summer }
import ../rules/weather { Choice }
import ../words { short_date }

// Every gauge has the same scale, which runs a little past the widest limits.
const lowest_mark = -2
const highest_mark = 26
const unit_width = 6
const gauge_width = (highest_mark - lowest_mark) * unit_width

pub view Gauges(summer: Summer) {
  previews = if summer.stage is :turned(_) {
    Choice.all.map(choice => (choice, (copy summer).after(choice).beds()))
  } else {
    []
  }

  <ul class="gauges" aria-label="Gardens">
    for bed, garden in summer.beds() key garden.planting.crop.name {
      <li class="panel bed-{bed}" class.wilted={garden.is_wilted()}>
        <h3>{garden.planting.crop.name}</h3>
        <p class="state">{state(garden)}</p>
        <Gauge
          garden={garden}
          previews={previews.map(((choice, beds)) => (choice, beds[bed].water))}
        />
      </li>
    }
  </ul>
}

fn state(garden: Garden) -> Text {
  last_day = garden.planting.last_day
  match garden.health {
    :parched => "Dried out"
    :drowned => "Drowned"
    :picked => "Picked"
    :unplanted | :growing if last_day == last_night => "Ripe after the last night"
    :unplanted | :growing => "Ripe after {short_date(last_day)}"
  }
}

fn position(water: Int) -> Int {
  (water.clamp(lowest_mark, highest_mark) - lowest_mark) * unit_width
}

// `previews` has the water that each choice would leave.
view Gauge(garden: Garden, previews: List<(Choice, Int)>) {
  crop = garden.planting.crop
  (dry, wet) = (position(crop.dry_limit), position(crop.wet_limit))

  <svg
    viewBox="0 0 {gauge_width} 52"
    role="img"
    aria-label="Water {garden.water}. Wilts at {crop.dry_limit} or {crop.wet_limit}."
  >
    <rect class="too-dry" y="27" width={dry + unit_width} height="10" rx="5"/>
    <rect
      class="too-wet"
      x={wet - unit_width}
      y="27"
      width={gauge_width - wet + unit_width}
      height="10"
      rx="5"
    />
    <rect class="safe" x={dry} y="27" width={wet - dry} height="10"/>
    for mark in crop.dry_limit..=crop.wet_limit { <path class="mark" d="M{position(mark)} 27v10"/> }
    <text class="limit dry" y="50">"dries at {crop.dry_limit}"</text>
    <text class="limit wet" x={gauge_width} y="50">"drowns at {crop.wet_limit}"</text>
    if not garden.is_wilted() {
      for (choice, water) in previews key choice.name {
        <circle class="preview if-{choice.name}" cx={position(water)} cy="32" r="4"/>
      }
    }
    <g class="needle" style.translate="{position(garden.water)}px">
      <path d="M0 28-8 19a11 11 0 1 1 16 0Z"/>
      <text y="15.5">"{garden.water}"</text>
    </g>
  </svg>
}
