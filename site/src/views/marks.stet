// Small marks that are used all over the page.
import icons { Icon }
import ../rules/almanac { Occasion }
import ../rules/weather { Card }
import ../words { card_name }
import ./card { tone }

pub view OccasionIcon(occasion: Occasion) {
  match occasion {
    :picnic => <Icon name={icons.sandwich}/>
    :washday => <Icon name={icons.shirt}/>
    :cricket => <Icon name={icons.trophy}/>
    :fete => <Icon name={icons.tent}/>
    :duck_race => <Icon name={icons.bird}/>
    :wedding => <Icon name={icons.church}/>
  }
}

pub view Hearts(count: Int) {
  <span class="hearts" role="img" aria-label={count.with_noun("heart", "hearts")}>
    {"♥".repeat(count)}
  </span>
}

pub view CardChip(card: Card) {
  label = if card is :rain(units) { "Rain {units}" } else { "{card_name(card)}" }

  <span class="card-chip {tone(card)}" role="img" aria-label={label}>
    match card {
      :sun => <Icon name={icons.sun}/>
      :scorcher => <Icon name={icons.flame}/>
      :rain(units) => {
        <Icon name={icons.droplet}/>
        "{units}"
      }
    }
  </span>
}
