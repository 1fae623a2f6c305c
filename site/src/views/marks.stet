// Small marks that are used all over the page.
import icons { Icon }
import ../rules/almanac { Occasion }

pub view OccasionIcon(occasion: Occasion) {
  match occasion {
    :picnic => <Icon name={icons.sandwich}/>
    :washday => <Icon name={icons.shirt}/>
    :cricket => <Icon name={icons.trophy}/>
    :fete => <Icon name={icons.tent}/>
    :duck_race => <Icon name={icons.bird}/>
    :wedding => <Icon name={icons.church}/>
  }
}

pub view Hearts(count: Int) {
  <span class="hearts" role="img" aria-label={count.with_noun("heart", "hearts")}>
    {"♥".repeat(count)}
  </span>
}
