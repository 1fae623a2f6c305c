// The whole summer: what's planned for each day, and what became of it.
import icons { Icon }
import ../rules/almanac { Event, days_in_summer }
import ../rules/garden { Garden, hearts_per_crop }
import ../rules/summer { Outcome, Summer }
import ../words { occasion_name, short_date }
import ./marks { CardChip, Hearts, OccasionIcon }

pub view Calendar(summer: Summer) {
  gardens = summer.gardens()

  <section class="panel calendar">
    <header>
      <h2>"July"</h2>
      <p>"Duck races need rain. Every other event needs a dry day."</p>
    </header>
    <ol>
      for day in 0..days_in_summer {
        <li
          class="day-{day + 1}"
          class.past={day < summer.diary.size}
          aria-current={if day == summer.today() { "date" } else { "false" }}
        >
          <Date summer={summer} day={day}/>
          if summer.almanac.occasion_on(day) is some(occasion) {
            <Entry outcome={summer.outcome(Event { day, occasion })} hearts={occasion.hearts}>
              <OccasionIcon occasion={occasion}/>
              <span class="name">{occasion_name(occasion)}</span>
            </Entry>
          }
          if gardens.first_where(garden => garden.planting.last_day == day) is some(ripe) {
            <Entry outcome={harvest_outcome(ripe)} hearts={hearts_per_crop}>
              <Icon name={icons.sprout}/>
              <span class="name crop">{ripe.planting.crop.name}</span>
            </Entry>
          }
        </li>
      }
    </ol>
    <p class="last-night">
      <Icon name={icons.moon}/>
      "On the last night the umbrella is put away, and all the rain left in the deck falls at once. "
      "Then the late crops are picked."
    </p>
  </section>
}

fn harvest_outcome(garden: Garden) -> Outcome {
  match garden.health {
    :unplanted | :growing => :upcoming
    :picked => :happy
    :parched | :drowned => :spoiled
  }
}

view Date(summer: Summer, day: Int) {
  <div class="date">
    <h3>{short_date(day)}</h3>
    if summer.diary.get(day) is some(played) {
      if played.choice == :umbrella {
        <span class="sheltered" role="img" aria-label="Umbrella up against">
          <Icon name={icons.umbrella}/>
        </span>
      }
      <CardChip card={played.card}/>
    }
  </div>
}

view Entry(outcome: Outcome, hearts: Int, children: view()) {
  <p class="entry is-{outcome.name}">
    children()
    <Hearts count={hearts}/>
    if outcome != :upcoming {
      <span class="sr-only">
        if outcome == :happy { "won" } else { "lost" }
      </span>
    }
  </p>
}
