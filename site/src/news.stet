// Puts what a day did to the village into words. A choice's preview and the report that follows it
// both come from here, so they can't disagree.
import ./rules/almanac { Occasion }
import ./rules/garden { Garden, hearts_per_crop }
import ./rules/summer { Night, Summer, outcome_of }
import ./rules/weather { Day }

// Bad news is the kind that earns no hearts.
pub data News { key text: Text, hearts: Int = 0 }

// What came of today's choice, if it has been made.
pub fn latest_news(summer: Summer) -> List<News> {
  day = summer.played_today() else return []
  var news = List<News>()
  if summer.almanac.occasion_on(summer.today()) is some(occasion) {
    is_happy = outcome_of(occasion, day) == :happy
    hearts = if is_happy { occasion.hearts } else { 0 }
    news.push(News { text: event_news(occasion, is_happy), hearts })
  }

  news + summer.gardens_ended_on(summer.today()).filter_map(garden_news)
}

table event_news(occasion: Occasion, is_happy: Bool) -> Str {
  :picnic    | true  => "A perfect picnic"
  :picnic    | false => "The picnic is sodden"
  :washday   | true  => "The washing dries"
  :washday   | false => "The washing is soaked"
  :cricket   | true  => "A full day's cricket"
  :cricket   | false => "Rain stops play"
  :fete      | true  => "The fête is a triumph"
  :fete      | false => "The fête is a washout"
  :duck_race | true  => "The ducks race home"
  :duck_race | false => "The ducks run aground"
  :wedding   | true  => "A lovely wedding"
  :wedding   | false => "The wedding is drenched"
}

fn garden_news(garden: Garden) -> News? {
  crop = garden.planting.crop.name
  match garden.health {
    :unplanted | :growing => none
    :picked => News { text: "The {crop} are picked", hearts: hearts_per_crop }
    :parched => News { text: "The {crop} dry out" }
    :drowned => News { text: "The {crop} drown" }
  }
}

pub fn rain_tonight(night: Night) -> Text {
  if night.rain == 0 { "No rain tonight" } else { "Rain tonight: {night.rain} in all" }
}

pub fn losses_tonight(night: Night) -> List<News> {
  night.drowned.map(garden => News { text: "The {garden.planting.crop.name} drown tonight" })
}

pub fn diary_entry(day: Day) -> Text {
  match (day.card, day.choice) {
    (:rain(units), :umbrella) =>
      "The cloud slinks back into the deck, and it's carrying {units + 1} now."
    (:rain(units), :accept) =>
      "You let {units.with_noun("unit", "units")} of rain fall on the village."
    (:sun | :scorcher, :umbrella) => "The village spends the day in the shade of your umbrella."
    (:sun, :accept) => "The sun shines all day, and the gardens drink."
    (:scorcher, :accept) => "The lanes shimmer, and the gardens gulp."
  }
}
