// What the page calls things.
import ./rules/almanac { Occasion, days_in_week, last_night }
import ./rules/rival { Rival }
import ./rules/weather { Card }

const weekdays: List<Text> = [
  "Monday", "Tuesday", "Wednesday", "Thursday", "Friday", "Saturday", "Sunday",
]

// From this many units, rain is drawn and forecast as a storm.
pub const storm_units = 6

pub fn long_date(day: Int) -> Text {
  if day == last_night { "The last night" } else { "{weekdays[day % days_in_week]} {day + 1} July" }
}

pub fn short_date(day: Int) -> Text {
  if day == last_night { return long_date(day) }
  "{weekdays[day % days_in_week].first_bytes(3)} {day + 1}"
}

pub fn signed(number: Int) -> Text {
  if number < 0 { "−{-number}" } else { "+{number}" }
}

pub fn card_name(card: Card) -> Str {
  match card {
    :sun => "Sunshine"
    :scorcher => "Scorcher"
    :rain(1) => "Drizzle"
    :rain(2..=3) => "Shower"
    :rain(4..=5) => "Downpour"
    :rain(6..=9) => "Storm"
    :rain(10..=14) => "Tempest"
    :rain(_) => "Deluge"
  }
}

pub table occasion_name(occasion: Occasion) -> Str {
  :picnic    => "Picnic"
  :washday   => "Washday"
  :cricket   => "Cricket"
  :fete      => "Fête"
  :duck_race => "Duck race"
  :wedding   => "Wedding"
}

pub fn wish(occasion: Occasion) -> Str {
  if occasion.needs_rain { "needs rain" } else { "needs a dry day" }
}

pub fn rival_name(rival: Rival, is_first_word: Bool = false) -> Str {
  match rival {
    :verger => if is_first_word { "The Verger" } else { "the Verger" }
    :friend("") => if is_first_word { "A friend" } else { "a friend" }
    :friend(name) => name
  }
}

expect long_date(0) == "Monday 1 July" and short_date(27) == "Sun 28"
