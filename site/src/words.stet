// What the page calls things.
import unicode
import ./rules/almanac { Occasion, days_in_week, last_night }
import ./rules/rival { Rival }
import ./rules/weather { Card }

const weekdays: List<Text> = [
  "Monday", "Tuesday", "Wednesday", "Thursday", "Friday", "Saturday", "Sunday",
]

// From this many units, rain is drawn and forecast as a storm.
pub const storm_units = 6

pub fn long_date(day: Int) -> Text {
  if day == last_night { "The last night" } else { "{weekdays[day % days_in_week]} {day + 1} July" }
}

pub fn short_date(day: Int) -> Text {
  if day == last_night { return long_date(day) }
  "{weekdays[day % days_in_week].first_bytes(3)} {day + 1}"
}

pub fn signed(number: Int) -> Text {
  if number < 0 { "−{-number}" } else { "+{number}" }
}

pub fn card_name(card: Card) -> Str {
  match card {
    :sun => "Sunshine"
    :scorcher => "Scorcher"
    :rain(1) => "Drizzle"
    :rain(2..=3) => "Shower"
    :rain(4..=5) => "Downpour"
    :rain(6..=9) => "Storm"
    :rain(10..=14) => "Tempest"
    :rain(_) => "Deluge"
  }
}

pub table occasion_name(occasion: Occasion) -> Str {
  :picnic    => "Picnic"
  :washday   => "Washday"
  :cricket   => "Cricket"
  :fete      => "Fête"
  :duck_race => "Duck race"
  :wedding   => "Wedding"
}

pub fn wish(occasion: Occasion) -> Str {
  if occasion.needs_rain { "needs rain" } else { "needs a dry day" }
}

pub fn rival_name(rival: Rival, is_first_word: Bool = false) -> Text {
  :friend(typed) = rival else return if is_first_word { "The Verger" } else { "the Verger" }
  shown_name(typed, is_first_word: is_first_word)
}

// How a name is shown, whether it came from a link, a save or the record book.
pub fn shown_name(written: Str, is_first_word: Bool = false) -> Text {
  name = without_direction_controls(written)
  if name != "" { name } else if is_first_word { "A friend" } else { "a friend" }
}

// Leaves out what would break out of a <bdi>, and reorder the text beyond it. `tidy_name` only
// trims and cuts a name, so links and saves can still have these characters.
fn without_direction_controls(name: Str) -> Text {
  var kept = ""
  for character in name.chars {
    match character {
      // These open and close runs of one direction.
      '\u{202a}'..='\u{202e}' | '\u{2066}'..='\u{2069}' => {}
      // These end a paragraph, and so every run in it.
      '\n' | '\r' | '\u{1c}'..='\u{1e}' | '\u{85}' | '\u{2029}' => kept.push(' ')
      else => kept.push_char(character)
    }
  }

  unicode.trim(kept)
}

expect long_date(0) == "Monday 1 July" and short_date(27) == "Sun 28"
expect rival_name(:friend("\u{2069}\u{202e}Ann\u{2029}Lee")) == "Ann Lee"
expect rival_name(:friend("\u{202e} \u{202c}")) == "a friend"
expect rival_name(:friend("שרה 👩\u{200d}🌾")) == "שרה 👩\u{200d}🌾"
