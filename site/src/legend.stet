// How the village remembers a summer that's over.
import ./rules/almanac { last_night }
import ./rules/summer { Storm, Summer }
import ./words { card_name, occasion_name, storm_units }

pub fn verdict(hearts: Int) -> Str {
  match hearts {
    0..=30 => "The parish would like a word"
    31..=38 => "Mustn't grumble"
    39..=45 => "A thoroughly decent summer"
    46..=51 => "A summer for the postcards"
    else => "They're putting up a statue"
  }
}

pub fn storm_name(summer: Summer, storm: Storm) -> Text {
  kind = card_name(:rain(storm.units))
  the = if storm.units >= storm_units { "The Great" } else { "The" }
  if storm.day == last_night { return "{the} Last Night {kind}" }
  occasion =
    summer.almanac.occasion_on(storm.day) else return "{the} {kind} of {storm.day + 1} July"
  "{the} {occasion_name(occasion)} {kind}"
}

pub fn storm_story(summer: Summer, storm: Storm) -> Text {
  date = if storm.day == last_night { "the last night" } else { "{storm.day + 1} July" }
  fall = "{storm.units.with_noun("unit", "units")} fell on {date}"
  drowned = summer.gardens_ended_on(storm.day).filter(garden => garden.health == :drowned)
  if drowned.is_empty() { return "{fall}, and didn't drown a single crop." }
  "{fall}, and drowned the {listed(drowned.map(garden => "{garden.planting.crop.name}"))}."
}

fn listed(names: [Text]) -> Text {
  if names.size <= 1 { return names.join("") }
  "{names[..names.size - 1].join(", ")} and {names[names.size - 1]}"
}

expect listed(["peas"]) == "peas"
expect listed(["peas", "lupins", "carrots"]) == "peas, lupins and carrots"
