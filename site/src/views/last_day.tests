// What the buttons say on 28 July, when nothing is left to chance.
import random
import test_tabs { BrowserTab, css }
import ../helpers { open_game, planned }
import ../rules/saved_game { Move }

with test_tabs

// Opens a game in which these choices have been made, and turns the next card.
fn open_at_card(almanac_seed: Int, shuffle_seed: Int, choices: [Move]) -> BrowserTab {
  tab = open_game(choices: choices, almanac_seed: almanac_seed, shuffle_seed: shuffle_seed)
  tab.click("Turn a card")
  tab
}

// The lines of the element that a screen reader is given as the button's description.
fn lines_on(tab: BrowserTab, button: Str) -> List<Text> {
  id = tab.attribute(button, "aria-describedby") else panic("the button has no description")
  tab.texts(css("#{id} > span"))
}

test "the umbrella doesn't seem to save sunflowers that the same rain drowns that night" {
  tab = open_at_card(326, 10113, planned("UAAUAUUAUUUAUUAAAUAUAAAUAUU"))
  expect lines_on(tab, "Umbrella up") == [
    "Gardens −1",
    "It falls tonight as 5",
    "The ducks run aground",
    "Rain tonight: 5 in all",
    "The sunflowers drown tonight",
  ]

  expect lines_on(tab, "Let it rain")
    == ["Gardens +4", "The ducks race home ♥♥", "The sunflowers drown", "No rain tonight"]

  (button, hearts) = each(("Let it rain", 31), ("Umbrella up", 29))
  tab.click(button)
  tab.click("Face the last night")
  expect tab.texts(css(".total")) == ["{hearts} of 56 hearts"]
}

// What the gauges and the ledger show.
data Village { crops: List<Text>, states: List<Text>, rain_fallen: Int }

fn village_in(tab: BrowserTab) -> Village {
  (fallen, _) = tab.texts(css(".ledger li.fallen"))[0].cut(' ')
  Village {
    crops: tab.texts(css(".gauges h3")).map(name => name.lower_ascii()),
    states: tab.texts(css(".gauges .state")),
    rain_fallen: fallen.to_int() else panic("the ledger has no figure"),
  }
}

// The crops that have wilted in between, from left to right.
fn losses(before: Village, after: Village) -> List<Text> {
  var lines = List<Text>()
  for bed, crop in after.crops {
    if after.states[bed] == before.states[bed] { continue }
    if after.states[bed] == "Drowned" { lines.push("The {crop} drown") }
    if after.states[bed] == "Dried out" { lines.push("The {crop} dry out") }
  }

  lines
}

test "a button tells of just the rain and the losses that follow from pressing it" (seed: Int) {
  set_time_limit(180s)
  var rng = random.new(seed)
  choices = List.filled_by(27, _ => if rng.chance(0.5) { Move.accept } else { Move.umbrella })
  tab = open_at_card(rng.below(1_000_000_000), rng.below(1_000_000_000), choices)
  button = css(each(".choice-accept", ".choice-umbrella"))
  lines = lines_on(tab, button)

  morning = village_in(tab)
  tab.click(button)
  evening = village_in(tab)
  tab.click("Face the last night")
  end = village_in(tab)

  by_day = evening.rain_fallen - morning.rain_fallen
  expect if by_day > 0 {
    lines[0] == "Gardens +{by_day}"
  } else {
    lines[0].starts_with("Gardens −")
  }

  by_night = end.rain_fallen - evening.rain_fallen
  rain: Text = if by_night > 0 { "Rain tonight: {by_night} in all" } else { "No rain tonight" }
  told = lines.filter(line => {
    line.lower_ascii().contains("rain tonight") or end.crops.any(crop => line.contains(crop))
  })

  expect told
    == losses(morning, evening) + [rain] + losses(evening, end).map(line => "{line} tonight")
}
