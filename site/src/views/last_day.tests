// What the buttons say on 28 July, when nothing is left to chance.
import random
import test_tabs { BrowserTab, css }
import ../helpers { accepted, anns_deal, deal_of, open_game, planned, refused }
import ../rules/rival { Deal }
import ../rules/weather { Choice }

with test_tabs

// Opens a game in which these choices have been made, and turns the next card.
fn open_at_card(deal: Deal, choices: [Choice]) -> BrowserTab {
  tab = open_game(choices: choices, deal: deal)
  tab.click("Turn a card")
  tab
}

// The lines of the element that a screen reader is given as the button's description.
fn lines_on(tab: BrowserTab, button: Str) -> List<Text> {
  id = tab.attribute(button, "aria-describedby") else panic("the button has no description")
  tab.texts(css("#{id} > span"))
}

test "the umbrella doesn't seem to save sunflowers that the same rain drowns that night" {
  tab = open_at_card(anns_deal, planned("UAAUAUUAUUUAUUAAAUAUAAAUAUU"))
  expect lines_on(tab, "Umbrella up") == [
    "Gardens −1",
    "It falls tonight as 5",
    "The ducks run aground",
    "Rain tonight: 5 in all",
    "The sunflowers drown tonight",
  ]

  expect lines_on(tab, "Let it rain")
    == ["Gardens +4", "The ducks race home ♥♥", "The sunflowers drown", "No rain tonight"]

  (button, hearts) = each(("Let it rain", 31), ("Umbrella up", 29))
  tab.click(button)
  tab.click("Face the last night")
  expect tab.texts(css(".total")) == ["{hearts} of 56 hearts"]
}

test "the day before, neither button says anything of the night" {
  tab = open_at_card(anns_deal, planned("UAAUAUUAUUUAUUAAAUAUAAAUAU"))
  expect tab.is_visible("Saturday 27 July") and not tab.has_text(css(".choices"), "night")
}

test "tonight's rain includes the rest of the deck, and spares a crop that's short of its limit" {
  tab = open_at_card(deal_of(345, 10702), planned("UUAAUUAUUAAAUUUUAAUUUAUUUUA"))
  expect lines_on(tab, "Let it rain") == [
    "Gardens +11",
    "The wedding is drenched",
    "The carrots drown",
    "The tomatoes drown",
    "The sunflowers drown",
    "Rain tonight: 2 in all",
  ]

  drownings: List<Text> = [
    "The carrots drown tonight",
    "The tomatoes drown tonight",
    "The sunflowers drown tonight",
  ]
  expect lines_on(tab, "Umbrella up")
    == ["Gardens −1", "It falls tonight as 12", "A lovely wedding ♥♥♥", "Rain tonight: 14 in all"]
      + drownings
  expect tab.texts(css("#effects-umbrella .news.bad")) == drownings

  tab.click(each("Let it rain", "Umbrella up"))
  tab.click("Face the last night")
  expect tab.texts(css(".gauges li:not(.wilted) h3")) == ["pumpkins"]
  expect tab.texts(css(".gauges li:not(.wilted) .needle")) == ["21"]
}

fn open_at_full_pumpkins() -> BrowserTab {
  open_at_card(deal_of(350, 10857), planned("AUAUAAUAUUUAAUUAUUAAAUAAAUA"))
}

test "a dry card's buttons tell of the night too" {
  tab = open_at_full_pumpkins()
  expect lines_on(tab, "Let it shine") == ["Gardens −2", "Rain tonight: 2 in all"]
  expect lines_on(tab, "Umbrella up")
    == ["Gardens −1", "Rain tonight: 2 in all", "The pumpkins drown tonight"]
  tab.click("Let it shine")
  tab.click("Face the last night")
  expect tab.texts(css(".total")) == ["39 of 56 hearts"]
}

test "a crop that will drown tonight lives until the last night is faced" {
  tab = open_at_full_pumpkins()
  tab.click("Umbrella up")
  expect tab.texts(css(".report")) == ["The village spends the day in the shade of your umbrella."]
  expect tab.count(css(".gauges li:not(.wilted) [aria-label='Water 22. Wilts at 5 or 24.']")) == 1
  expect tab.is_visible("2 failed crops")
  tab.click("Face the last night")
  expect tab.is_visible("3 failed crops") and tab.texts(css(".total")) == ["36 of 56 hearts"]
}

test "a crop that dries out by day, or has wilted already, doesn't drown as well" {
  tab = open_at_card(deal_of(307, 9524), refused(27))
  expect lines_on(tab, "Let it shine")
    == ["Gardens −3", "A perfect picnic ♥", "The sunflowers dry out", "Rain tonight: 43 in all"]
  expect lines_on(tab, "Umbrella up") == [
    "Gardens −1",
    "A perfect picnic ♥",
    "Rain tonight: 43 in all",
    "The sunflowers drown tonight",
  ]
}

test "both buttons say so if the deck has no rain left" {
  tab = open_at_card(deal_of(300, 9307), accepted(27))
  expect lines_on(tab, "Let it shine")
    == ["Gardens −2", "The fête is a triumph ♥♥", "No rain tonight"]
  expect lines_on(tab, "Umbrella up")
    == ["Gardens −1", "The fête is a triumph ♥♥", "No rain tonight"]
}

test "the longest list fits a phone, with nothing cut off" {
  set_time_limit(120s)

  // This has every kind of line, with the wordiest event and all four crops.
  tab = open_at_card(deal_of(1125, 1125), planned("UUAAUUAUUAUAUAAUAUUUUAUUUAU"))
  tab.resize(390, 800)
  expect lines_on(tab, "Umbrella up").size == 8
  expect not tab.overflows_horizontally(css("html, .choice, .effects, .effects > span"))

  table = tab.bounding_box(css(".card-table"))
  for choice in [".choice-accept", ".choice-umbrella"] {
    button = tab.bounding_box(css(choice))
    var bottom = button.y
    for line in tab.bounding_boxes(css("{choice} strong, {choice} .effects > span")) {
      expect line.y >= bottom
      bottom = line.y + line.height
    }

    expect bottom <= button.y + button.height <= table.y + table.height
  }
}

// What the gauges and the ledger show.
data Village { crops: List<Text>, states: List<Text>, rain_fallen: Int }

fn village_in(tab: BrowserTab) -> Village {
  (fallen, _) = tab.texts(css(".ledger li.fallen"))[0].cut(' ')
  Village {
    crops: tab.texts(css(".gauges h3")).map(name => name.lower_ascii()),
    states: tab.texts(css(".gauges .state")),
    rain_fallen: fallen.to_int() else panic("the ledger has no figure"),
  }
}

// The crops that have wilted in between, from left to right.
fn losses(before: Village, after: Village) -> List<Text> {
  var lines = List<Text>()
  for bed, crop in after.crops {
    if after.states[bed] == before.states[bed] { continue }
    if after.states[bed] == "Drowned" { lines.push("The {crop} drown") }
    if after.states[bed] == "Dried out" { lines.push("The {crop} dry out") }
  }

  lines
}

test "a button tells of just the rain and the losses that follow from pressing it" {
  set_time_limit(300s)
  var rng = random.new(each(0..16))
  choices = List.filled_by(27, _ => if rng.chance(0.5) { Choice.accept } else { Choice.umbrella })
  tab = open_at_card(deal_of(rng.below(1_000_000_000), rng.below(1_000_000_000)), choices)
  button = css(each(".choice-accept", ".choice-umbrella"))
  lines = lines_on(tab, button)

  morning = village_in(tab)
  tab.click(button)
  evening = village_in(tab)
  tab.click("Face the last night")
  end = village_in(tab)

  by_day = evening.rain_fallen - morning.rain_fallen
  expect if by_day > 0 {
    lines[0] == "Gardens +{by_day}"
  } else {
    lines[0].starts_with("Gardens −")
  }

  by_night = end.rain_fallen - evening.rain_fallen
  rain: Text = if by_night > 0 { "Rain tonight: {by_night} in all" } else { "No rain tonight" }
  told = lines.filter(line => {
    line.lower_ascii().contains("rain tonight") or end.crops.any(crop => line.contains(crop))
  })

  expect told
    == losses(morning, evening) + [rain] + losses(evening, end).map(line => "{line} tonight")
}
