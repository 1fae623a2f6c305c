import test_tabs { css }
import ../helpers { accepted, deal_of, open_game }
import ../rules/almanac { Almanac }
import ../rules/game { Game }
import ../rules/weather { Choice }

with test_tabs

test "the forecast counts the cards that are left in each spell" {
  // Two drizzles are all that remain of the mild spell, and the changeable one is next.
  tab = open_game(choices: accepted(5))
  expect tab.texts(css(".forecast h3")) == ["Sat 6", "Sun 7", "Mon 8", "Tue 9", "Wed 10"]
  expect tab.texts(css(".heading p")) == ["Washday", "Cricket", "Picnic", "Fête", "Duck race"]
  expect tab.texts(css(".percent")) == ["100%", "100%", "57%", "57%", "57%"]
  expect tab.texts(css(".amount")) == ["+1", "+1", "+1 to 3", "+1 to 3", "+1 to 3"]
  expect tab.count(css(".storm-risk")) == 0
}

test "a rain card has a forecast for each choice" {
  tab = open_game()
  tab.click("Turn a card")
  expect tab.texts(css(".forecast h3"))[0] == "Tue 2"
  expect tab.texts(css(".accepted .percent")) == ["50%", "50%", "50%", "50%", "50%"]
  expect tab.texts(css(".refused .percent"))[..2] == ["50%", "52%"]
  expect tab.texts(css(".refused .amount"))[0] == "+1 to 6"

  // To make 6, it has to go under one card (1/3), and between the 2 and a 1 (4/30).
  expect tab.texts(css(".refused .storm-risk"))[0] == "4% storm"
  bar = ".forecast li:first-child .refused .bar"
  expect tab.attribute(css("{bar} .rain"), "style")?.contains("50%") == true
  expect tab.attribute(css("{bar} .storm"), "style")?.contains("4%") == true
}

test "the last night is forecast once it's near" {
  tab = open_game(choices: accepted(26))
  tab.click("Turn a card")
  expect tab.texts(css(".forecast h3")) == ["Sun 28", "The last night"]
  expect tab.texts(css(".accepted .amount")) == ["dry", "dry"]
  expect tab.texts(css(".refused .amount")) == ["dry", "+5"]
}

fn percents(summer: Summer) -> List<Text> {
  forecast(summer).map(outlook => "{outlook.percent_of_at_least(1)}%")
}

// Refusing from 20 July brings storms, so this meets every kind of card.
test "all summer, each row of the forecast is the one for its choice" {
  set_time_limit(120s)
  tab = open_game()
  var game = Game(Almanac(1), 1)
  for choice in List.filled(19, Choice.accept) + List.filled(9, Choice.umbrella) {
    expect tab.texts(css(".forecast .percent")) == percents(game.summer)
    tab.press("t")
    game.turn()
    summer = copy game.summer
    expect tab.texts(css(".accepted .percent")) == percents(summer.after(:accept))
    if summer.stage is :turned(:rain(_)) {
      expect tab.texts(css(".refused .percent")) == percents(summer.after(:umbrella))
    } else {
      expect tab.count(css(".refused .percent")) == 0
    }

    tab.press(if choice == :accept { "a" } else { "u" })
    game.choose(choice)
  }
}

test "two different decks look the same until a card tells them apart" {
  // Shuffles 1 and 3 begin with the same seven cards, and differ at the eighth.
  screens = [1, 3].map(shuffle_seed => {
    tab = open_game(choices: accepted(6), deal: deal_of(1, shuffle_seed))
    var seen = List<List<Text>>()
    for step in ["Turn a card", "Umbrella up", "Turn a card"] {
      tab.click(step)
      seen.push(tab.texts(css("body")))
    }

    tab.close()
    seen
  })

  expect screens[0][..2] == screens[1][..2]
  expect screens[0][2] != screens[1][2]
}
