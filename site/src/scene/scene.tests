import test_tabs { css }
import ../helpers { accepted, open_game, refused }

with test_tabs

test "rain waits for the choice, and then falls if it's accepted" {
  tab = open_game()
  tab.click("Turn a card")
  expect tab.attribute(css(".scene"), "aria-label") == "Clouds gathering over the village"
  expect tab.count(css(".scene .rain")) == 0
  tab.click("Let it rain")
  expect tab.attribute(css(".scene"), "aria-label") == "Rain falling on the village"
  expect tab.count(css(".scene .rain:not(.stopped)")) == 1 and tab.count(css(".canopy.open")) == 0
}

test "the umbrella stops the rain, and is furled for the next card" {
  tab = open_game(choices: [:umbrella])
  expect tab.count(css(".canopy.open")) == 1 and tab.count(css(".scene .rain.stopped")) == 1
  expect tab.count(css(".scene .rain:not(.stopped)")) == 0
  tab.click("Turn a card")
  expect tab.count(css(".canopy.open")) == 0
  expect tab.attribute(css(".scene"), "aria-label") == "The village in the sun"
}

test "each bed is drawn as its crop has fared" {
  tab = open_game(choices: refused(9))
  expect tab.count(css(".bed.is-parched")) == 3 and tab.count(css(".bed.is-growing")) == 1
  expect tab.count(css(".basket")) == 0
  expect open_game(choices: accepted(10)).count(css(".bed.is-picked .basket")) == 1
}

test "the day's event is on the green, with its hearts if it went well" {
  tab = open_game(choices: [:umbrella])
  expect tab.count(css(".at-wedding.is-happy .heart")) == 3
  tab.click("Turn a card")
  expect tab.count(css(".at-picnic.is-upcoming")) == 1 and tab.count(css(".heart")) == 0
  expect open_game(choices: [:accept]).count(css(".at-wedding.is-spoiled")) == 1
  expect open_game(choices: accepted(3)).count(css(".gathering")) == 0
}

test "a storm floods the green only once it's let fall" {
  tab = open_game(choices: accepted(19) + refused(7))
  tab.click("Turn a card")
  expect tab.count(css(".lightning")) == 1 and tab.count(css(".flood")) == 0
  tab.click("Let it rain")
  expect tab.count(css(".flood")) == 1
}
