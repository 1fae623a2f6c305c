import test_tabs { css }
import ../helpers { accepted, open_game }

with test_tabs

test "the calendar has every event and early harvest on its day" {
  tab = open_game()
  expect tab.count(css(".calendar .is-upcoming")) == 17 + 4
  expect tab.texts(css(".day-22 .name")) == ["Cricket"]
  expect tab.texts(css(".day-10 .hearts")) == ["♥♥", "♥♥♥"]
  expect tab.count(css(".calendar .card-chip")) == 0
}

test "it records each day's card, and what was won and lost" {
  tab = open_game(choices: accepted(7) + [:umbrella])
  expect tab.texts(css(".calendar .rainy")) == ["2", "2", "1", "1", "3"]
  expect tab.count(css(".sheltered")) == 1 and tab.count(css(".day-8 .sheltered")) == 1
  expect tab.texts(css(".calendar .is-happy .name")) == ["Picnic", "Picnic"]
  expect tab.texts(css(".calendar .is-spoiled .name")) == ["Wedding", "Washday", "Cricket"]
  expect tab.texts(css("[aria-current=date] h3")) == ["Mon 8"]
}

test "a wilted crop's harvest is crossed out" {
  tab = open_game(choices: accepted(12))
  expect tab.count(css(".day-10 .is-happy .crop")) == 1
  expect tab.count(css(".day-13 .is-spoiled .crop")) == 1
}
