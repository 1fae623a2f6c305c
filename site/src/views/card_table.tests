import test_tabs { css }
import ../helpers { accepted, open_game, refused }

with test_tabs

test "a card has to be turned before there's anything to choose" {
  tab = open_game()
  expect not tab.is_visible("Umbrella up") and tab.count(css(".face")) == 0
  tab.click("Turn a card")
  expect tab.is_visible("Umbrella up") and tab.is_disabled(css(".deck"))
  expect tab.attribute(css(".face"), "aria-label") == "Shower, +2 water"
  expect tab.count(css(".face .drop")) == 2
  expect tab.is_visible("Monday 1 July") and tab.is_visible("Wedding needs a dry day")
}

test "the umbrella saves the wedding, as its button said it would" {
  tab = open_game()
  tab.click("Turn a card")
  expect tab.texts(css("#effects-umbrella > span"))
    == ["Gardens −1", "It goes back as 3", "A lovely wedding ♥♥♥"]
  tab.click("Umbrella up")
  expect tab.has_text(css(".report"), "it's carrying 3 now")
  expect tab.is_visible("Refused") and tab.count(css(".returning .drop")) == 3
  expect tab.texts(css(".report .news")) == ["A lovely wedding ♥♥♥"]
  expect tab.texts(css(".score li")) == ["3 of 56 hearts", "1 happy event", "0 failed crops"]
  expect tab.is_visible("Monday 1 July") and tab.is_visible("Wedding needs a dry day")
}

test "accepted rain spoils it, as that button said" {
  tab = open_game()
  tab.click("Turn a card")
  expect tab.texts(css("#effects-accept > span")) == ["Gardens +2", "The wedding is drenched"]
  tab.click("Let it rain")
  expect not tab.is_visible("Refused")
  expect tab.texts(css(".report .news")) == ["The wedding is drenched"]
  expect tab.texts(css(".score li")) == ["0 of 56 hearts", "0 happy events", "0 failed crops"]
}

test "a crop's loss is foretold, and reported only once" {
  tab = open_game(choices: accepted(11))
  tab.click("Turn a card")
  expect tab.texts(css("#effects-accept .news")) == ["The lupins drown"]
  expect tab.count(css("#effects-umbrella .news")) == 0
  tab.click("Let it rain")
  expect tab.texts(css(".score li")) == ["8 of 56 hearts", "3 happy events", "1 failed crop"]
  tab.click("Turn a card")
  tab.click("Let it shine")
  expect tab.texts(css(".report .news")) == ["A lovely wedding ♥♥♥"]
}

test "harvests and droughts are in the news" {
  expect open_game(choices: accepted(10)).texts(css(".report .news"))
    == ["The ducks race home ♥♥", "The lettuces are picked ♥♥♥"]
  expect open_game(choices: refused(7)).texts(css(".report .news.bad")) == ["The lettuces dry out"]
}

test "pressing the deck twice turns one card and chooses nothing" {
  tab = open_game(choices: accepted(1))
  if each(true, false) {
    tab.double_click("Turn a card")
  } else {
    tab.press("enter")
    tab.press("enter")
  }

  expect tab.is_visible("Tuesday 2 July") and tab.is_visible("Let it shine")
  tab.click("Let it shine")
  expect tab.is_focused("Turn a card")
}

test "on the last day, the umbrella's button warns that it only buys a few hours" {
  tab = open_game(choices: accepted(19) + refused(8))
  tab.click("Turn a card")
  expect tab.is_visible("It falls tonight as 18")
}
