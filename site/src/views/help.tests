// "How to play".
import test_tabs { css }
import ../helpers { open_game }

with test_tabs

test "keys don't play the game behind the rules" {
  tab = open_game()
  tab.click("How to play")
  expect tab.has_text(css("dialog"), "Sunshine takes 2, and a scorcher 3.")
  tab.press("t")
  tab.click("Back to the village")
  expect tab.count(css(".face")) == 0
  tab.press("t")
  expect tab.count(css(".face")) == 1
}

test "the rules explain rivals and challenges" {
  tab = open_game()
  tab.click("How to play")
  expect tab.has_text(css("dialog"), "the event's hearts, less 3 for each crop that wilts")
  expect tab.has_text(css("dialog"), "“Challenge a friend” gives you a link to send")
}

test "the rules tell of the empty deck and the range" {
  tab = open_game()
  tab.click("How to play")
  expect tab.has_text(css("dialog"), "Once the deck has run out, the remaining days are sunny.")
  expect tab.has_text(css("dialog"), "the count under the deck gives a range")
}
