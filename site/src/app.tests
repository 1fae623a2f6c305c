import json
import test_tabs { BrowserTab, css, open_tab }
import ./helpers {
  accepted, anns_deal, bos_plan, finished_game, friend_who_chose, link_from, open_game,
}
import ./rules/saved_game { SavedGame }

with test_tabs

test "the keys play a day, and do nothing out of turn" {
  tab = open_game()
  for key in ["a", "t", "t", "u", "a"] { tab.press(key) }
  expect tab.is_visible("Monday 1 July") and tab.texts(css(".score b")) == ["3"]
  for key in ["t", "a"] { tab.press(key) }
  expect tab.texts(css(".needle")) == ["9", "9", "9", "9"]
}

test "keys don't play the game behind the rules" {
  tab = open_game()
  tab.click("How to play")
  expect tab.has_text(css("dialog"), "Sunshine takes 2, and a scorcher 3.")
  tab.press("t")
  tab.click("Back to the village")
  expect tab.count(css(".face")) == 0
  tab.press("t")
  expect tab.count(css(".face")) == 1
}

test "a summer that's under way isn't thrown out without asking" {
  tab = open_game(choices: accepted(3))
  tab.click("New summer")
  tab.click("Keep playing")
  expect tab.is_visible("Wednesday 3 July")
  tab.click("New summer")
  tab.click("Give up")
  expect tab.is_visible("Turn a card to begin the summer.")
}

test "the question is asked from the first card until the last night, and not before or after" {
  set_time_limit(120s)
  (days, is_turned, is_asked) =
    each((0, false, false), (0, true, true), (28, false, true), (28, true, false))
  tab = open_game(choices: accepted(days))
  if is_turned { tab.press("t") }
  before = tab.stored(:local, "game")
  tab.click("New summer")
  expect tab.is_visible("Give up") == is_asked
  expect (tab.stored(:local, "game") == before) == is_asked
}

test "a first visit can be played, and survives random use" {
  set_time_limit(180s)
  tab = open_tab("/")
  calendar = tab.texts(css(".calendar .name"))
  tab.click("Turn a card")
  tab.reload()
  expect tab.is_visible("Umbrella up") and tab.texts(css(".calendar .name")) == calendar
  tab.run_random_steps(80)
}

test "the page fits a narrow screen, in play and at the end" {
  set_time_limit(180s)
  tab = open_game(choices: accepted(26))
  for keys in [["t"].list(), ["u", "t", "a", "t"].list()] {
    for key in keys { tab.press(key) }
    for width in [340, 700, 1000] {
      tab.resize(width, 800)
      expect not tab.overflows_horizontally(css("html"))
    }
  }

  expect tab.is_visible("Another summer")
}

test "the rules explain rivals and challenges" {
  tab = open_game()
  tab.click("How to play")
  expect tab.has_text(css("dialog"), "the event's hearts, less 3 for each crop that wilts")
  expect tab.has_text(css("dialog"), "“Challenge a friend” gives you a link to send")
}

fn fits_phone(tab: BrowserTab) -> Bool {
  if tab.overflows_horizontally(css("html")) { return false }
  if tab.count(css("dialog")) == 0 { return true }
  box = tab.bounding_box(css("dialog"))
  box.x >= 0.0 and box.x + box.width <= 390.0 and not tab.overflows_horizontally(css("dialog"))
}

test "a challenge fits a phone from its offer to its reply, even with the widest name" {
  set_time_limit(180s)
  name = "W".repeat(20)
  tab = open_game()
  tab.resize(390, 800)
  tab.visit(link_from(name, bos_plan))
  expect tab.is_visible("Not now") and fits_phone(tab)
  tab.click("Take it on")
  expect tab.is_visible("Playing against {name}") and fits_phone(tab)

  friend = friend_who_chose(name, bos_plan)
  game = SavedGame { ..finished_game(anns_deal, "A".repeat(28)), friend }
  tab.store(:local, "game", json.encode(game))
  expect tab.is_visible("{name} beat you, 31 to 30") and fits_phone(tab)
  for button in ["Challenge a friend", "Compare summers", "How to play"] {
    tab.click(button)
    expect tab.count(css("dialog")) == 1 and fits_phone(tab)
    tab.press("escape")
  }
}
