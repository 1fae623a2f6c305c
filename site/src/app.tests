import json
import test_tabs { BrowserTab, css, open_tab }
import ./helpers {
  accepted, anns_deal, anns_link, bos_plan, finished_game, friend_who_chose, link_from, open_game,
}
import ./rules/playthrough { Playthrough }

with test_tabs

test "README.md's example plays as it says" {
  tab = open_tab(anns_link)
  expect tab.is_visible("Ann challenges you to their summer")
  for step in ["Take it on", "Turn a card"] { tab.click(step) }
  expect tab.name_of(css(".face")) == "Shower, +2 water"
  expect tab.texts(css(".needle")) == ["12", "12", "12", "12"]
  tab.click("Umbrella up")
  expect tab.is_visible("The cloud slinks back into the deck, and it's carrying 3 now.")
  expect tab.texts(css(".needle")) == ["11", "11", "11", "11"]
}

test "the keys play a day, and do nothing out of turn" {
  tab = open_game()
  for key in ["a", "t", "t", "u", "a"] { tab.press(key) }
  expect tab.is_visible("Monday 1 July") and tab.texts(css(".score b")) == ["3"]
  for key in ["t", "a"] { tab.press(key) }
  expect tab.texts(css(".needle")) == ["9", "9", "9", "9"]
}

test "a first visit can be played, and survives random use" {
  set_time_limit(180s)
  tab = open_tab("/")
  calendar = tab.texts(css(".calendar .name"))
  tab.click("Turn a card")
  tab.reload()
  expect tab.is_visible("Umbrella up") and tab.texts(css(".calendar .name")) == calendar
  tab.run_random_steps(80)
}

test "the page fits a narrow screen, in play and at the end" {
  set_time_limit(180s)
  tab = open_game(choices: accepted(26))
  for keys in [["t"].list(), ["u", "t", "a", "t"].list()] {
    for key in keys { tab.press(key) }
    for width in [340, 700, 1000] {
      tab.resize(width, 800)
      expect not tab.overflows_horizontally(css("html"))
    }
  }

  expect tab.is_visible("Another summer")
}

fn fits_phone(tab: BrowserTab) -> Bool {
  if tab.overflows_horizontally(css("html")) { return false }
  if tab.count(css("dialog")) == 0 { return true }
  box = tab.bounding_box(css("dialog"))
  box.x >= 0.0 and box.x + box.width <= 390.0 and not tab.overflows_horizontally(css("dialog"))
}

test "a challenge fits a phone from its offer to its reply, even with the widest name" {
  set_time_limit(180s)
  name = "W".repeat(20)
  tab = open_game()
  tab.resize(390, 800)
  tab.visit(link_from(name, bos_plan))
  expect tab.is_visible("Not now") and fits_phone(tab)
  tab.click("Take it on")
  expect tab.is_visible("Playing against {name}") and fits_phone(tab)

  friend = friend_who_chose(name, bos_plan)
  game = Playthrough { ..finished_game(anns_deal, "A".repeat(28)), friend }
  tab.store(:local, "game", json.encode(game))
  expect tab.is_visible("{name} beat you, 31 to 30") and fits_phone(tab)
  for button in ["Challenge a friend", "Compare summers", "How to play"] {
    tab.click(button)
    expect tab.count(css("dialog")) == 1 and fits_phone(tab)
    tab.press("escape")
  }
}
