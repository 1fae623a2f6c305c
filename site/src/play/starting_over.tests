import test_tabs { open_tab }
import ../helpers { accepted, open_game, saved_in }

with test_tabs

test "a summer that's under way isn't thrown out without asking" {
  tab = open_game(choices: accepted(3))
  tab.click("New summer")
  tab.click("Keep playing")
  expect tab.is_visible("Wednesday 3 July")
  tab.click("New summer")
  tab.click("Give up")
  expect tab.is_visible("Turn a card to begin the summer.")
}

test "the question is asked from the first card until the last night, and not before or after" {
  set_time_limit(120s)
  (days, is_turned, is_asked) =
    each((0, false, false), (0, true, true), (28, false, true), (28, true, false))
  tab = open_game(choices: accepted(days))
  if is_turned { tab.press("t") }
  before = tab.stored(:local, "game")
  tab.click("New summer")
  expect tab.is_visible("Give up") == is_asked
  expect (tab.stored(:local, "game") == before) == is_asked
}

test "the shuffle has a seed of its own, so the calendar says nothing about it" {
  tab = open_tab("/")
  var seeds = List<Int>()
  for steps in [["Turn a card"].list(), ["New summer", "Give up"].list()] {
    for step in steps { tab.click(step) }
    game = saved_in(tab)
    seeds.extend([game.almanac_seed, game.shuffle_seed])
  }

  expect Set.of(seeds).size == 4
}
