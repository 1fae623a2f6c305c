// Tabs that share a game, and those that have fallen behind. full_storage.tests has the tabs that
// couldn't save.
import json
import test_tabs { BrowserTab, css, open_tab }
import ../helpers {
  accepted, already_seen, anns_deal_key, anns_link, game_against_ann, newer_game, open_game,
  saved_in,
}
import ../rules/playthrough { Move, Playthrough }

with test_tabs

// ## Tabs that are in step

test "two tabs play the same game" {
  first = open_game()
  second = open_tab("/")
  first.click("Turn a card")
  second.click("Umbrella up")
  expect first.texts(css(".score b")) == ["3"] and not first.is_visible("Umbrella up")
}

test "tabs share the rival" {
  first = open_game()
  open_tab(anns_link).click("Take it on")
  expect first.is_visible("Playing against Ann")
}

// ## Moving

// Another tab makes these moves while this one is frozen, and so doesn't hear of them.
fn play_unheard(tab: BrowserTab, moves: [Move]) {
  var newest = saved_in(tab)
  newest.moves.extend(moves)
  tab.store(:local, "game", json.encode(newest), is_heard: false)
}

test "a tab that has fallen behind catches up, and doesn't choose for a card that it never showed" {
  tab = open_game()
  tab.click("Turn a card")
  play_unheard(tab, [:accept, :turn])
  tab.click("Umbrella up")
  expect tab.is_visible("Tuesday 2 July") and tab.count(css(".sheltered")) == 0
  tab.click("Umbrella up")
  expect tab.count(css(".day-2 .sheltered")) == 1
}

test "a tab that has fallen behind doesn't record a summer that another tab finished" {
  tab = open_game(choices: accepted(28))
  play_unheard(tab, [:turn])
  tab.click("Face the last night")
  expect tab.is_visible("Another summer") and tab.stored(:local, "records") is none
}

// ## Starting over

test "a tab that was left at the tally doesn't throw out the summer that another tab has begun" {
  tab = open_game(choices: accepted(28))
  tab.click("Face the last night")
  tab.store(:local, "game", json.encode(newer_game), is_heard: false)
  tab.click("Another summer")
  expect tab.stored(:local, "game") == json.encode(newer_game)
  expect tab.count(css(".calendar .past")) == 1
}

test "giving up on one summer doesn't throw out another that began while the question was open" {
  tab = open_game(choices: accepted(3))
  tab.click("New summer")
  tab.store(:local, "game", json.encode(newer_game))
  tab.click("Give up")
  expect tab.stored(:local, "game") == json.encode(newer_game)
}

test "whichever button a tab that has fallen behind presses, the newer game stays as it is" {
  set_time_limit(180s)

  // The tab was left at the start, at a card, between days, before the last night or at the tally.
  (days, is_turned) = each((0, false), (0, true), (3, false), (28, false), (28, true))
  tab = open_game(choices: accepted(days))
  if is_turned { tab.press("t") }
  buttons = css(".page button:enabled")
  button = tab.texts(buttons)[each(0..tab.count(buttons))]
  records = tab.stored(:local, "records")

  tab.store(:local, "game", json.encode(newer_game), is_heard: false)
  tab.click(css(".page button:enabled", text: button))
  if tab.is_visible("Give up") { tab.click("Give up") }
  expect tab.stored(:local, "game") == json.encode(newer_game)
  expect tab.stored(:local, "records") == records
}

// ## Links

test "in a tab that has fallen behind, taking a challenge on only brings it up to date" {
  days = each(0, 3)
  tab = open_game(choices: accepted(days))
  tab.visit(anns_link)
  tab.store(:local, "game", json.encode(newer_game), is_heard: false)
  tab.click("Take it on")
  if days > 0 { tab.click("Give up") }
  expect saved_in(tab) == newer_game and tab.count(css("dialog")) == 0
  expect tab.count(css(".calendar .past")) == 1 and tab.is_visible("Playing against the Verger")
}

test "a tab that has fallen behind doesn't take the deal that's being played for one given up" {
  tab = open_game()
  begun = Playthrough { ..game_against_ann(0), moves: [:turn] }
  tab.store(:local, "game", json.encode(begun), is_heard: false)
  tab.store(:local, anns_deal_key, `"seen"`, is_heard: false)
  tab.visit(anns_link)
  expect tab.count(css("dialog")) == 0 and tab.is_visible("Playing against Ann")
}

test "an offer that was left open can't start a deal that another tab has played since" {
  waiting = open_game(choices: accepted(3))
  waiting.visit(anns_link)
  is_asked = each(false, true)
  if is_asked { waiting.click("Take it on") }

  other = open_tab(anns_link)
  for step in ["Take it on", "Give up", "Turn a card"] { other.click(step) }
  is_given_up = each(false, true)
  if is_given_up {
    for step in ["New summer", "Give up"] { other.click(step) }
  }

  before = saved_in(other)
  waiting.click(if is_asked { "Give up" } else { "Take it on" })
  expect saved_in(waiting) == before and waiting.is_visible(already_seen) == is_given_up
  expect not waiting.is_visible("Give up")
}
