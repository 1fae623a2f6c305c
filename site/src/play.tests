import json
import test_tabs { BrowserTab, css, open_tab }
import ./helpers { accepted, game_on, newer_game, open_game, saved_in, usual_deal }
import ./rules/saved_game { Move, SavedGame }

with test_tabs

test "a reload can't be used to take back a card or a choice" {
  tab = open_game()
  for step in ["Turn a card", "Umbrella up", "Turn a card"] {
    tab.click(step)
    before = tab.texts(css("main"))
    tab.reload()
    expect tab.texts(css("main")) == before
  }
}

test "two tabs play the same game" {
  first = open_game()
  second = open_tab("/")
  first.click("Turn a card")
  second.click("Umbrella up")
  expect first.texts(css(".score b")) == ["3"] and not first.is_visible("Umbrella up")
}

test "a damaged save gives a new summer" {
  tab = open_game()
  tab.store(:local, "game", "soggy")
  tab.reload()
  tab.click("Turn a card")
  expect tab.is_visible("Monday 1 July") and tab.is_visible("Umbrella up")
}

test "a tab that's open keeps its game when the save is damaged, and mends it" {
  tab = open_game(choices: accepted(1))
  tab.store(:local, "game", "soggy")
  tab.click("Turn a card")
  expect saved_in(tab) == SavedGame { ..game_on(usual_deal), moves: [:turn, :accept, :turn] }
}

// Another tab makes these moves while this one is frozen, and so doesn't hear of them.
fn play_unheard(tab: BrowserTab, moves: [Move]) {
  var newest = saved_in(tab)
  newest.moves.extend(moves)
  tab.store(:local, "game", json.encode(newest), is_heard: false)
}

test "a tab that has fallen behind catches up, and doesn't choose for a card that it never showed" {
  tab = open_game()
  tab.click("Turn a card")
  play_unheard(tab, [:accept, :turn])
  tab.click("Umbrella up")
  expect tab.is_visible("Tuesday 2 July") and tab.count(css(".sheltered")) == 0
  tab.click("Umbrella up")
  expect tab.count(css(".day-2 .sheltered")) == 1
}

test "a tab that has fallen behind doesn't record a summer that another tab finished" {
  tab = open_game(choices: accepted(28))
  play_unheard(tab, [:turn])
  tab.click("Face the last night")
  expect tab.is_visible("Another summer") and tab.stored(:local, "records") is none
}

test "a tab that was left at the tally doesn't throw out the summer that another tab has begun" {
  tab = open_game(choices: accepted(28))
  tab.click("Face the last night")
  tab.store(:local, "game", json.encode(newer_game), is_heard: false)
  tab.click("Another summer")
  expect tab.stored(:local, "game") == json.encode(newer_game)
  expect tab.count(css(".calendar .past")) == 1
}

test "giving up on one summer doesn't throw out another that began while the question was open" {
  tab = open_game(choices: accepted(3))
  tab.click("New summer")
  tab.store(:local, "game", json.encode(newer_game))
  tab.click("Give up")
  expect tab.stored(:local, "game") == json.encode(newer_game)
}

test "whichever button a tab that has fallen behind presses, the newer game stays as it is" {
  set_time_limit(180s)

  // The tab was left at the start, at a card, between days, before the last night or at the tally.
  (days, is_turned) = each((0, false), (0, true), (3, false), (28, false), (28, true))
  tab = open_game(choices: accepted(days))
  if is_turned { tab.press("t") }
  buttons = css(".page button:enabled")
  button = tab.texts(buttons)[each(0..tab.count(buttons))]
  records = tab.stored(:local, "records")

  tab.store(:local, "game", json.encode(newer_game), is_heard: false)
  tab.click(css(".page button:enabled", text: button))
  if tab.is_visible("Give up") { tab.click("Give up") }
  expect tab.stored(:local, "game") == json.encode(newer_game)
  expect tab.stored(:local, "records") == records
}

// These try each move with a card face down and face up. From day 27, they run on past the end.
const presses: List<Move> = [
  :accept, :umbrella, :turn, :turn, :umbrella, :turn, :accept, :turn, :accept, :umbrella, :turn,
]

// The proofs stop at `SavedGame.add`. This follows each move there from its key or its button.
test "just the moves in turn are saved, each as it was made" {
  set_time_limit(120s)
  earlier = accepted(each(0, 26))
  by_key = each(true, false)
  tab = open_game(choices: earlier)
  var kept = game_on(usual_deal, earlier).moves
  for move in presses {
    is_in_turn = kept.size <= 2 * 28 and (move == :turn) == (kept.size % 2 == 0)
    (key, button) = match move {
      :turn => ("t", ".deck")
      :accept => ("a", ".choice-accept")
      :umbrella => ("u", ".choice-umbrella")
    }

    if by_key or not is_in_turn { tab.press(key) } else { tab.click(css(button)) }
    if is_in_turn { kept.push(move) }
    expect tab.stored(:local, "game")
      == json.encode(SavedGame { ..game_on(usual_deal), moves: kept })
    expect tab.count(css(".calendar .past")) == kept.size / 2
    expect tab.count(css(".sheltered")) == kept.count(it => it == :umbrella)
  }
}

test "the shuffle has a seed of its own, so the calendar says nothing about it" {
  tab = open_tab("/")
  var seeds = List<Int>()
  for steps in [["Turn a card"].list(), ["New summer", "Give up"].list()] {
    for step in steps { tab.click(step) }
    game = saved_in(tab)
    seeds.extend([game.almanac_seed, game.shuffle_seed])
  }

  expect Set.of(seeds).size == 4
}

test "a first visit's deck isn't dealt again when the browser's storage is cleared" {
  tab = open_tab("/")
  for key in ["t", "a", "t"] { tab.press(key) }
  first = saved_in(tab)
  tab.store(:local, "game", none)
  tab.click("Turn a card")
  expect saved_in(tab).moves == [:turn] and saved_in(tab).shuffle_seed != first.shuffle_seed
}

type Ending = given_up | cleared | cleared_unheard | damaged

test "no shuffle is played twice, however the summers before it ended" {
  set_time_limit(120s)
  tab = open_tab("/")
  tab.press("t")
  var shuffles = Set.of([saved_in(tab).shuffle_seed])
  for _ in 0..2 {
    match Ending.all[each(0..Ending.all.size)] {
      :given_up => for step in ["New summer", "Give up"] { tab.click(step) }
      :cleared => tab.store(:local, "game", none)
      :cleared_unheard => tab.store(:local, "game", none, is_heard: false)
      :damaged => {
        tab.store(:local, "game", "soggy")
        tab.reload()
      }
    }

    // A tab that hasn't heard uses its first press to catch up.
    for key in ["t", "t"] { tab.press(key) }
    game = saved_in(tab)
    expect game.moves == [:turn] and not shuffles.has(game.shuffle_seed)
    shuffles.add(game.shuffle_seed)
  }
}
