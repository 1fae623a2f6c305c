// A tab that has moves which couldn't be saved, and what becomes of them when there's room again.
import json
import random
import test_tabs { BrowserTab, css, open_tab }
import ./helpers {
  anns_deal_key, anns_link, game_against_ann, newer_game, open_saved, play_days, saved_in,
  stored_lines, usual_line,
}
import ./rules/past { Past }
import ./rules/saved_game { Move, SavedGame }

with test_tabs

// Takes on Ann's link and accepts these many cards, and then some more while storage is full.
fn open_with_unsaved(saved_days: Int, unsaved_days: Int) -> BrowserTab {
  tab = open_tab(anns_link)
  tab.click("Take it on")
  play_days(tab, "A".repeat(saved_days))
  tab.set_storage_full(true)
  play_days(tab, "A".repeat(unsaved_days))
  if saved_days + unsaved_days == 28 { tab.click("Face the last night") }
  tab.set_storage_full(false)
  tab
}

// A tab may wait for its next move to catch up, and then that move does nothing else.
fn shows_by_next_move(tab: BrowserTab, text: Str) -> Bool {
  if not tab.is_visible(text) { tab.press("t") }
  tab.is_visible(text)
}

fn rivals_shown(tab: BrowserTab) -> List<Text> {
  tab.click("Record book")
  rivals = tab.texts(css("tbody tr > :last-child"))
  tab.click("Back to the village")
  rivals
}

test "a tab drops its unsaved moves when another moves, and then saves as usual" {
  set_time_limit(180s)
  first = open_with_unsaved(2, 10)
  second = open_tab("/")
  expect second.is_visible("Tuesday 2 July")
  second.click("Turn a card")
  second.close()
  expect shows_by_next_move(first, "Wednesday 3 July")
  expect first.is_visible("Let it shine") and first.is_visible("25 cards left")
  play_days(first, "A".repeat(26))
  first.click("Face the last night")
  expect first.is_visible("You and Ann tied on 30")
  first.click("Another summer")
  play_days(first, "A".repeat(20))
  first.reload()
  expect first.is_visible("Saturday 20 July") and stored_lines(first) == [usual_line]
}

test "a summer that another tab has finished is the one that's shown and recorded" {
  set_time_limit(180s)
  first = open_with_unsaved(2, 10)
  second = open_tab("/")
  play_days(second, "U".repeat(26))
  second.click("Face the last night")
  expect shows_by_next_move(first, "You beat Ann, 31 to 30")
  expect rivals_shown(first) == ["Ann, 30"] and rivals_shown(second) == ["Ann, 30"]
  first.reload()
  expect stored_lines(first).map(line => (line.number, line.hearts, line.against))
    == [(1, 31, "Ann, 30")]
}

test "unsaved moves are saved with the next one if another tab has only looked" {
  first = open_with_unsaved(2, 10)
  second = open_tab("/")
  expect first.is_visible("Friday 12 July") and second.is_visible("Tuesday 2 July")
  first.click("Turn a card")
  second.reload()
  expect first.is_visible("Saturday 13 July") and second.is_visible("Saturday 13 July")
}

test "a summer that two tabs finished has one line, and the next two have theirs" {
  set_time_limit(180s)
  first = open_with_unsaved(28, 0)
  open_tab("/").click("Face the last night")
  for _ in 0..2 {
    first.click("Another summer")
    play_days(first, "A".repeat(28))
    first.click("Face the last night")
  }

  first.reload()
  lines = stored_lines(first)
  expect lines.map(line => line.number) == [1, 2, 3] and lines[0] == usual_line
}

test "a summer that only unsaved moves finished leaves no record, but its cards stay seen" {
  set_time_limit(120s)
  tab = open_saved(game_against_ann(27))
  tab.set_storage_full(true)
  for key in ["t", "a", "t"] { tab.press(key) }
  expect rivals_shown(tab) == ["Ann, 30"]
  tab.set_storage_full(false)

  // The tab is frozen, and doesn't hear that another has given up on this deal.
  tab.store(:local, "game", json.encode(newer_game), is_heard: false)
  if each(true, false) { tab.press("t") } else { tab.click("Another summer") }
  expect tab.is_visible("Monday 1 July") and tab.stored(:local, "game") == json.encode(newer_game)
  tab.press("t")
  expect tab.is_visible("Tuesday 2 July") and stored_lines(tab).is_empty()
  expect tab.stored(:local, "game")
    == json.encode(SavedGame { ..newer_game, moves: [:turn, :accept, :turn] })
  tab.visit(anns_link)
  expect tab.is_visible("You've already seen this summer's cards")
}

test "unsaved moves are saved with the next one if the save was cleared or damaged meanwhile" {
  tab = open_with_unsaved(2, 1)
  tab.store(:local, "game", each(none, some("soggy")), is_heard: each(true, false))
  play_days(tab, "A")
  expect tab.stored(:local, "game") == json.encode(game_against_ann(4))
}

test "a first visit's deck isn't dealt again after its unsaved moves were dropped" {
  tab = open_tab("/")
  calendar = tab.texts(css(".calendar .name"))
  tab.set_storage_full(true)
  tab.press("t")
  tab.set_storage_full(false)
  tab.store(:local, "game", json.encode(game_against_ann(2)))
  expect shows_by_next_move(tab, "Tuesday 2 July")
  tab.store(:local, "game", none)
  expect tab.is_visible("Turn a card to begin the summer.")
  expect tab.texts(css(".calendar .name")) != calendar
}

// A model of what a browser or a tab has: the present summer's moves, and how many were finished.
data Progress { moves: List<Move>, finished: Int = 0 }

const moves_in_summer = 2 * 28 + 1

fn shows(tab: BrowserTab, progress: Progress) -> Bool {
  moves = progress.moves
  tab.count(css(".calendar .past")) == moves.size / 2
    and tab.count(css(".sheltered")) == moves.count(move => move == :umbrella)
    and tab.count(css(".choices, .ending")) == moves.size % 2
}

// Takes a step in the tab, and returns what the model has after it.
fn step(tab: BrowserTab, take progress: Progress, starts_over: Bool, refuses: Bool) -> Progress {
  if starts_over or progress.moves.size == moves_in_summer {
    tab.click("New summer")
    if tab.is_visible("Give up") { tab.click("Give up") }
    return Progress { ..progress, moves: [] }
  }

  (key, move) = if progress.moves.size % 2 == 0 {
    ("t", Move.turn)
  } else if refuses {
    ("u", Move.umbrella)
  } else {
    ("a", Move.accept)
  }

  tab.press(key)
  progress.moves.push(move)
  if progress.moves.size == moves_in_summer { progress.finished += 1 }
  progress
}

// Two tabs take turns from the last day of a summer, while storage fills and empties.
test "whatever the tabs and reloads, the saved game wins, and a move is saved if there's room" {
  set_time_limit(300s)
  var rng = random.new(each(0..24)), saved = Progress { moves: game_against_ann(27).moves }
  var unsaved: List<Progress?> = [none, none]
  tabs = [open_saved(game_against_ann(27)), open_tab("/")]
  for _ in 0..6 {
    (at, is_full) = (rng.below(2), rng.chance(0.5))
    tab = tabs[at]
    if rng.chance(0.1) {
      tab.reload()
      unsaved[at] = none
    }

    for either in tabs { either.set_storage_full(is_full) }
    if unsaved[at] is none and not shows(tab, saved) { tab.press("t") }
    for _ in 0..=rng.below(4) {
      was = unsaved[at] else saved
      expect shows(tab, was)
      now = step(tab, was, rng.chance(0.05), rng.chance(0.5))
      if is_full {
        unsaved[at] = now
      } else {
        saved = now
        unsaved = [none, none]
      }

      expect shows(tab, now)
      expect saved_in(tab).moves == saved.moves
      expect stored_lines(tab).size == saved.finished
      past = json.decode<Past>(tab.stored(:local, anns_deal_key) else "")
      expect (past is :finished(_)) == (saved.finished > 0)
    }
  }
}
