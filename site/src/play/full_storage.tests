// What the page does while storage is full or nearly so, and when there's room again.
import json
import random
import test_tabs { BrowserTab, css, open_blank_tab, open_tab }
import ../helpers {
  accepted, all_accepted, all_stored, already_seen, anns_deal_key, anns_link, bos_link,
  game_against_ann, newer_game, noted_in, open_game, open_saved, play_days, saved_in, shown_rows,
  stored_lines, take_on, usual_line, usual_row,
}
import ../record_book { PastSummer, RecordBook }
import ../rules/past { Past }
import ../rules/playthrough { Move, Playthrough }

with test_tabs

// ## Playing on

test "the game goes on when it can't be saved" {
  tab = open_game()
  tab.set_storage_full(true)
  tab.click("Turn a card")
  tab.click("Umbrella up")
  expect tab.texts(css(".score b")) == ["3"]
}

test "a first visit keeps its calendar when it has never been saved" {
  tab = open_tab("/")
  tab.set_storage_full(true)
  calendar = tab.texts(css(".calendar .name"))
  for key in ["a", "t", "a", "t", "u"] { tab.press(key) }
  expect tab.texts(css(".calendar .name")) == calendar and tab.count(css(".calendar .past")) == 2
}

test "a challenge can be taken on and played while storage is full" {
  tab = open_game()
  tab.set_storage_full(true)
  tab.visit(anns_link)
  tab.click("Take it on")
  play_days(tab, "AA")
  tab.visit(anns_link)
  expect tab.is_visible("Tuesday 2 July") and tab.is_visible("Playing against Ann")
  for step in ["New summer", "Give up"] { tab.click(step) }
  tab.visit(anns_link)
  expect tab.is_visible(already_seen)
}

test "a deal that was seen and given up while storage was full stays seen" {
  tab = open_tab(anns_link)
  tab.click("Take it on")
  tab.set_storage_full(true)
  tab.press("t")
  for step in ["New summer", "Give up"] { tab.click(step) }
  tab.set_storage_full(false)
  tab.press("t")
  tab.visit("/?loaded=afresh{anns_link[1..]}")
  expect tab.is_visible(already_seen)
}

// ## A finished summer's way into the record book

test "a summer that was finished while storage was full is recorded once there's room" {
  set_time_limit(180s)
  tab = open_game(choices: accepted(28))
  tab.set_storage_full(true)
  tab.click("Face the last night")
  tab.set_storage_full(false)
  tab.click("Another summer")
  tab.reload()
  tab.click("Record book")
  expect tab.count(css("tbody tr"), showing: "The Picnic Downpour") == 1
}

test "whenever storage is full, a summer that can't be gone back to is recorded just once" {
  set_time_limit(120s)
  tab = open_game(choices: accepted(28))
  unfinished = tab.stored(:local, "game")
  for step in ["Face the last night", "Another summer", "Turn a card"] {
    tab.set_storage_full(each(false, true))
    tab.click(step)
    hearts = stored_lines(tab).map(line => line.hearts)
    if tab.stored(:local, "game") == unfinished {
      expect hearts.is_empty()
    } else {
      expect hearts == [29]
    }
  }
}

test "whenever storage is full, a deal is noted by the time that the game is saved" {
  set_time_limit(120s)
  tab = open_game(choices: accepted(28))
  unfinished = tab.stored(:local, "game")
  for step in ["Face the last night", "Another summer", "Turn a card"] {
    tab.set_storage_full(each(false, true))
    tab.click(step)
    expect noted_in(tab)
      == if tab.stored(:local, "game") == unfinished { Past.seen } else { all_accepted }
  }
}

// Finishes Ann's challenge and starts another summer, with no room to save either.
fn open_after_unsaved_summer() -> BrowserTab {
  tab = take_on(anns_link, 28)
  tab.set_storage_full(true)
  for step in ["Face the last night", "Another summer"] { tab.click(step) }
  tab
}

test "a link is compared with a summer that's still waiting for room" {
  set_time_limit(120s)
  tab = open_after_unsaved_summer()
  tab.visit(bos_link)
  expect tab.texts(css("dialog h2")) == ["Bo beat you, 31 to 30"]
}

test "two summers can wait for room, and are then recorded in order" {
  set_time_limit(180s)
  tab = open_after_unsaved_summer()
  play_days(tab, "A".repeat(28))
  tab.click("Face the last night")
  rows = shown_rows(tab).sorted()
  expect rows.size == 2 and rows[0] == usual_row and rows[1].starts_with("2 | ")
  tab.set_storage_full(false)
  tab.click("Another summer")
  tab.reload()
  lines = stored_lines(tab)
  expect lines.map(line => line.number) == [1, 2] and lines[0] == usual_line
}

// Chromium keeps this many characters for a site, counting the keys.
const storage_size = 5 * 1024 * 1024

const notice = "Your changes couldn't be saved on this device."

// Fills the storage but for this many characters.
fn leave_room(tab: BrowserTab, characters: Int) {
  used = all_stored(tab).sum(((key, text)) => key.size + (text else "").size)
  tab.store(:local, "x", "x".repeat(storage_size - used - "x".size - characters))
}

// Opens Ann's deal before its last night, with room to store this many more characters.
fn open_with_room(characters: Int) -> BrowserTab {
  tab = open_blank_tab()
  tab.store(:local, "game", json.encode(game_against_ann(28)))
  tab.store(:local, anns_deal_key, `"seen"`)
  leave_room(tab, characters)
  tab.visit("/")
  tab
}

fn free_storage(tab: BrowserTab) { tab.store(:local, "x", none) }

const to_file: Str = embed "../old_saves/to_file.json"

// The last move adds 671 characters, since it's saved with a copy of its summer. About 100 more go
// to a key of Stet's own, which `leave_room` can't see.
test "a summer reaches the book though there was room for its last move and no more" {
  set_time_limit(180s)
  tab = take_on(anns_link, 28)
  leave_room(tab, 780)
  tab.click("Face the last night")
  expect not tab.is_visible(notice) and shown_rows(tab) == [usual_row]
  expect tab.stored(:local, "game") == to_file
  tab.reload()
  expect not tab.is_visible(notice) and shown_rows(tab) == [usual_row]
  expect tab.stored(:local, "records") is none
  free_storage(tab)
  tab.reload()
  expect stored_lines(tab) == [usual_line]
}

test "with less room the last move is unsaved, and making it again records the summer once" {
  set_time_limit(180s)
  tab = open_with_room(each(20, 670))
  tab.click("Face the last night")
  expect tab.is_visible(notice)
  free_storage(tab)
  tab.reload()
  tab.click("Face the last night")
  expect stored_lines(tab) == [usual_line]
  tab.reload()
  expect stored_lines(tab) == [usual_line]
  for step in ["Another summer", "Turn a card"] { tab.click(step) }
  expect stored_lines(tab) == [usual_line]
}

// The room runs out at each of the writes in turn, and the player may go on before it's freed.
test "whatever room there was, a summer can be gone back to, or else is recorded just once" {
  set_time_limit(300s)
  first = open_with_room(each(0, 100, 250, 400, 700, 850, 1000, 1150))
  first.click("Face the last night")
  if each(false, true) {
    for step in ["Another summer", "Turn a card"] { first.click(step) }
  }

  first.reload()
  free_storage(first)
  second = open_tab("/")
  if second.is_visible("Face the last night") {
    expect stored_lines(second).is_empty()
    second.click("Face the last night")
  }

  expect stored_lines(second) == [usual_line]
  first.click("New summer")
  if first.is_visible("Give up") { first.click("Give up") }
  first.visit("/?loaded=afresh{anns_link[1..]}")
  expect first.texts(css("dialog h2")) == ["You and Ann tied on 30"]
  expect stored_lines(first) == [usual_line]
}

test "a summer that an earlier version recorded needs no room to wait in" {
  set_time_limit(120s)
  tab = open_saved(game_against_ann(28))
  early_line = PastSummer { ..usual_line, id: none }
  tab.store(:local, "records", json.encode(RecordBook { summers: [early_line] }))
  tab.store(:local, anns_deal_key, json.encode(all_accepted))
  leave_room(tab, 20)
  tab.click("Face the last night")
  expect not tab.is_visible(notice) and shown_rows(tab) == [usual_row]
  expect saved_in(tab).moves.size == moves_in_summer
}

// ## Unsaved moves, and other tabs

// Takes on Ann's link and accepts these many cards, and then some more while storage is full.
fn open_with_unsaved(saved_days: Int, unsaved_days: Int) -> BrowserTab {
  tab = take_on(anns_link, saved_days)
  tab.set_storage_full(true)
  play_days(tab, "A".repeat(unsaved_days))
  if saved_days + unsaved_days == 28 { tab.click("Face the last night") }
  tab.set_storage_full(false)
  tab
}

// A tab may wait for its next move to catch up, and then that move does nothing else.
fn shows_by_next_move(tab: BrowserTab, text: Str) -> Bool {
  if not tab.is_visible(text) { tab.press("t") }
  tab.is_visible(text)
}

test "a tab drops its unsaved moves when another moves, and then saves as usual" {
  set_time_limit(180s)
  first = open_with_unsaved(2, 10)
  second = open_tab("/")
  expect second.is_visible("Tuesday 2 July")
  second.click("Turn a card")
  second.close()
  expect shows_by_next_move(first, "Wednesday 3 July")
  expect first.is_visible("Let it shine") and first.is_visible("25 cards left")
  play_days(first, "A".repeat(26))
  first.click("Face the last night")
  expect first.is_visible("You and Ann tied on 30")
  first.click("Another summer")
  play_days(first, "A".repeat(20))
  first.reload()
  expect first.is_visible("Saturday 20 July") and stored_lines(first) == [usual_line]
}

test "a summer that another tab has finished is the one that's shown and recorded" {
  set_time_limit(180s)
  first = open_with_unsaved(2, 10)
  second = open_tab("/")
  play_days(second, "U".repeat(26))
  second.click("Face the last night")
  expect shows_by_next_move(first, "You beat Ann, 31 to 30")
  for tab in [first, second] {
    expect shown_rows(tab).map(row => row.ends_with("| Ann, 30")) == [true]
  }

  first.reload()
  expect stored_lines(first).map(line => (line.number, line.hearts, line.against))
    == [(1, 31, "Ann, 30")]
}

test "unsaved moves are saved with the next one if another tab has only looked" {
  first = open_with_unsaved(2, 10)
  second = open_tab("/")
  expect first.is_visible("Friday 12 July") and second.is_visible("Tuesday 2 July")
  first.click("Turn a card")
  second.reload()
  expect first.is_visible("Saturday 13 July") and second.is_visible("Saturday 13 July")
}

test "a summer that two tabs finished has one line, and the next two have theirs" {
  set_time_limit(180s)
  first = open_with_unsaved(28, 0)
  open_tab("/").click("Face the last night")
  for _ in 0..2 {
    first.click("Another summer")
    play_days(first, "A".repeat(28))
    first.click("Face the last night")
  }

  first.reload()
  lines = stored_lines(first)
  expect lines.map(line => line.number) == [1, 2, 3] and lines[0] == usual_line
}

test "a summer that only unsaved moves finished leaves no record, but its cards stay seen" {
  set_time_limit(120s)
  tab = open_saved(game_against_ann(27))
  tab.set_storage_full(true)
  for key in ["t", "a", "t"] { tab.press(key) }
  expect shown_rows(tab) == [usual_row]
  tab.set_storage_full(false)

  // The tab is frozen, and doesn't hear that another has given up on this deal.
  tab.store(:local, "game", json.encode(newer_game), is_heard: false)
  if each(true, false) { tab.press("t") } else { tab.click("Another summer") }
  expect tab.is_visible("Monday 1 July") and tab.stored(:local, "game") == json.encode(newer_game)
  tab.press("t")
  expect tab.is_visible("Tuesday 2 July") and stored_lines(tab).is_empty()
  expect tab.stored(:local, "game")
    == json.encode(Playthrough { ..newer_game, moves: [:turn, :accept, :turn] })
  tab.visit(anns_link)
  expect tab.is_visible("You've already seen this summer's cards")
}

test "unsaved moves are saved with the next one if the save was cleared or damaged meanwhile" {
  tab = open_with_unsaved(2, 1)
  tab.store(:local, "game", each(none, some("soggy")), is_heard: each(true, false))
  play_days(tab, "A")
  expect tab.stored(:local, "game") == json.encode(game_against_ann(4))
}

test "a first visit's deck isn't dealt again after its unsaved moves were dropped" {
  tab = open_tab("/")
  calendar = tab.texts(css(".calendar .name"))
  tab.set_storage_full(true)
  tab.press("t")
  tab.set_storage_full(false)
  tab.store(:local, "game", json.encode(game_against_ann(2)))
  expect shows_by_next_move(tab, "Tuesday 2 July")
  tab.store(:local, "game", none)
  expect tab.is_visible("Turn a card to begin the summer.")
  expect tab.texts(css(".calendar .name")) != calendar
}

// A model of what a browser or a tab has: the present summer's moves, and how many were finished.
data Progress { moves: List<Move>, finished: Int = 0 }

const moves_in_summer = 2 * 28 + 1

fn shows(tab: BrowserTab, progress: Progress) -> Bool {
  moves = progress.moves
  tab.count(css(".calendar .past")) == moves.size / 2
    and tab.count(css(".sheltered")) == moves.count(move => move == :umbrella)
    and tab.count(css(".choices, .ending")) == moves.size % 2
}

// Takes a step in the tab, and returns what the model has after it.
fn step(tab: BrowserTab, take progress: Progress, starts_over: Bool, refuses: Bool) -> Progress {
  if starts_over or progress.moves.size == moves_in_summer {
    tab.click("New summer")
    if tab.is_visible("Give up") { tab.click("Give up") }
    return Progress { ..progress, moves: [] }
  }

  (key, move) = if progress.moves.size % 2 == 0 {
    ("t", Move.turn)
  } else if refuses {
    ("u", Move.umbrella)
  } else {
    ("a", Move.accept)
  }

  tab.press(key)
  progress.moves.push(move)
  if progress.moves.size == moves_in_summer { progress.finished += 1 }
  progress
}

// Two tabs take turns from the last day of a summer, while storage fills and empties.
test "whatever the tabs and reloads, the saved game wins, and a move is saved if there's room" {
  set_time_limit(300s)
  var rng = random.new(each(0..24)), saved = Progress { moves: game_against_ann(27).moves }
  var unsaved: List<Progress?> = [none, none]
  tabs = [open_saved(game_against_ann(27)), open_tab("/")]
  for _ in 0..6 {
    (at, is_full) = (rng.below(2), rng.chance(0.5))
    tab = tabs[at]
    if rng.chance(0.1) {
      tab.reload()
      unsaved[at] = none
    }

    for either in tabs { either.set_storage_full(is_full) }
    if unsaved[at] is none and not shows(tab, saved) { tab.press("t") }
    for _ in 0..=rng.below(4) {
      was = unsaved[at] else saved
      expect shows(tab, was)
      now = step(tab, was, rng.chance(0.05), rng.chance(0.5))
      if is_full {
        unsaved[at] = now
      } else {
        saved = now
        unsaved = [none, none]
      }

      expect shows(tab, now)
      expect saved_in(tab).moves == saved.moves
      expect stored_lines(tab).size == saved.finished
      past = noted_in(tab, key: anns_deal_key) else panic("the deal isn't noted")
      expect (past is :finished(_)) == (saved.finished > 0)
    }
  }
}
