// A summer's way into the record book, when storage has room for only some of what's written.
import json
import test_tabs { BrowserTab, css, open_blank_tab, open_tab }
import ./helpers {
  all_accepted, all_stored, ann, anns_deal, anns_deal_key, anns_link, anns_plan, finished_game,
  game_against_ann, stored_lines, usual_line,
}
import ./rules/past { Past }
import ./rules/saved_game { SavedGame }

with test_tabs

// Chromium keeps this many characters for a site, counting the keys.
const storage_size = 5 * 1024 * 1024

// Opens Ann's deal before its last night, with room to store this many more characters.
fn open_with_room(characters: Int) -> BrowserTab {
  tab = open_blank_tab()
  tab.store(:local, "game", json.encode(game_against_ann(28)))
  tab.store(:local, anns_deal_key, `"seen"`)
  used = all_stored(tab).sum(((key, text)) => key.size + (text else "").size)
  tab.store(:local, "x", "x".repeat(storage_size - used - "x".size - characters))
  tab.visit("/")
  tab
}

fn free_storage(tab: BrowserTab) { tab.store(:local, "x", none) }

test "a summer reaches the book though there was room for its last move and no more" {
  set_time_limit(180s)
  tab = open_with_room(20)
  tab.click("Face the last night")
  expect tab.is_visible("Your changes couldn't be saved on this device.")
  free_storage(tab)
  tab.reload()
  if tab.is_visible("Face the last night") { tab.click("Face the last night") }
  expect stored_lines(tab) == [usual_line]
  tab.reload()
  expect stored_lines(tab) == [usual_line]
  for step in ["Another summer", "Turn a card"] { tab.click(step) }
  expect stored_lines(tab) == [usual_line]
}

// The room runs out at each of the writes in turn, and the player may go on before it's freed.
test "whatever room there was, a summer can be gone back to, or else is recorded just once" {
  set_time_limit(300s)
  first = open_with_room(each(0, 100, 250, 400, 700, 850, 1000, 1150))
  first.click("Face the last night")
  if each(false, true) {
    for step in ["Another summer", "Turn a card"] { first.click(step) }
  }

  first.reload()
  free_storage(first)
  second = open_tab("/")
  if second.is_visible("Face the last night") {
    expect stored_lines(second).is_empty()
    second.click("Face the last night")
  }

  expect stored_lines(second) == [usual_line]
  first.click("New summer")
  if first.is_visible("Give up") { first.click("Give up") }
  first.visit("/?loaded=afresh{anns_link[1..]}")
  expect first.texts(css("dialog h2")) == ["You and Ann tied on 30"]
  expect stored_lines(first) == [usual_line]
}

// Ann's summer, as far as its line was written before there were rivals.
const old_line =
  `{"number":1,"hearts":30,"failed_crops":1,"storm":"The Downpour of 26 July","storm_units":4`

const early_line = PastSummer { ..usual_line, id: none }

fn open_with_old_book(game: SavedGame, line_end: Str, past: Past?) -> BrowserTab {
  tab = open_blank_tab()
  tab.store(:local, "game", json.encode(game))
  tab.store(:local, "records", `{"summers":[` + old_line + line_end + "]}")
  tab.store(:local, anns_deal_key, past.map(it => json.encode(it)))
  tab.visit("/")
  tab
}

test "a summer that an earlier version finished and recorded isn't added again" {
  set_time_limit(120s)
  finished = SavedGame { ..finished_game(anns_deal, anns_plan), friend: ann }
  (line_end, past) = each((`,"against":"Ann, 30"}`, some(all_accepted)), ("}", none))
  tab = open_with_old_book(finished, line_end, past)
  book = tab.stored(:local, "records")
  tab.reload()
  for step in ["Another summer", "Turn a card"] { tab.click(step) }
  expect tab.stored(:local, "records") == book
}

test "nor is one that it recorded without saving the last moves" {
  tab = open_with_old_book(game_against_ann(28), `,"against":"Ann, 30"}`, all_accepted)
  tab.click("Face the last night")
  tab.reload()
  expect tab.is_visible("You and Ann tied on 30") and stored_lines(tab) == [early_line]
}

test "a summer is added though another has the same figures" {
  tab = open_with_old_book(game_against_ann(28), `,"against":"Ann, 30"}`, Past.seen)
  tab.click("Face the last night")
  expect stored_lines(tab) == [early_line, PastSummer { ..usual_line, number: 2 }]
}
